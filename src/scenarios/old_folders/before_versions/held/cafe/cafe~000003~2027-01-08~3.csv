Date,Net,Gross
2027-01-03,,1155
