Date,Net,Gross
2027-01-01,1000,1050
