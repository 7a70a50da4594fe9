Date,Sales
2027-01-01,1001
