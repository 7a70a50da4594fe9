Date,Sales
2027-01-01,8000.00
