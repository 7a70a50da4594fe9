Date,Till,Sales
2027-01-01,A,8000.00
