Date,Sales
2027-01-02,1002
