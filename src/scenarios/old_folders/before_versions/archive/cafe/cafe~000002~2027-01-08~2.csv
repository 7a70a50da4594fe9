Date,Net,Gross
2027-01-02,2000,2100
