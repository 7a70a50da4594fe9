{"last_number":2,"format":{"separator":"comma","names":["Date","Sales"],"date_style":"yyyy-nn-nn","ends_with_line_break":true,"plan":{"date_column":0,"amount_column":1,"order":"year_first","unit":"fils"}},"days":{"2027-01-01":{"fils":1001,"delivery":1,"posting":1,"is_confirmed":true},"2027-01-02":{"fils":1002,"delivery":2,"posting":2,"is_confirmed":false}},"accepted":[1,2],"must_reopen":false,"postings":2}
