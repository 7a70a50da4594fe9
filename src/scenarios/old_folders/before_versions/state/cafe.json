{"last_number":3,"format":{"separator":"comma","names":["Date","Net","Gross"],"date_style":"yyyy-nn-nn","ends_with_line_break":true,"plan":{"date_column":0,"amount_column":1,"order":"year_first","unit":"fils"},"is_in_doubt":false},"days":{"2027-01-01":{"fils":1000,"delivery":1,"posting":4,"is_confirmed":true},"2027-01-02":{"fils":2000,"delivery":2,"posting":5,"is_confirmed":false}},"accepted":[1,2],"must_reopen":false,"recalled":[],"suspects":[],"forerunners":[],"postings":5,"history":{"batches":[{"format":{"separator":"comma","names":["Date","Net","Gross"],"date_style":"yyyy-nn-nn","ends_with_line_break":true,"plan":{"date_column":0,"amount_column":2,"order":"year_first","unit":"fils"},"is_in_doubt":false},"by_person":true,"origin":0,"numbers":[],"kept_since":[]},{"format":{"separator":"comma","names":["Date","Net","Gross"],"date_style":"yyyy-nn-nn","ends_with_line_break":true,"plan":{"date_column":0,"amount_column":2,"order":"year_first","unit":"fils"},"is_in_doubt":false},"by_person":false,"origin":0,"numbers":[],"kept_since":[["date_column",0],["order",0],["amount_column",0],["mark",0],["unit",0],["tills",0],["day_end",0]]},{"format":{"separator":"comma","names":["Date","Net","Gross"],"date_style":"yyyy-nn-nn","ends_with_line_break":true,"plan":{"date_column":0,"amount_column":1,"order":"year_first","unit":"fils"},"is_in_doubt":false},"by_person":true,"origin":2,"numbers":[1],"kept_since":[["date_column",0],["order",0],["amount_column",2],["mark",2],["unit",2],["tills",0],["day_end",0]],"first_at":0},{"format":{"separator":"comma","names":["Date","Net","Gross"],"date_style":"yyyy-nn-nn","ends_with_line_break":true,"plan":{"date_column":0,"amount_column":1,"order":"year_first","unit":"fils"},"is_in_doubt":false},"by_person":false,"origin":2,"numbers":[2],"kept_since":[["date_column",0],["order",0],["amount_column",2],["mark",2],["unit",2],["tills",0],["day_end",0]]}]},"replaced":{},"withdrawn":[{"format":{"separator":"comma","names":["Date","Net","Gross"],"date_style":"yyyy-nn-nn","ends_with_line_break":true,"plan":{"date_column":0,"amount_column":1,"order":"year_first","unit":"fils"},"is_in_doubt":false},"numbers":[3],"corrected":["amount_column"]}]}
