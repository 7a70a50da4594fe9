{"last_number":1,"format":{"separator":"comma","names":["Date","Till","Sales"],"date_style":"yyyy-nn-nn","ends_with_line_break":true,"plan":{"date_column":0,"amount_column":2,"order":"year_first","mark":"point","unit":"dirhams"}},"days":{"2027-01-01":{"fils":800000,"delivery":1,"posting":1,"is_confirmed":true}},"accepted":[1],"must_reopen":false,"recalled":[],"suspects":[],"forerunners":[],"postings":1,"history":{"batches":[{"format":{"separator":"comma","names":["Date","Till","Sales"],"date_style":"yyyy-nn-nn","ends_with_line_break":true,"plan":{"date_column":0,"amount_column":2,"order":"year_first","mark":"point","unit":"dirhams"}},"by_person":true,"origin":0,"numbers":[1],"kept_since":[]}]},"replaced":{}}
