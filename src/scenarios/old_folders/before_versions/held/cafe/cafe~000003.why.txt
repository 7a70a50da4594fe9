Delivery 3 from "cafe" arrived on 2027-01-08.

Why it's held:
- On line 2, "" isn't an amount in dirhams.
- The amount is missing from this shop's usual column, but another column has one.
- Its amounts could be in dirhams or in fils.

To accept it, drag it into the folder whose figures are right:

accept/amount-column-3/dirhams/
  Dates are in "Date", and dirhams in "Gross".
  2027-01-03  AED 1,155.00

accept/amount-column-3/fils/
  Dates are in "Date", and fils in "Gross".
  2027-01-03  AED 11.55
