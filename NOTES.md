# Notes

## Open questions about the spec
1. **What makes a reading of a date plausible?** Here, any real calendar date is. So 06/01/2027 has
   two readings even on 7 January, when one of them is in the future.
2. **Does a reopened file need its own acceptance?** Here it doesn't. Once someone has accepted one
   of a shop's files, its other held files are judged again, and those that now fit go in like any
   upload that fits.
3. **Which figures are "earlier" when a held file is accepted late?** Here, those that arrived
   first. An old held file doesn't overwrite a day that the shop has sent again since.
4. **What is a row of the common table?** Here, one shop's total for one day, since a day is what
   gets replaced. Everything is in UAE dirhams, counted in fils, and no other currency is converted.

## Rules that must always hold
1. A held file changes neither a profile nor the table until someone accepts it, or accepts another
   of that shop's files after which it fits.
2. A date that can be read in two ways is never guessed. The shop's order has to be established.
3. Every amount becomes exactly its value in fils. Nothing is rounded, and no row is dropped.
4. A resent day replaces the earlier figures. It's never added to them, and an earlier delivery
   never overwrites a later one.
5. A file whose separator, columns, date style or size of amounts has changed is held, with a note
   that says why.
6. No upload is lost, overwritten or counted twice, even if the power fails.
