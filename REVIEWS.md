# Reviews

## 2027-01-07, at 7df10f6

Three bugs, each seen in the built program. The shop is cafe, and ` / ` separates a file's lines.

**Tried, and found right:** 1,440 uploads of a few repeated files from 8 shops, with 72 kills (each
file ended in one place, and each day had its last figure); emptying duplicates/ during a pass;
damaged fingerprints; a lost state/; symbolic links and pipes; sales.csv sent as an upload; a file
cut short; odd shop and file names, encodings and timestamps; and a 16 MB file of ten columns (6 s
to hold). With three years of files from four tills, one more upload took 0.1 s, sending all 4,380
again took 49 s, and correcting the first took 24 s. Power cuts and another user's uploads weren't
tried.

### Bugs, worst first

**1. Correcting an old file's unit also changes its end of day, unasked, and sales drop out.**

1. Deliveries 1 to 3 are for 1 to 3 January, each like `Date,Time,Sales / 2027-01-01,00:40,250000 /
   2027-01-01,20:00,900000`. They're in fils, but delivery 1 is accepted in `dirhams/day-ends-0`,
   and the other two follow it in.
2. The shop gets a register that keeps each night in one file. Delivery 4 is `Date,Time,Amount /
   2027-01-05,20:00,9000.00 / 2027-01-06,00:40,2500.00`, and is accepted in `dirhams/day-ends-6`.
3. Delivery 1 is dragged from archive/ into `accept/fils/`.

- Right: 1150000 for each of 1, 2 and 3 January, AED 34,500 in all, or else a question. A person
  chose `day-ends-0` for these files, and has only corrected the unit. README.md says that changing
  the end of the day for a held file "leaves older files' figures alone".
- Seen: all three are read with `day-ends-6`. The rows are 250000 for 31 December, 1 January and
  2 January, and 900000 for 3 January, AED 16,500 in all. The log only says `accepted`,
  `judging … again` and `converted`.
- The amount's column changes in the same way. `Date,Gross,Net / 01/12/2026,8400.00,8000.00` is
  accepted in `amount-column-2/month-first`, and then `Date,Gross,Net,VAT /
  2027-01-03,8400.00,8000.00,400.00` in `amount-column-3`. Correcting the first in
  `accept/day-first/` gives 800000 for 2026-12-01, and not 840000. NOTES.md does say that the shop's
  columns carry over, but nothing warns that they outrank an archived file's own.

**2. Totals are added to their sub-totals, if the rows are grouped by label and not by day.**

`Date,Item,Sales / 2027-01-01,Total,8400.00` is accepted. Then this arrives, with VAT in its totals:

    Date,Item,Sales
    2027-01-02,Sub-total,8000.00
    2027-01-03,Sub-total,6000.00
    2027-01-02,Total,8400.00
    2027-01-03,Total,6300.00

- Right: it's held, and can't be accepted, as happens when such rows are in order of date. Line 4
  has "a different label from the row above and no new date" (README.md), so it's a total among the
  sales. Rule 7 says that a total is never added to what it sums.
- Seen: it goes in by itself, with 1640000 for 2 January and 1230000 for 3 January. So does a file
  with Gross Total and Net Total.

**3. A new day's sales are set aside as a duplicate, if they're delivered by a hard link.** This
takes a feeding script on the same disk, so it's less likely.

1. today.csv, outside FOLDER, has `Date,Sales / 2027-01-01,8000.00`. It's delivered by
   `ln today.csv mall/inbox/cafe/`, and accepted.
2. today.csv is written again in place, with `2027-01-02,8100.00`, and delivered in the same way.

- Right: `cafe,2027-01-02,810000,2`, since the shop has never sent those bytes (rule 15), and
  delivery 1 stays unchanged (rule 16). Or else both are "logged and left", as NOTES.md says of
  links.
- Seen: the log calls delivery 2 a duplicate of delivery 1, and 2 January gets no row and no note.
  Delivery 1 in archive/ is the same file as today.csv, so it no longer has what was accepted.

### For the owner to decide

Each of these follows README.md or NOTES.md, and each was seen to do harm.

1. **One file without times ends a shop's late nights for good.** A `day-ends-6` shop writes
   `Date,Sales / 2027-01-03 20:00,9000.00 / 2027-01-04 00:40,2500.00`. One day it sends
   `2027-01-02,11000.00`, whose note offers only `day-ends-0`. Once that's accepted, its usual files
   go in by themselves with `day-ends-0`, and each replaces the small hours of the one before. Every
   night of 11,500 ends as 9,000. With a Time column the next file is held for its layout, but plain
   accept/ then does the same. Should the answer be needed again, as it now is for `no-tills`?
2. **So does one file without tills, if their column is called Lane.** Run the ticket's case 6 with
   Lane for Till. Plain accept/ takes delivery 3 without a question, and delivery 4 replaces it,
   leaving 6,000 for a day of 14,000. A person had named that column as the till's.
3. **An outdated copy undoes a shop's correction** (NOTES.md, question 1). After 3,000 and then
   8,000 for a day, a copy of the first file puts 3,000 back, and is only logged as `converted`. The
   ticket calls it a duplicate. Software that keeps sending both files adds both to archive/ each
   time. Holding such a copy with a note is a third choice.
4. **A shop's last word is lost if the file in between is held** (question 2). It sends 8,000, then
   80,000, which is held, then the first file again, which is set aside. The note doesn't mention
   that, and accepting the held file leaves 80,000. A new shop that sends 8,000, 9,000 and 8,000
   ends with 9,000, though only its first file was accepted.
5. **An unreadable Time beside a date's 00:00:00 moves the sale back a day.** With `day-ends-6` and
   11,500 for 2 January, `2027-01-03 00:00:00,20.00,7000.00` goes in by itself, and replaces that
   day. One blank Time on a large sale does too. Without the 00:00:00, a sale with no readable time
   makes the file unacceptable.
6. **One shop can make all the others wait** (question 3). Two sparse files of 10 GB, which take no
   space on the disk, delayed the next shop's upload by 38 s.
7. **Limits that README.md already gives, and that still cost money without a warning.** A row
   labeled "Total incl. VAT" made a day of 8,400 into 16,400. A file that was cut at midnight made a
   `day-ends-6` night of 11,500 into 2,500. A new till's 600000 in fils went in as AED 600,000 from
   plain accept/.
8. **Some names of other currencies aren't known.** Columns called Sales (SR), Sales (KD) or
   المبيعات بالدولار, and USD under Currency Name or in a title, are offered as dirhams.

## 2027-01-07, a second review, at 1a89d76

Four more bugs, each seen in the built program, whose code hasn't changed since the review above.
The shop is cafe, and ` / ` separates a file's lines.

**Tried, and found right:** `watch` through a link to FOLDER, with its folders removed, inbox/
renamed, and an upload opened over and over; 4,000 randomly damaged files (no panic, and none went
missing); restoring a backup from before a new till, a resend, a duplicate or an odd day; each
separator beside decimal commas, titles, `sep=;` and byte-order marks; stray quotes; and timestamps
in the years 0 and 9999. A year of year-to-date files from four tills took 27 s to go in, and made a
24 MB record. One more upload then took 0.1 s, and correcting the first took 14 s. Power cuts, a
full disk and another user's uploads weren't tried.

### Bugs, worst first

**1. A correction undoes a later choice for the files that it judges again, and sales drop out.**
This is the reverse of bug 1 above. There an old file took a newer choice. Here the old file is read
rightly, and newer files take its choices.

1. Delivery 1 is `Date,Sales / 2026-12-30,1100000`. It's in fils, but is accepted in `dirhams`.
2. Deliveries 2 to 5 are the nights of 1 to 4 January, each like `Date,Sales /
   2027-01-01 20:00,900000 / 2027-01-02 00:40,250000`. Delivery 2 is accepted in `day-ends-6`, and
   the other three follow it in.
3. Delivery 1 is dragged from archive/ into `accept/fils/`. The log says "Choose day-ends-0", so
   it's dragged into `accept/fils/day-ends-0/`.
4. The log says to look at delivery 2, which is corrected in `accept/fils/day-ends-6/`.

- Right: 1150000 for each of 1 to 4 January, or else deliveries 3 to 5 are held. A person chose
  `day-ends-6` for these nights, and has only corrected the unit.
- Seen: deliveries 3 to 5 are read again with `day-ends-0`, and each replaces the small hours of the
  one before. The rows are 900000 for each of 2 to 4 January, and 250000 for 5 January, so AED 5,000
  is gone. The log only says `judging … again` and `converted` of them, nothing is held, and
  `status` shows `day-ends-6`.
- Tills are lost in the same way. With Date, Till, Sales, delivery 1 is accepted in
  `dirhams/no-tills`, and a later file in `till-column-2`. Once both tills are known,
  `2027-01-03,A,800000` and `2027-01-03,B,300000` go in by themselves, as two files. Correcting
  delivery 1 in `fils/no-tills`, and the files that the log names in `fils/till-column-2`, leaves
  300000 for that day, and not 1100000.
- So is a later move from Gross to Net. Correcting the first file's date order, in
  `amount-column-2/day-first`, changed a later file's 800000 to 840000.

**2. An Arabic total is added to its sales, if the file isn't wholly valid UTF-8.**

`Date,Item,Sales / 2027-01-01,قهوة,5000.00 / 2027-01-01,شاي,3000.00 / 2027-01-01,المجموع,8000.00` is
accepted, in UTF-8, and gives 800000. The same rows then arrive for two more days. One file is in
Windows-1256, the Arabic code page. The other is in UTF-8, but its first item has lost its last
byte, as when a register cuts a name to a fixed size.

- Right: 800000 for each day, or else the files are held. Rule 7 says that a row that says it's a
  total is never added, and SPEC.md is about holding files that have silently changed. NOTES.md does
  say that such text is read as Latin-1, but not that this can change a figure.
- Seen: both go in by themselves, with 1600000. Whole UTF-8 and UTF-16 give 800000.

**3. A copy of one till's old file isn't set aside, and cuts a whole day down to that till.**

1. Deliveries 1 and 2 have Date, Till, Sales, with `2027-01-01,A,8000.00` and
   `2027-01-01,B,6000.00`. They're accepted, the first in `till-column-2`.
2. Delivery 3, `Date,Sales / 2027-01-01,14000.00`, repeats their sum, and is accepted in `no-tills`.
3. Delivery 4, `Date,Till,Sales / 2027-01-02,A,8100.00`, is accepted in `till-column-2`.
4. Delivery 1's bytes arrive again.

- Right: it's set aside, and the day stays at 1400000. A copy is only a resend "if a later delivery
  has given another amount for a day or till" (NOTES.md), and no amount has changed.
- Seen: it's logged as `converted`, and the row is `cafe,2027-01-01,800000,5`.

**4. Changing a waiting upload's permissions lets it overwrite a later one.** Both files have to be
waiting, as between runs of `once`, so it's less likely.

With `Date,Sales / 2027-01-01,8000.00` accepted, sales.csv arrives with `2027-01-02,3000.00`, and 3
seconds later corrected.csv with `2027-01-02,8000.00`. After 3 more, someone runs
`chmod 644 mall/inbox/cafe/sales.csv`, and then `once`.

- Right: 800000, as without the chmod. "Earlier" means that it arrived first (NOTES.md), and an
  earlier delivery never overwrites a later one (rule 4).
- Seen: corrected.csv is delivery 2, sales.csv is delivery 3, and the row is
  `cafe,2027-01-02,300000,3`. One chmod of all the files together kept their order, in 20 shops.

### For the owner to decide

Each of these follows README.md or NOTES.md, and each was seen to do harm without a warning.

1. **A late night is only noticed if its column is called just Time.** With Date, Sale Time, Sales,
   and a night in each file, nothing asks when the day ends, and `day-ends-6` is refused for having
   "no readable time". Three nights of 11,500 came to 29,500, and not 34,500.
2. **A renamed till counts twice once it's accepted.** Till 01 has 8,000 for 1 January. It's then
   written 1, and accepted for 2 January, where the note shows no overlap. A resend of 1 January,
   with 8,050, goes in by itself, and the day becomes 16,050.
3. **One row from yesterday replaces all of yesterday.** `2027-01-01,1700.00 / 2027-01-02,8100.00`
   goes in by itself, and 1 January falls from 8,000 to 1,700. A sale that's posted late looks so.
4. **A stalled upload outranks its own retry.** One file stays open after its first row, of 3,000.
   The shop sends the whole day of 8,000 under another name, and that goes in. When the first is
   closed, it gets the higher number, and the day becomes 3,000.
5. **A missing Total row isn't a change of shape.** The shop's accepted file ends with one. A copy
   that's cut at a line break, and so has none, goes in by itself, and puts 5,000 in place of 8,000.
6. **Punctuation hides an Arabic total, though not an English one.** `*** Total ***` is known, but
   `*** المجموع ***` isn't, and nor is that word with a space before its colon. Each made a day of
   8,000 into 16,000.
7. **Accepting a duplicate with another reading counts its sales twice.** `01/12/2026,8000.00` is
   accepted in `month-first` by mistake. Dragging its copy from duplicates/ into `accept/day-first/`
   isn't a correction, so both 12 January and 1 December have 8,000, and nothing says `look at`.
