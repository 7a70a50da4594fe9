# Notes

## Rules that must always hold
1. A held file changes neither a profile nor the table until someone accepts it, or accepts another
   of that shop's files after which it fits.
2. A date that can be read in two ways is never guessed. The shop's order has to be established.
3. Every amount becomes exactly its value in fils. Nothing is rounded and no row is dropped, and
   moving the end of the day never changes what a file's sales add up to.
4. Each day, or each till's day, counts once, with the figure of the latest delivery that stands for
   it. A resend replaces that figure and is never added to it, and an earlier delivery never
   overwrites a later one, even if the later one is a copy. That holds whatever the order of
   uploads, acceptances and corrections, and even if the power fails.
5. A file whose separator, columns, date style or size of amounts has changed is held, with a note
   that says why.
6. Every upload ends in just one place, unchanged. None is lost, overwritten or counted twice, even
   in a correction or if the power fails.
7. A row that says it's a total is never added to what it sums, whatever the order of the rows.
8. After a correction, no figure that went in by itself since the mistaken acceptance rests on the
   mistaken reading, even if the power fails partway. No other choice changes, for any file.
9. A day that would be usual in the other unit never goes in by itself, unless it repeats the
   table's figure. With tills, that holds for each till's day.
10. No new delivery gets the number of a file that its shop already has.
11. After a restore, each delivery that was in archive/ has either gone in or is held, even if the
    power fails partway.
12. A file is only set aside if its own shop has an earlier delivery with the very same bytes.

## Other rules
README.md explains the words that these use.

The tables
- Everything is in UAE dirhams, and no other currency is converted. An amount that isn't a whole
  number of fils, or is beyond ten trillion dirhams, is refused.
- "Earlier" means that it arrived first, whenever it was accepted.
- A day of several tills has the highest of their deliveries. A whole day isn't in tills.csv, and a
  till's figure that it has replaced stays replaced when another till replaces the whole day.

Reading a file
- Cells are separated by commas, semicolons, tabs or bars, with at most 16,384 in a row. Text is
  UTF-8, or UTF-16 with a byte-order mark, and anything else is read as Latin-1. In such a file,
  only the word "Total" is looked for cell by cell, in UTF-8 or else in Windows-1256.
- The header is optional, and has no date or number in it. Rows with one cell above it are titles.
- One bad or blank date or amount makes the whole file unacceptable. So does a blank till, or a sale
  with no readable time if the day ends after midnight.
- A till's name is trimmed and put in lower case.
- In a file of nothing but totals, a day's are added up, as for several tills. But a row with
  another label than the one above and no new date, such as "Grand Total" below "Sub-total", is a
  total as usual. Apart from such a last total, the file is unacceptable if a day's rows have
  different labels, or a day has several and one that isn't zero equals the rest of the day or file.
- A row that doesn't say "Total" is a sale, even if it equals the rest of its day.
- A quoted cell may have several lines. But if they have a whole row's separators, date and amount,
  its quotes are taken for stray ones, and the file is unacceptable.
- Years run from 2000 to 2099. A timestamp with an offset counts for the day that it is in Dubai.
- A time is written 9:05, 09:05:30 or 09:05:30.250, or with an hour from 1 to 12 and AM or PM. A
  Time column, in any case, may also have 9 PM. It's only read for a date whose cell has no time,
  or gives exactly midnight in Dubai.
- Any real calendar date is a plausible reading. So 06/01/2027 has two even on 7 January, when one
  of them is in the future.
- All of a file's dates are in one order and style, so one such as 13/01/2027 settles the others.
- Refunds are written -5, 5- or (5). Arabic digits are read. A file is unacceptable if it names
  another currency in an amount, in the amount column's name or in a Currency column. That's one
  called Currency, Ccy or العملة, with or without Code or ISO, and not one such as Payment Currency.
- Dhs.50 is 50 dirhams. AED.50 could be that or half a dirham, so it's a bad amount.

What's held, besides a first file and a change of layout, date style or decimal mark
- A file without a final line break, if the shop's last accepted file had one.
- A day after the file's arrival, or over a year before the shop's first day.
- A file whose last date would be likelier in another order. The likeliest dates are in the 14 days
  before arrival, and the next likeliest are within 14 days of the shop's newest day.
- A file whose days would be closer together in another order, with none of them after its arrival.
- Amounts such as 1.250 and 900 together, if either decimal mark can read them all, and the shop's
  would give some three decimal places and some none. Accepting the file then asks for the mark.
- A day whose total is zero, negative, or over 5 times above or below the usual day. It passes if it
  repeats the table's figure, or is within 5 times of an exceptional day among the last 28 that a
  person accepted.
- Whatever the exceptions, a day that would be within 5 times of the usual day in the other unit, if
  the whole file can be read in that unit. It passes if it repeats the table's figure. A register
  writes a whole file in one unit, so one with both 1000.50 and 100000 isn't held for this.
- With tills, those two rules go by each till's own rows of tills.csv, and a till is new if it has
  none. Without, they go by sales.csv, where a day of several tills is an accepted exception only if
  a person accepted them all.
- An amount with decimal places, if the shop writes fils and its profile has no decimal mark, even
  if it repeats the table's figure. Accepting the file needs the unit, in any layout.
- Until tills are chosen, a file with a till's column. That's one called Till, Register, Terminal or
  POS, with or without No or ID. Spaces and punctuation don't matter, so TILL_ID and Till No. are
  such columns. Till Sales and Till Number aren't. Accepting the file needs the answer.
- Until the end of the day is chosen, a file whose last date's sales are all timed before 06:00, not
  all at 00:00, and that has sales on the date before. Accepting it needs the answer too.

Accepting
- The profile takes the layout and reading of the file that was accepted last. But if a file has
  gone in before, and that would undo another choice, the profile only has the mistake put right.
- Files that are waiting in accept/ together are accepted in the order they were dragged. The held
  files are then judged once, against the profile that the last one leaves.
- The shop's date, amount and till columns carry over by name, or by place if there's no header.
  While a file still has them, another is only read if its folder is chosen.
- The end of the day carries over too. A file that lacks the till's column needs a new answer, and
  so does one in which no sale has the time that's needed. If only some sales lack a time or a till,
  its note doesn't offer to change the choice, though `day-ends-0` or `no-tills` would still work.
- The till's column can't be the date's or the amount's.
- `no-tills` only carries over to a file with tills' columns if the profile has a column of each of
  those names, in any case. Otherwise accepting the file needs the answer again.
- A new till takes the shop's unit if its amounts are in the shop's usual column. The decimal mark
  only carries over to typical amounts, so a new till's 1,250 is asked about.
- If a held file changes the tills or the end of the day, older files keep their figures. The log
  says `look at NAME` for the first one of that layout that was read the profile's way. One file is
  named, even if both have changed.
- A column of bare whole numbers isn't offered as the amount if its name is that of a count or a
  code, such as Qty or Receipt No.
- The date order carries over only if the date column has the same name and style, and raises no
  doubt. The unit is asked for if the other one is nearer to a usual day, or if a new amount column
  has only whole numbers and names no unit.
- Held files are judged again only after an acceptance, and not after other uploads or a restart.
  Those that then fit go in like any upload that fits, with no acceptance of their own.
- A second copy of an accepted file that's left in held/ is archived, with a number after its name.

Setting aside
- An upload is compared with its shop's deliveries that have lower numbers, and are directly in
  archive/SHOP/ or held/SHOP/, as they are at that moment. One that has been deleted or is waiting
  in accept/ doesn't count, and nor does one that the watcher may not read.
- Of several matches, the one with the highest number is named, and decides whether it's a resend.
  A duplicate gets its number and name like any delivery, but no note.
- A copy is a resend, and not a duplicate, if a later delivery has given another amount for a day or
  till of the file that it matches. If that file's figures aren't on record, because it's held or
  went in before corrections, the copy also has to fit.
- A copy is also judged if an archived or held delivery between it and its match may have one of its
  days, and either that delivery or the match is held.
- In that rule, a held file still counts while it's waiting in accept/. It may have each day that
  any date column, order or end of day would give it, whatever its tills. It may have any day if it
  can't be split into rows, has a bad date, or has dates with two readings and no established order.
- state/SHOP.fingerprints saves reading older files for each upload. Those of an upload's size are
  read once, and again if their size or modification time changes. If it's lost, it's remade.

Correcting
- Giving a date order or a decimal mark for a file that was read without one isn't a correction.
  Changing an archived file's tills or end of day is one, even if nobody had chosen them before.
- If a corrected column's dates are in another style, or its amounts show the other unit, the log
  asks for the order or the unit too.
- The mistaken acceptance is the one that made the choice that's corrected. So correcting a file's
  unit, and later its date order, still reaches all that has followed that order. If the corrected
  file went in by itself, that's the last acceptance before it went in.
- An older file with the mistaken reading keeps its place as the first if it's accepted again with
  that reading. It's named even if its days have been resent, and its figures still count toward a
  usual day.
- When a mistake is followed into a later layout, the end of the day goes with the date column, and
  `no-tills` goes with the column that the correction names. That layout stays in doubt until one of
  its files is accepted with the same choices.
- Accepting a file again, even with the same reading, makes it one that a person accepted, and has
  the shop's held files judged again. If it corrects nothing, its folders don't set the profile's
  choices if it's the file that was accepted last, or if its layout isn't the profile's and it
  differs in another choice too.
- A file that's judged again keeps its number. If it's held, it keeps its own choices, also when
  it's accepted. The corrected ones follow a later acceptance in its layout.
- If dirhams are corrected to fils for a file with no decimal mark, the profile and the files that
  are judged again have to show their mark afresh. So 30000.00 and 1,250 are then held.
- Mistaken figures play no part while the shop's files are judged again, including its held ones.
  After that, those that a person accepted count toward a usual day until they're corrected.
- A file that's to be judged again, but is no longer in archive/, loses its figures and is logged.

Catching up after a restore
- It's done at each start, before the shop's uploads and acceptances. Each file is judged by its own
  day of arrival, and the note of one that's held mentions the restore.
- A shop that can't catch up, as when its archive can't be read, is logged and tried again in each
  pass. Its uploads and acceptances wait, and the other shops go on.
- If the backup was made partway through an acceptance or a correction, that's finished first.
- If two files have one number, the second is taken for a copy. Neither gets a new number, since it
  would then overwrite any day that was resent.
- An archived file that still has a note in held/ counts as one that doesn't fit. So dragging a held
  file into archive/ doesn't accept it, and it goes back at the next start.

Taking files
- A shop's name is its folder's, of up to 100 bytes and without a ~. Links, pipes, subfolders and
  files outside a shop's folder are logged and left.
- Names that begin with a dot or end in ~, .part, .filepart or .tmp are ignored.
- A file is taken 2 seconds after its last change, unless it's open for writing. Where Linux won't
  say, as for another user's file, it has to be seen to close, or be unwritten for 5 minutes.
- Deliveries are numbered for each shop in the order they were finished. A number may be skipped.
  A file that changes while the watcher is going through the folders waits for its next look.
- At the start, numbering goes on above every delivery and note in FOLDER, apart from those in
  inbox/, state/ and folders that are hidden or can't be read. A file in accept/ that has a
  delivery's name is taken for that delivery, even if state/ doesn't know its number.
- The watcher also looks every minute, and then retries what has failed. A damaged record in state/
  stops it from starting, and so does a second copy on the same folder.
