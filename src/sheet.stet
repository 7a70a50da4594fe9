// Turns a file's bytes into rows of cells, without deciding what any column means.
import csv
import time { Date }
import unicode
import ./code_pages
import ./dates { Order }
import ./money
import ./wording { quote }

// The file can't be converted as it is. `why` is a sentence for the operator.
pub data Unreadable { why: Text }

pub table Separator | sign: csv.Separator | label: Str {
  comma             | ','                 | "commas"
  semicolon         | ';'                 | "semicolons"
  tab               | '\t'                | "tabs"
  bar               | '|'                 | "bars"
}

// `labels` are the cells that say "Total", in the characters that the register meant.
pub data Row { line: Int, cells: List<Text>, labels: List<Text> }

pub type Sheet {
  pub readonly separator: Separator,
  pub readonly names: List<Text>,  // These are all empty if the file has no header.
  pub readonly rows: List<Row>,
  pub readonly footer: Row?,  // A last row that gives the total. It may be short of cells.
  pub readonly ends_with_line_break: Bool,
}
  claim @rows.size > 0 and every row in @rows { row.cells.size == @names.size }

  // No row that says it's a total is among sales, and nothing else is set aside as one.
  claim are_apart(@rows)
  claim if @footer is some(row) { says_total(row) }

// Either no row is a total, or they all are, and each that has a new label has a new day too.
spec fn are_apart(rows: [Row]) -> Bool {
  (every row in rows { not says_total(row) })
    or ((every row in rows { says_total(row) })
      and every at in 1..rows.size { not is_relabeled(rows[at], rows[at - 1]) })
}

spec fn is_relabeled(row: Row, above: Row) -> Bool {
  row.labels != above.labels and every day in days_in(row) { days_in(above).has(day) }
}

pub fn Sheet.column(self, index: Int) -> List<Text> {
  claim result.size == @rows.size and every at, row in @rows { result[at] == row.cells[index] }

  @rows.map(row => copy row.cells[index])
}

pub fn Sheet.has_only_totals(self) -> Bool {
  claim result == any row in @rows { says_total(row) }

  @rows.all(row => says_total(row))
}

pub fn parse(contents: [u8]) -> Sheet {
  // No row is dropped or repeated. Each is a title or the header, a sale, or the total.
  claim if succeeds {
    last read_rows returned all and is_divided(all, result.rows, result.footer)
  }

  (text, is_latin1) = decode(contents)
  sign = guess_separator(text)
  separator = Separator.all.first_where(known => known.sign == sign)
    else panic("the guess is one of these four")
  var rows = read_rows(text, sign, is_latin1)
  names = take_header(edit rows)
  footer = take_footer(edit rows)
  if rows.is_empty() { fail Unreadable { why: "It has no rows of sales." } }
  if rows.first_where(row => row.cells.size != names.size) is some(row) {
    fail Unreadable {
      why: "Line {row.line} has {row.cells.size.with_noun("cell", "cells")}, not {names.size}.",
    }
  }

  ends_with_line_break = text.ends_with("\n") or text.ends_with("\r")
  Sheet { separator, names, rows, footer, ends_with_line_break }
}

spec fn is_divided(all: [Row], sales: [Row], footer: Row?) -> Bool {
  end = if footer is none { all.size } else { all.size - 1 }
  start = end - sales.size
  start >= 0
    and all[start..end] == sales
    and all.get(end) == footer
    and every row in all[..start] { is_heading(row) }
}

// The row can't be a sale, since it has just one cell, or has neither a date nor an amount.
spec fn is_heading(row: Row) -> Bool {
  row.cells.count(cell => cell != "") <= 1
    or every cell in row.cells { not dates.is_date(cell) and not money.is_amount(cell) }
}

// Returns the text, and whether it was read as Latin-1, as all but valid Unicode is. That garbles
// Arabic names, but in the same way each day, and leaves dates and amounts alone.
fn decode(contents: [u8]) -> (Text, Bool) {
  valid: Text? = match contents {
    [0xff, 0xfe, ..] => decode_utf16(contents[2..], is_little_endian: true)
    [0xfe, 0xff, ..] => decode_utf16(contents[2..], is_little_endian: false)
    else => contents.utf8().map(utf8 => copy utf8)
  }

  is_latin1 = valid is none
  text = valid else Text.from_latin1(contents)
  if text.has(0) {
    fail Unreadable { why: "It isn't plain text. A workbook has to be sent as CSV." }
  }

  (text, is_latin1)
}

fn decode_utf16(contents: [u8], is_little_endian: Bool) -> Text {
  var units = List<u16>()
  for at in 0..contents.size by 2 {
    unit = if is_little_endian { contents.le16(at) } else { contents.be16(at) }
    units.push(unit else fail Unreadable { why: "Its UTF-16 text is cut off." })
  }

  Text.from_utf16(units)
}

// The library looks below a title for tabs, but not for bars.
fn guess_separator(text: Str) -> csv.Separator {
  guess = csv.guess_separator(text)
  if guess != '\t' and csv.guess_separator(text.replace("|", "\t")) == '\t' { '|' } else { guess }
}

// This is as wide as a spreadsheet goes. One row of millions of cells would take gigabytes.
const max_columns = 16_384

fn read_rows(text: Str, separator: csv.Separator, is_latin1: Bool) -> List<Row> {
  leniency = csv.Leniency { quotes: :allow_bare, trim_around_quotes: true, allow_lone_cr: true }
  repaired = csv.repair(text, separator, leniency)
  var reader = csv.reader(repaired, separator), rows = List<Row>()
  reader.max_cells = max_columns
  while reader.next() catch e {
    fail Unreadable { why: "On line {e.line}, {e.kind.message()}." }
  } {
    if reader.row.any(cell => has_swallowed_rows(cell, separator, reader.row.size)) {
      fail Unreadable { why: "On line {reader.line}, a quote runs on over other rows of sales." }
    }

    cells = reader.row.map(cell => clean(cell))
    if cells.all(cell => cell.is_empty()) { continue }
    labels = if is_latin1 {
      labels_among(reader.row.map(cell => clean(code_pages.ungarble(cell))))
    } else {
      labels_among(cells)
    }

    rows.push(Row { line: reader.line, cells, labels })
  }

  rows
}

// If a register doesn't escape quotes, two stray ones make one cell of all that's between them.
// That cell has a line break, and a whole row's separators, date and amount.
fn has_swallowed_rows(cell: Str, separator: csv.Separator, width: Size) -> Bool {
  if not cell.has('\n') and not cell.has('\r') { return false }
  sign = "{Char(separator)}"
  one_line = cell.replace("\r", sign).replace("\n", sign)
  cell.count(sign) >= max(width - 1, 1)
    and one_line.split(separator).any(piece => dates.is_date(clean(piece)))
    and one_line.split(separator).any(piece => money.is_amount(clean(piece)))
}

// Trims a cell, writes Arabic digits and signs in ASCII, and drops invisible direction marks.
fn clean(cell: Str) -> Text {
  if cell.is_ascii() { return copy cell.trim() }
  var cleaned = ""
  for char in cell.chars {
    match char {
      '\u{66b}' => cleaned.add(".")
      '\u{66c}' => cleaned.add(",")
      '\u{2212}' => cleaned.add("-")
      '\u{a0}' | '\u{202f}' => cleaned.add(" ")
      else => if unicode.digit_value(char) is some(digit) {
        cleaned.add_int(digit)
      } else if not unicode.is_default_ignorable(char) {
        cleaned.push_char(char)
      }
    }
  }

  copy cleaned.trim()
}

// Removes the header and any titles above it, and returns the columns' names. A title has one cell
// that isn't blank, and a header has no date or number.
fn take_header(edit rows: List<Row>) -> List<Text> {
  claim if succeeds {
    taken = old rows.size - rows.size
    taken >= 0
      and rows == (old rows)[taken..]
      and every row in (old rows)[..taken] { is_heading(row) }
  }

  start = rows.find_where(row => row.cells.count(cell => not cell.is_empty()) > 1)
    else fail Unreadable { why: "It has no rows with both a date and an amount." }
  if rows[start].cells.any(cell => dates.is_date(cell) or money.is_amount(cell)) {
    return rows[start].cells.map(_ => "")
  }

  names = copy rows[start].cells
  rows.remove_range(0, start + 1)
  names
}

const arabic_totals: List<Text> = ["المجموع", "الإجمالي"]
const total_words: List<Text> = ["total", "totals", "subtotal"]

// A label may have these too. Any other word makes it a product's name, as in Colgate Total 75ml.
const label_words: List<Text> = [
  "sales", "sale", "daily", "day", "grand", "sub", "net", "gross", "amount", "value", "for", "of",
  "the", "today", "aed", "dhs",
]

fn is_total_label(cell: Str) -> Bool {
  if arabic_totals.has(cell.trim_suffix(":")) { return true }
  var has_total = false, rest = cell
  while not rest.is_empty() {
    (word, after) = unicode.split_prefix_where(rest, char => is_in_word(char))
    if total_words.any(listed => word.equals_no_case_ascii(listed)) {
      has_total = true
    } else if not word.is_empty()
        and not label_words.any(listed => word.equals_no_case_ascii(listed)) {
      return false
    }

    rest = unicode.split_prefix_where(after, char => not is_in_word(char)).1
  }

  has_total
}

fn is_in_word(char: Char) -> Bool { unicode.is_letter(char) or char.is_digit() }

fn labels_among(cells: [Text]) -> List<Text> { cells.filter(cell => is_total_label(cell)) }

fn says_total(row: Row) -> Bool { not row.labels.is_empty() }

// Totals mustn't be counted as sales, unless they're all that the file has. Even then, one may sum
// the others.
fn take_footer(edit rows: List<Row>) -> Row? {
  claim if succeeds { are_apart(rows) }
  claim if succeeds {
    if result is some(footer) {
      says_total(footer) and old rows == rows + [footer]
    } else {
      rows == old rows
    }
  }

  first = try if rows.all(row => says_total(row)) {
    find_total_of_totals(rows)
  } else {
    rows.find_where(row => says_total(row))
  }

  if first < rows.size - 1 {
    fail Unreadable {
      why: "Line {rows[first].line} is a total among the sales, and would count twice.",
    }
  }

  rows.pop()
}

// Finds a row with a new label and no new day, such as "Grand Total" below "Sub-total".
fn find_total_of_totals(rows: [Row]) -> Size? {
  claim if result is some(at) { 1 <= at < rows.size }
  claim every at in 1..(result else rows.size) { not is_relabeled(rows[at], rows[at - 1]) }

  for at in 1..rows.size {
    if rows[at].labels == rows[at - 1].labels { continue }
    days_above = Set.of(days_in(rows[at - 1]))
    if days_in(rows[at]).all(day => days_above.has(day)) { return at }
  }

  none
}

fn days_in(row: Row) -> List<Date> {
  row.cells.flat_map(cell => Order.all.filter_map(order => dates.parse(cell, order)))
}
