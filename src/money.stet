// Amounts as registers write them, and their exact value in fils, a hundredth of a dirham.
part money_rules

// Ten trillion dirhams either way, which leaves room to add and compare amounts without overflow.
pub const max_fils = 1_000_000_000_000_000

pub type Fils = Int where -max_fils <= it <= max_fils

pub table Unit | in_fils: Int {
  dirhams      | 100
  fils         | 1
}

pub fn Unit.other(self) -> Unit {
  if self is :dirhams { :fils } else { :dirhams }
}

// The decimal mark. The other sign may then group thousands.
pub table Mark | sign: Ascii | grouping: Ascii {
  point        | '.'         | ','
  comma        | ','         | '.'
}

// The number `digits / scale`, so 12.50 is 1250 / 100.
pub data Number { digits: Int, scale: Scale }

pub type Scale = Int where it >= 1

// Returns none if the amount isn't a whole number of fils, or is beyond `max_fils`.
pub fn Number.to_fils(self, unit: Unit) -> Fils? {
  spec worth = if unit is :dirhams { @digits * 100 } else { @digits }
  claim if result is some(fils) { fils * @scale == worth }
  claim if result is none { worth % @scale != 0 or (worth / @scale).abs() > max_fils }

  scaled = i128(@digits) * i128(unit.in_fils)
  if scaled % i128(@scale) != 0 { return none }
  Fils.of(try Int.of(scaled / i128(@scale)))
}

// The ways to write the currency, in lower case. A longer one comes before its own prefix.
pub const dirham_names: List<Text> = [
  "aed", "dirhams", "dirham", "dhs.", "dhs", "dh", "د.إ.", "د.إ",
]

// Reads an amount such as 1,250.50, AED -3, (12.00) or 12.00-.
pub fn parse(cell: Str, mark: Mark) -> Number? {
  // It has every digit of the cell and no other, and is a refund just if the cell is marked as one.
  claim if result is some(number) {
    number.digits == value_of(cell) * if is_refund(cell) { -1 } else { 1 }
  }

  claim if result is some(number) {
    number.scale == 10.power(places(split_numeral(cell.lower_ascii()).1, mark))
  }

  lower = cell.lower_ascii()
  (is_negative, numeral) = split_numeral(lower)
  number = try parse_numeral(numeral, mark)
  proof case_is_ignored(cell)
  Number { ..number, digits: if is_negative { -number.digits } else { number.digits } }
}

// Takes off the currency and the sign, and says whether that was a minus.
fn split_numeral(text: Str) -> (Bool, Str) {
  claim is_core_of(result.1, text)
  claim is_refund(text) == (result.0 or is_refund(result.1))

  signed = without_currency(text)
  (is_negative, unsigned) = split_sign(signed)
  numeral = without_currency(unsigned)

  // Each of the three steps keeps a core of what it's given.
  proof core_of_core(unsigned, signed, text)
  proof core_of_core(numeral, unsigned, text)
  (is_negative, numeral)
}

fn parse_numeral(text: Str, mark: Mark) -> Number? {
  claim if result is some(number) {
    number.digits == value_of(text)
      and number.scale == 10.power(places(text, mark))
      and not is_refund(text)
  }

  (whole, fraction) = text.cut(mark.sign)
  if fraction == "" or (whole.is_empty() and fraction is none) { return none }

  var digits = try parse_whole(whole, mark), scale = 1
  decimals = (fraction else "").bytes
  for at, byte in decimals {
    invariant digits == value_of(whole + decimals[..at]) and scale == 10.power(at)
    invariant not is_refund(decimals[..at])

    digits = try append_digit(digits, byte)
    scale = try scale.checked_mul(10)
  }

  prove if fraction is not none { text == whole + [mark.sign] + decimals } else { text == whole }
  Number { digits, scale }
}

// A column of amounts with one decimal mark throughout. `mark` is none if no cell shows it.
pub data Column { mark: Mark?, numbers: List<Number> }

pub type ColumnError = ambiguous | no_reading

// Reads the cells with the established mark. Without one, 1,250 could be two amounts.
pub fn read_column(cells: [Text], established: Mark?) -> Column {
  claim if succeeds {
    every meant: Mark {
      if (established is none or established == meant) and read_all(cells, meant) is some(numbers) {
        result.numbers == numbers and (result.mark is none or result.mark == meant)
      }
    }
  }

  // Some mark does give these numbers, and an established one stays.
  claim if succeeds { read_all(cells, result.mark else :point) == result.numbers }
  claim if succeeds and established is not none { result.mark == established }

  if established is some(mark) {
    return Column { mark, numbers: read_all(cells, mark) else fail ColumnError.no_reading }
  }

  match (read_all(cells, :point), read_all(cells, :comma)) {
    (some(numbers), none) => Column { mark: :point, numbers }
    (none, some(numbers)) => Column { mark: :comma, numbers }
    (some(numbers), some(others)) if numbers == others => Column { mark: none, numbers }
    (some(_), some(_)) => fail ColumnError.ambiguous
    (none, none) => fail ColumnError.no_reading
  }
}

fn read_all(cells: [Text], mark: Mark) -> List<Number>? {
  claim (result is none) == any cell in cells { parse(cell, mark) is none }
  claim if result is some(numbers) {
    numbers.size == cells.size and every at, cell in cells { parse(cell, mark) == numbers[at] }
  }

  var numbers = List<Number>()
  for cell in cells { numbers.push(try parse(cell, mark)) }
  numbers
}

// Beside 900, the point in 1.250 is likelier to group thousands than to begin three decimal places.
pub fn seems_to_group(cells: [Text], established: Mark?) -> Bool {
  mark = established else return false
  other: Mark = if mark is :point { :comma } else { :point }
  if read_all(cells, other) is none { return false }
  numbers = read_all(cells, mark) else return false
  numbers.any(number => number.scale > 1)
    and numbers.any(number => number.scale == 1 and number.digits != 0)
}

pub fn is_amount(cell: Str) -> Bool { Mark.all.any(mark => parse(cell, mark) is not none) }

// An amount in fils would have no currency, and no decimal places.
pub fn looks_like_dirhams(cell: Str) -> Bool {
  lower = cell.lower_ascii()
  dirham_names.any(name => lower.contains(name))
    or Mark.all.filter_map(mark => parse(cell, mark)).all(number => number.scale > 1)
}

fn without_currency(text: Str) -> Str {
  claim is_core_of(result, text) and is_refund(result) == is_refund(text)

  for name in dirham_names {
    if text.strip_prefix(name) is some(rest) {
      proof trimming(name, rest, [])

      // AED.500 may be 500 dirhams or half of one, so it's left as it is, to be refused.
      return if rest.starts_with(".") { text } else { rest.trim() }
    }

    if text.strip_suffix(name) is some(rest) {
      proof trimming([], rest, name)
      return rest.trim()
    }
  }

  text
}

fn split_sign(text: Str) -> (Bool, Str) {
  claim is_core_of(result.1, text) and is_refund(text) == (result.0 or is_refund(result.1))

  proof signs_wrap(text)
  if text.strip_prefix("(")?.strip_suffix(")") is some(rest) { return (true, rest) }
  if (text.strip_prefix("-") else text.strip_suffix("-")) is some(rest) { return (true, rest) }
  (false, text.trim_prefix("+"))
}

// Groups are checked, so that 12,50 can't pass for 1250. Indian ones, as in 1,25,000, are allowed.
fn parse_whole(text: Str, mark: Mark) -> Int? {
  claim if result is some(digits) { digits == value_of(text) and not is_refund(text) }

  separator: Ascii = if text.has(' ') { ' ' } else if text.has('\'') { '\'' } else { mark.grouping }
  groups = text.split(separator).list()
  var digits = 0
  for index, group in groups {
    invariant digits == value_of_digits(groups[..index].flat_map(done => done.bytes), 10)
    invariant every done in groups[..index] {
      every byte in done.bytes { '0' <= byte <= '9' }
    }

    is_well_formed = if index == 0 {
      groups.size == 1 or (1 <= group.size <= 3 and not group.starts_with("0"))
    } else {
      group.size == 3 or (group.size == 2 and index < groups.size - 1)
    }

    if not is_well_formed { return none }
    for at, byte in group.bytes {
      invariant digits
        == value_of_digits(groups[..index].flat_map(done => done.bytes) + group.bytes[..at], 10)
      invariant every done in group.bytes[..at] { '0' <= done <= '9' }

      digits = try append_digit(digits, byte)
    }
  }

  proof ungrouping(text, separator)
  digits
}

fn append_digit(digits: Int, byte: u8) -> Int? {
  claim if result is some(longer) {
    '0' <= byte <= '9' and longer == digits * 10 + digit_of(byte)
  }

  shifted = try digits.checked_mul(10)
  shifted.checked_add(Int(try byte.to_digit(10)))
}

// Writes an amount for a person, as in AED 1,250.50.
pub fn show(fils: i128) -> Text {
  sign = if fils < 0 { "-" } else { "" }
  "AED {sign}{(fils.abs() / 100).text().with_commas()}.{Int(fils.abs() % 100).zero_pad(2)}"
}
