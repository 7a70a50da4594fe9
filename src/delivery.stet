// One upload. Its file's name says all that's known about it, as in
// bakery~000012~2027-01-07~sales.csv, so it can be dragged anywhere and still be recognized.
import time { Date }

// With these sizes, a file's name stays well inside Linux's 255 bytes.
const max_shop_bytes = 100
const kept_name_bytes = 80

pub data Delivery { shop: Text, number: Int, arrived: Date }

pub fn is_shop_name(name: Str) -> Bool {
  1 <= name.size <= max_shop_bytes and not name.has('~') and not is_temporary(name)
}

// Programs often give a file such a name until it's complete.
pub fn is_temporary(name: Str) -> Bool {
  name.starts_with(".") or ["~", ".part", ".filepart", ".tmp"].any(end => name.ends_with(end))
}

pub fn Delivery.file_name(self, uploaded_as: Str) -> Text {
  "{@shop}~{@number.zero_pad(6)}~{@arrived}~{uploaded_as.last_bytes(kept_name_bytes)}"
}

pub fn Delivery.note_name(self) -> Text { "{@shop}~{@number.zero_pad(6)}.why.txt" }

pub fn is_note(name: Str) -> Bool { name.count("~") == 1 and name.ends_with(".why.txt") }

pub fn parse(file_name: Str) -> Delivery? {
  [shop, number, arrived, _, ..] = file_name.split('~').list() else return none
  if not is_shop_name(shop) { return none }
  Delivery { shop, number: try number.parse_digits(10), arrived: try Date.parse(arrived) }
}

// Returns the shop and the number in the name of a delivery, or of its note.
pub fn number_in(name: Str) -> (Text, Int)? {
  if parse(name) is some(upload) { return (upload.shop, upload.number) }
  (shop, some(digits)) = (try name.strip_suffix(".why.txt")).cut('~') else return none
  if is_shop_name(shop) { (copy shop, try digits.parse_digits(10)) } else { none }
}

test "a delivery is known by its name, whatever the upload was called" (
  number: u32,
  arrived: Date,
  uploaded_as: Text,
) {
  delivery = Delivery { shop: "H&M", number, arrived }
  name = delivery.file_name(uploaded_as + each("", ".why.txt"))
  expect parse(name) == delivery and not is_note(name)
  expect parse(delivery.note_name()) is none and is_note(delivery.note_name())
  expect number_in(name) == ("H&M", Int(number))
  expect number_in(delivery.note_name()) == number_in(name)
}

test "the longest names still make one that Linux allows" {
  delivery = Delivery {
    shop: "s".repeat(100),
    number: 1_000_000,
    arrived: Date { year: 2027, month: 1, day: 7 },
  }

  expect is_shop_name(delivery.shop) and not is_shop_name("{delivery.shop}s")
  expect "{delivery.file_name("x".repeat(255))}.1000".size <= 255
}

test "the names of unfinished files are known" {
  expect is_temporary(each(".a.csv", "a.csv~", "a.csv.part", "a.csv.filepart", "a.tmp"))
  expect not is_temporary(each("a.csv", "a~b", "a.part.csv"))
}

expect parse("sales.csv") is none and parse("..~1~2027-01-07~a") is none
