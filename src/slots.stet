// What a figure is for: one till's share of a day, or the whole day.
import time { Date }
import unicode

// A till's name. It's none for a figure that was read without tills.
pub type Till = Text?

pub data Slot { day: Date, till: Till }

pub fn whole(day: Date) -> Slot { Slot { day, till: none } }

// Returns none for a blank cell.
pub fn till_named(cell: Str) -> Text? {
  name = unicode.lower(unicode.trim(cell))
  if name.is_empty() { none } else { name }
}

const till_words: List<Text> = ["till", "register", "terminal", "pos"]

// Only a name's letters and digits matter, so TILL_ID and Till No. are such names.
pub fn is_till_column(name: Str) -> Bool {
  word = name.lower_ascii().bytes.filter(byte => byte >= 128 or byte.is_letter() or byte.is_digit())
  till_words.any(
    till => word.strip_prefix(till) is some(rest) and ["", "no", "id"].any(end => rest == end.bytes)
  )
}

pub fn till_columns(names: [Text]) -> List<Size> {
  claim result.is_empty() == every name in names { not is_till_column(name) }

  var columns = List<Size>()
  for column, name in names {
    if is_till_column(name) { columns.push(column) }
  }

  columns
}

// A whole day is saved as its date alone, as it was before there were tills.
pub Slot is Shown {
  fn text(self) -> Text {
    if @till is some(name) { "{@day} {name}" } else { "{@day}" }
  }
}

pub Slot is FromText {
  fn read(text: Str) -> Slot? {
    (day, till) = text.cut(' ')
    Slot { day: try Date.parse(day), till: till.map(name => copy name) }
  }
}

test "a slot is read back, whatever its till is called" (slot: Slot) {
  expect Slot.read("{slot}") == slot and Slot.read("{slot.day}") == whole(slot.day)
}

test "a till's column is known by its name" {
  expect is_till_column(
    each("Till", "REGISTER", "terminal", "POS") + each("", " No", " no.", "_ID", "Id")
  )
  expect not is_till_column(
    each("", "Lane", "Till Sales", "Till 1", "Post", "No", "Still", "POS مبيعات")
  )
}
