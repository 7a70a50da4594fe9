// What a figure is for: one till's share of a day, or the whole day.
import time { Date }
import unicode

// A till's name. It's none for a figure that was read without tills.
pub type Till = Text?

pub data Slot { day: Date, till: Till }

pub fn whole(day: Date) -> Slot { Slot { day, till: none } }

// Returns none for a blank cell.
pub fn till_named(cell: Str) -> Text? {
  name = unicode.lower(unicode.trim(cell))
  if name.is_empty() { none } else { name }
}

// A whole day is saved as its date alone, as it was before there were tills.
pub Slot is Shown {
  fn text(self) -> Text {
    if @till is some(name) { "{@day} {name}" } else { "{@day}" }
  }
}

pub Slot is FromText {
  fn read(text: Str) -> Slot? {
    (day, till) = text.cut(' ')
    Slot { day: try Date.parse(day), till: till.map(name => copy name) }
  }
}

test "a slot is read back, whatever its till is called" (slot: Slot) {
  expect Slot.read("{slot}") == slot and Slot.read("{slot.day}") == whole(slot.day)
}
