// A batch as earlier releases saved it. It's upgraded as it's read.
part of history

data BatchV1 {
  format: Format,
  by_person: Bool,
  origin: Size,  // This is the origin of the choices that aren't in `kept_since`.
  numbers: List<Int>,
  kept_since: Map<Choice, Size> = Map(),
  first_at: Size? = none,
}

BatchV1 is Json

fn BatchV1.origin_of(self, choice: Choice) -> Size {
  if @kept_since.get(choice) is some(since) { return since }

  // Releases from before tills kept these two without listing them, as long as the date column.
  if choice is :tills | :day_end { @kept_since.get(:date_column) else @origin } else { @origin }
}
