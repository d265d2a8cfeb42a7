// Which columns can be added together.
import ./column { Column, find }
import ./refusal { Refusal }

pub fn can_be_a_part(column: Column) -> Bool { column.unit == :count and not column.is_change() }

pub fn new_column(id: Size, title: Str, columns: [Column], parts: [Size]) -> Column {
  ticked = parts.map(part => find(columns, part) else fail Refusal("That column has been removed."))
  [first, _, ..] = ticked else fail Refusal("Tick two or more columns.")
  if ticked.first_where(it => not can_be_a_part(it)) is some(other) {
    fail Refusal("Only counts can be added, and “{other.heading()}” isn’t one.")
  }

  if ticked.first_where(it => it.period != first.period) is some(other) {
    fail Refusal(
      "“{first.heading()}” and “{other.heading()}” don’t have the same period. All the parts need one period, or none."
    )
  }

  if title.is_blank() { fail Refusal("Give the sum a name.") }
  Column { id, title: title.trim(), period: first.period, unit: :count, source: :summed(parts) }
}
