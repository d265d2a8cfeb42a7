import ../paste/entry
import ../paste/pasted { Pasted }
import ./area { Area }
import ./fixtures { cell_at, small_sheet, small_table }

test "neither input of a formula can be removed, or get another period or unit" {
  // Column 0 is only the first input of "Growth", and column 2 only the second of "Poverty rate".
  (sheet, id) = (small_sheet(), each(0, 2))
  expect without_column(sheet, id) fails Refusal { .. }
  expect relabeled(sheet, id, "Renamed", "1999", :dollars).columns[id]
    == Column { ..sheet.columns[id], title: "Renamed" }
}

test "a row that's removed and pasted again doesn't get its old figures back" {
  var sheet = Pasted.read(small_table).added_to(Sheet {})
  sheet = without_rows(sheet, Set.of([cell_at(sheet, "Ash", "Residents").place.id]))
  sheet = Pasted.read("Area,Cars\nAsh,5 ±1").added_to(sheet)
  expect cell_at(sheet, "Ash", "Residents").reading.figure == :missing(:not_pasted)
}

test "a percentage can't be typed or pasted into a column of counts" {
  typed = entry.read_typed("15%", "3%")
  expect corrected(small_sheet(), 0, Area("Ash").key, typed) fails Refusal { .. }

  var mixed = Pasted.read("Area,Poor\nAsh,1000 ±50\nBirch,12% ±3%")
  mixed.measures[0].unit = :count
  expect mixed.added_to(Sheet {}) fails Refusal { .. }
}
