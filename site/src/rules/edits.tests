import ../paste/entry
import ../paste/pasted { Pasted }
import ./area { Area }
import ./cell { CellId, Pair }
import ./finding { Finding }
import ./fixtures { cell_at, small_sheet, small_table }
import ./place { places_in }

test "neither input of a formula can be removed, or get another period or unit" {
  // Column 0 is only the first input of "Growth", and column 2 only the second of "Poverty rate".
  (sheet, id) = (small_sheet(), each(0, 2))
  expect without_column(sheet, id) fails Refusal { .. }
  expect relabeled(sheet, id, "Renamed", "1999", :dollars).columns[id]
    == Column { ..sheet.columns[id], title: "Renamed" }
}

test "a row that's removed and pasted again doesn't get its old figures back" {
  var sheet = Pasted.read(small_table).added_to(Sheet {})
  sheet = without_rows(sheet, Set.of([cell_at(sheet, "Ash", "Residents").place.id]))
  sheet = Pasted.read("Area,Cars\nAsh,5 ±1").added_to(sheet)
  expect cell_at(sheet, "Ash", "Residents").reading.figure == :missing(:not_pasted)
}

test "a percentage can't be typed or pasted into a column of counts" {
  typed = entry.read_typed("15%", "3%")
  expect corrected(small_sheet(), 0, Area("Ash").key, typed) fails Refusal { .. }

  var mixed = Pasted.read("Area,Poor\nAsh,1000 ±50\nBirch,12% ±3%")
  mixed.measures[0].unit = :count
  expect mixed.added_to(Sheet {}) fails Refusal { .. }
}

fn count_sentences(sheet: Sheet) -> Int {
  sheet.kept.count(it => Finding.find(sheet, places_in(sheet), it.first, it.second) is not none)
}

fn drawn_cell(sheet: Sheet, pick: (u8, u8)) -> CellId {
  (row, column) = pick
  places = places_in(sheet)
  CellId {
    place: places[row % places.size].id,
    column: sheet.columns[column % sheet.columns.size].id,
  }
}

test "a removal is refused just when it would cost a kept sentence" (
  picks: [(u8, u8); 3],
  ticks: [Bool; 6],
  is_column: Bool,
) {
  plain = small_sheet()
  [first, second, doomed] = picks.map(it => drawn_cell(plain, it))[..] else panic("three picks")

  // The second pair lost its row before removals were checked, and mustn't stand in the way.
  orphan = Pair { first: doomed, second: CellId { ..doomed, place: :neighborhood(99) } }
  sheet = Sheet { ..plain, kept: [Pair { first, second }, orphan] }
  var ids = Set<PlaceId>()
  for at, place in places_in(sheet) {
    if ticks[at] { ids.add(place.id) }
  }

  without_notebook = removing(plain, is_column, doomed.column, ids) else return
  is_harmless = count_sentences(Sheet { ..without_notebook, kept: sheet.kept }) == 1
  expect removing(sheet, is_column, doomed.column, ids).map(it => count_sentences(it))
    == (if is_harmless { some(1) } else { none })
}

fn removing(sheet: Sheet, is_column: Bool, column: Size, rows: Set<PlaceId>) -> Sheet? {
  (if is_column { without_column(sheet, column) } else { without_rows(sheet, rows) }) catch _ {
    return none
  }
}
