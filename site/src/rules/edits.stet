// Putting a sheet right: corrections, new labels and removals. None of them leaves a neighborhood
// short of an area, a formula or a sum short of a column, or a kept sentence short of a figure.
import ./cell { CellId }
import ./column { Column, Unit }
import ./period { tidy }
import ./place { PlaceId, places_in }
import ./refusal { Refusal }
import ./sheet { Sheet }
import ./written { Written }

// A column whose formula or sum reads this one.
fn dependent_of(sheet: Sheet, id: Size) -> read Column? {
  sheet.columns.first_where(it => it.reads(id))
}

// A sheet that was saved earlier may have pairs that have lost a cell, which the notebook leaves
// out.
fn cells_in_notebook(sheet: Sheet) -> List<CellId> {
  places = Set.of(places_in(sheet).map(it => it.id))
  var cells = List<CellId>()
  for pair in sheet.kept {
    both = [pair.first, pair.second]
    if both.all(it => places.has(it.place) and sheet.column(it.column) is not none) {
      cells.extend(both)
    }
  }

  cells
}

pub fn without_column(take sheet: Sheet, id: Size) -> Sheet {
  if dependent_of(sheet, id) is some(other) {
    fail Refusal("“{other.heading()}” is worked out from this column. Remove that first.")
  }

  if cells_in_notebook(sheet).any(it => it.column == id) {
    fail Refusal("A sentence in the notebook uses this column. Drop that first.")
  }

  sheet.columns.retain(it => it.id != id)
  sheet
}

pub fn without_rows(take sheet: Sheet, ids: Set<PlaceId>) -> Sheet {
  if cells_in_notebook(sheet).any(it => ids.has(it.place)) {
    fail Refusal("A sentence in the notebook is about a ticked row. Drop that first.")
  }

  sheet.neighborhoods.retain(it => not ids.has(:neighborhood(it.id)))
  for neighborhood in sheet.neighborhoods {
    if neighborhood.members.areas.first_where(it => ids.has(:area(it.key))) is some(area) {
      fail Refusal("{area.name} is part of {neighborhood.name}. Take it out of there first.")
    }
  }

  sheet.areas.retain(it => not ids.has(:area(it.key)))
  if sheet.areas.is_empty() { return Sheet { level: sheet.level } }

  for edit column in sheet.columns {
    if edit column.source is :pasted(figures) {
      figures.retain((key, _) => not ids.has(:area(key)))
    }
  }

  sheet
}

// A formula or a sum was checked against its inputs' periods and units, so those are then fixed.
pub fn is_fixed(sheet: Sheet, column: Column) -> Bool {
  not column.is_pasted() or dependent_of(sheet, column.id) is not none
}

pub fn relabeled(take sheet: Sheet, id: Size, title: Str, period: Str, unit: Unit) -> Sheet {
  claim if succeeds {
    result.columns.map(it => it.label) == (old sheet).columns.map(it => it.label)
  }

  at = position_of(sheet, id)
  if title.is_blank() { fail Refusal("Give the column a name.") }

  var column = copy sheet.columns[at]
  if column.needs_its_unit and unit != column.unit {
    fail Refusal("Its margins were written in its present unit, and would be misread in another.")
  }

  column.title = title.trim()
  if not is_fixed(sheet, column) { (column.period, column.unit) = (tidy(period), unit) }
  if sheet.find_heading(column.heading()) is some(other) and other != at {
    fail Refusal("Another column has that name.")
  }

  sheet.columns[at] = column
  sheet
}

pub fn corrected(take sheet: Sheet, id: Size, area_key: Str, written: Written) -> Sheet {
  at = position_of(sheet, id)
  if written.loses_margin_in(sheet.columns[at].unit) {
    fail Refusal("The margin has to be in the same unit as the estimate.")
  }

  sheet.columns[at].write(area_key, written)
  sheet
}

fn position_of(sheet: Sheet, id: Size) -> Size {
  sheet.columns.find_where(it => it.id == id) else fail Refusal("That column has been removed.")
}
