// Brings a saved sheet's keys, periods and labels up to date. One that was saved by an earlier
// version of the page may have a key that reads the "/" in a name as one area inside another, an
// empty key for a total, an en dash in "1-year", or no labels.
import json
import ./area { Area, Members }
import ./cell { CellId, Pair }
import ./period { tidy }
import ./sheet { Sheet }

pub fn read_saved(text: Str) -> Sheet? {
  var sheet = try json.try_decode<Sheet>(text)
  for edit column in sheet.columns {
    column.period = tidy(column.period)
    if column.is_pasted() and column.label.is_empty() { column.label = column.title }
  }

  renamed = sheet.areas.filter(area => area != Area(area.name))
  if renamed.is_empty() { return sheet }

  keys = Map.of(renamed, area => (area.key, Area(area.name).key))

  // After a rollback, a paste can add an area again under its earlier key.
  var seen = Set<Text>()
  sheet.areas = sheet.areas.map(area => Area(area.name)).filter(area => seen.add(area.key))
  for edit neighborhood in sheet.neighborhoods {
    neighborhood.members = Members.covering(neighborhood.members.areas.map(area => Area(area.name)))
  }

  for edit column in sheet.columns {
    if edit column.source is :pasted(figures) {
      for stale, fresh in keys {
        if figures.swap_remove(stale) is some(figure) { figures[fresh] = figure }
      }
    }
  }

  sheet.kept =
    sheet.kept.map(it => Pair { first: moved(it.first, keys), second: moved(it.second, keys) })
  sheet
}

fn moved(cell: CellId, keys: Map<Text, Text>) -> CellId {
  :area(key) = cell.place else return cell
  CellId { ..cell, place: :area(keys.get(key) else key) }
}
