// Which dialog is open, if any.
import ./desk
import ./rules/area { Area }
import ./rules/column { Column }
import ./rules/figure { Figure }
import ./rules/sheet { Neighborhood }

pub type Dialog =
  | paste(Text)
  | combine(List<Area>)
  | change_neighborhood(Neighborhood)
  | formula
  | method
  | relabel(Column)
  | correct(Area, Column, Figure)

pub var current: Dialog? = none

// Another tab may have changed what the dialog is about, or given its id to something else.
pub live is_out_of_date = match @current {
  some(:relabel(column)) | some(:correct(_, column, _)) => desk.sheet.column(column.id) != column
  some(:change_neighborhood(neighborhood)) => not desk.sheet.neighborhoods.has(neighborhood)
  else => false
}

pub fn open(dialog: Dialog) { @current = dialog }

pub fn close() { @current = none }
