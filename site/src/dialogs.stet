// Which dialog is open, if any.
import ./rules/area { Area }
import ./rules/column { Column }
import ./rules/figure { Figure }
import ./rules/sheet { Neighborhood }

pub type Dialog =
  | paste(Text)
  | combine(List<Area>)
  | change_neighborhood(Neighborhood)
  | formula
  | method
  | relabel(Column)
  | correct(Area, Column, Figure)

pub var current: Dialog? = none

pub fn open(dialog: Dialog) { @current = dialog }

pub fn close() { @current = none }
