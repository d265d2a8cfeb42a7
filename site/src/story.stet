// What the panel beside the sheet is showing.
import ./desk
import ./grid_state
import ./picks
import ./rules/league { End }

pub table Tab | label: Str {
  compare     | "Compare"
  ranks       | "Ranks"
  notebook    | "Notebook"
}

pub var tab = Tab.compare
pub var ranked_end = End.highest
var chosen_column: Size? = none

// The ranks follow the first pick, unless a column has been chosen for them since.
pub live ranked_column: Size? = if @chosen_column is some(id)
    and desk.sheet.column(id) is not none {
  id
} else if picks.cells is [first, ..] {
  first.column.id
} else {
  grid_state.columns.first()?.id
}

pub fn show(wanted: Tab) { @tab = wanted }

pub fn show_end(wanted: End) { @ranked_end = wanted }

pub fn show_picks() {
  @tab = :compare
  @chosen_column = none
}

pub fn show_ranks(column_id: Size) {
  @tab = :ranks
  @chosen_column = column_id
  Window.scroll_into_view("story")
}
