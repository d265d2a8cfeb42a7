// What the grid shows: its rows and columns, their order, and which rows are ticked.
import fields
import text_search
import extra/data_table
import ./desk
import ./rules/column { Column }
import ./rules/league { leagues }
import ./rules/place { Place }

pub table Group | label: Str {
  neighborhoods | "Neighborhoods"
  areas         | "Areas"
  wider         | "Wider areas and totals"
}

pub data Row { id: Text, name: Text, full_name: Text, group: Group, position: Size }
pub Row is fields.Fields

// The reporter's own columns come first, since the story is usually in them.
pub live columns = desk.sheet.columns.sorted_by(column => column.is_pasted())

pub var sorted_by: Size? = none
pub var search = ""
var ticked_before_search = Set<Text>()

live order: List<Size> = if @sorted_by is some(id) {
  leagues(desk.sheet, desk.places, id).flat_map(league => league.positions)
} else {
  List.filled_by(desk.places.size, at => Size(at))
}

live all_rows = @order.map(at => row_for(desk.places[at], at))

live rows = @all_rows.filter(
  row => text_search.contains(row.full_name, @search) or @ticked_before_search.has(row.id)
)

live headers = [
  data_table.column("name", "Place", sortable: false, width: 150),
  data_table.column("group", "Kind", options: group_labels(), hidden: true),
] + @columns.map(header_for)

pub live table = data_table.table(@rows, row => row.id, @headers, is_paged: false, selectable: true)
pub live grouping = data_table.grouping(@table, "group")

fn row_for(place: Place, position: Size) -> Row {
  group: Group = match place.tier {
    :neighborhood => :neighborhoods
    :area => :areas
    :wider(_) => :wider
  }

  full_name = if place.members.areas is [area] { area.name } else { place.name }
  Row { id: place.id.text(), name: place.name, full_name, group, position }
}

fn group_labels() -> List<data_table.FilterOption> {
  Group.all.map(group => data_table.FilterOption { value: group.name, label: group.label })
}

fn header_for(column: Column) -> data_table.Column {
  data_table.column(
    "{column.id}",
    column.heading(),
    width: 112,
    cell_class: "figure-cell",
    has_data: false,
  )
}

// Where the column that the table calls `field` is in `columns`.
pub fn column_position(field: Str) -> Size? { @columns.find_where(it => it.id == field.to_int()) }

pub fn toggle_sort(column_id: Size) {
  @sorted_by = if @sorted_by == column_id { none } else { column_id }
}

// The table's own search unticks the rows that it hides. This one leaves ticked rows showing, so
// that a neighborhood can be gathered over several searches.
pub fn find(text: Str) {
  @ticked_before_search = @table.selected
  @search = text
}

// Drops the ticks and the search, so that rows that have just been added aren't hidden.
pub fn show_all() {
  @table.clear_selection()
  find("")
  scroll_to_start()
}

// New neighborhoods and new columns are both near the first corner.
pub fn scroll_to_start() { Window.scroll("sheet-grid", 0, 0) }

pub fn ticked_places() -> List<Place> {
  desk.places.filter(place => @table.selected.has(place.id.text()))
}
