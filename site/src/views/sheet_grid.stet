// The grid of places and figures.
import extra/data_table
import extra/data_table/cells
import ../desk
import ../dialogs
import ../grid_state
import ../rules/amounts
import ../rules/place { Place }
import ../rules/sheet { Neighborhood }
import ./column_header { ColumnHeader }
import ./figure_cell { FigureCell }

pub view SheetGrid() {
  <data_table.Table
    table={grid_state.table}
    label="Estimates"
    empty="No place has that name."
    cards={false}
    header={Header}
    body={Body}
    id="sheet-grid"
    class="pin-first sheet-grid"
  />
}

// GroupedTable has no slot for a header, so this puts its parts together in a plain Table.
view Body() {
  for index, line in grid_state.grouping.lines key grid_state.grouping.key_of(line) row_height 48 {
    match line {
      :heading(at) => {
        group = grid_state.grouping.groups.get(at) else continue
        <data_table.GroupRow
          table={grid_state.table}
          index={index}
          group={group}
          on.fold={grid_state.grouping.set_folded(group, value)}
        />
      }
      :row(position) => {
        row = grid_state.table.row_at(position) else continue
        <data_table.TableRow
          table={grid_state.table}
          index={index}
          row={row}
          cell={GridCell}
          data-place={row.record.name}
        />
      }
    }
  }
}

view GridCell(row: grid_state.Row, field: Text) {
  place = desk.places.get(row.position) else return

  if grid_state.column_position(field) is some(at) {
    // Tab stops once in each row, and the arrow keys reach the rest.
    <FigureCell
      place={place}
      column={grid_state.columns[at]}
      id="figure-{row.position}-{at}"
      tabindex={if at == 0 { 0 } else { -1 }}
      on.keydown={move_focus(event, row.position, at)}
    />
  } else {
    <PlaceName place={place}/>
  }
}

// `position` is in the sheet's places, which a sort or a search sets apart from the table's rows.
fn move_focus(event: KeyEvent, position: Size, column: Size) {
  move = cells.move_for(event.key, is_jump: false, is_right_to_left: false) else return
  shown = grid_state.grouping.lines.filter_map(
    line => grid_state.table.row_at(try line.position())?.record.position
  )
  here = cells.Cell { line: shown.find(position) else return, column }
  last = cells.Cell { line: shown.size - 1, column: grid_state.columns.size - 1 }
  if event.alt or event.meta or move is :page_up | :page_down { return }

  next = here.after(move, last, page: 1)
  event.prevent_default()
  Window.focus("figure-{shown[next.line]}-{next.column}")
}

view PlaceName(place: Place) {
  <span class="place" data-tip={amounts.listed(place.members.areas.map(area => area.name))}>
    {place.name}
  </span>

  :neighborhood(id) = place.id else return
  count = place.members.areas.size.with_noun("area")

  <button
    class="link members"
    aria-label="Change the {count} of {place.name}"
    on.click={dialogs.open(:change_neighborhood(Neighborhood {
      id,
      name: place.name,
      members: place.members,
    }))}
  >
    {count}
  </button>
}

view Header(index: Size, header: data_table.Column) {
  if grid_state.column_position(header.field) is some(at) {
    <ColumnHeader column={grid_state.columns[at]}/>
  } else {
    <data_table.Header table={grid_state.table} index={index} column={header}/>
  }
}
