// A column's heading, which opens its menu.
import widgets/menus
import widgets/toasts
import ../desk
import ../dialogs
import ../grid_state
import ../rules/column { Column }
import ../rules/edits
import ../story

pub view ColumnHeader(column: Column) {
  is_sorted = grid_state.sorted_by == column.id

  <th
    scope="col"
    class="column-header"
    class.worked-out={not column.is_pasted()}
    aria-sort={if is_sorted { "descending" } else { "none" }}
  >
    <menus.Menu class="plain heading" aria-label={column.heading()} title={column.heading()}>
      view label() {
        <span class="title">{column.title}</span> " " <small>{column.period}</small>
      }
      <menus.MenuItem on.click={story.show_ranks(column.id)}>"Show ranks"</menus.MenuItem>
      <menus.MenuItem on.click={grid_state.toggle_sort(column.id)}>
        if is_sorted { "Stop sorting" } else { "Sort, largest first" }
      </menus.MenuItem>
      <menus.MenuItem on.click={dialogs.open(:relabel(column))}>"Rename"</menus.MenuItem>
      <menus.MenuItem on.click={remove(column.id)}>"Remove column"</menus.MenuItem>
    </menus.Menu>
  </th>
}

fn remove(id: Size) {
  desk.keep(edits.without_column(desk.sheet, id)) catch e { toasts.show(e.reason, kind: :warning) }
}
