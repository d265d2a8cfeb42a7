import icons { Icon }
import widgets/toasts
import ../desk
import ../dialogs
import ../grid_state
import ../rules/edits
import ./sheet_menu { SheetMenu }

pub view Toolbar() {
  ticked = grid_state.table.selected.size

  <div class="row tools">
    <button class="primary" on.click={dialogs.open(:paste(""))}>
      <Icon name={icons.clipboard_paste}/>"Paste data"
    </button>
    <button
      disabled={desk.sheet.areas.is_empty()}
      on.click={dialogs.open(:combine(grid_state.ticked_places().flat_map(it => it.members.areas)))}
    >
      <Icon name={icons.combine}/>
      if ticked == 0 { "Combine rows" } else { "Combine {ticked.with_noun("row")}" }
    </button>
    if ticked > 0 {
      <button
        class="icon"
        aria-label="Remove ticked rows"
        data-tip="Remove ticked rows"
        on.click={remove_ticked()}
      >
        <Icon name={icons.trash}/>
      </button>
    }
    <button disabled={desk.sheet.columns.is_empty()} on.click={dialogs.open(:formula)}>
      <Icon name={icons.percent}/>"Add column"
    </button>
    <button
      class="ghost icon"
      aria-label="Undo"
      data-tip="Undo"
      disabled={not desk.can_undo}
      on.click={desk.step_back()}
    >
      <Icon name={icons.undo_2}/>
    </button>
    <button
      class="ghost icon"
      aria-label="Redo"
      data-tip="Redo"
      disabled={not desk.can_redo}
      on.click={desk.step_forward()}
    >
      <Icon name={icons.redo_2}/>
    </button>
    <input
      type="search"
      class="end"
      aria-label="Find a place"
      placeholder="Find a place"
      value={grid_state.search}
      on.input={grid_state.find(value)}
    />
    <SheetMenu/>
  </div>
}

fn remove_ticked() {
  ids = Set.of(grid_state.ticked_places().map(place => place.id))
  desk.keep(edits.without_rows(desk.sheet, ids)) catch e { toasts.show(e.reason, kind: :warning) }
}
