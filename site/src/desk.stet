// The open sheet. Every change goes through `keep`, which saves it and makes it one step to undo.
import storage
import extra/undo
import ./rules/place { places_in }
import ./rules/rekey { read_saved }
import ./rules/sheet { Sheet }
import ./rules/significance { Level }
import ./sample { sample_sheet }

var history = undo.History<Sheet>.new(max_steps: 50)

// After another tab has saved, an Undo here would erase its work.
live saved = storage.slot(
  "sheet",
  sample_sheet(),
  from_text: read_saved,
  shows_notice: false,
  on.outside_change: @history.clear(),
)

pub live sheet = @saved.value
pub live places = places_in(@sheet)
pub live can_undo = @history.can_undo()
pub live can_redo = @history.can_redo()
pub live is_unsaved = @saved.has_failed
pub live is_unreadable = @saved.is_unreadable

pub fn keep(changed: Sheet) {
  if changed == @sheet { return }

  @history.record(@sheet)
  @saved.set(changed)
}

pub fn step_back() {
  var current = copy @sheet
  if @history.undo(edit current) { @saved.set(current) }
}

pub fn step_forward() {
  var current = copy @sheet
  if @history.redo(edit current) { @saved.set(current) }
}

pub fn set_level(level: Level) { keep(Sheet { ..@sheet, level }) }
