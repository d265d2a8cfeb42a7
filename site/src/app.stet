import widgets/dialog
import widgets/shortcuts
import widgets/toasts
import widgets/tooltips
import ./desk
import ./dialogs
import ./picks
import ./rules/significance { Level }
import ./views/combine_dialog { CombineDialog }
import ./views/edit_dialogs { CorrectDialog, RelabelDialog }
import ./views/formula_dialog { FormulaDialog }
import ./views/method { MethodDialog }
import ./views/paste_dialog { PasteDialog }
import ./views/story_panel { StoryPanel }
import ./views/worksheet { Worksheet }

type Shortcut = undo | redo | clear_picks

const commands = [
  shortcuts.Command { id: Shortcut.undo, label: "Undo", keys: "mod+z" },
  shortcuts.Command { id: Shortcut.redo, label: "Redo", keys: "mod+shift+z" },
  shortcuts.Command { id: Shortcut.clear_picks, label: "Clear the picks", keys: "escape" },
]

var listener = shortcuts.Listener()

view Page() {
  <div class="desk" on.paste={take_paste(event)} on.keydown={take_key(event)}>
    <header class="masthead">
      <hgroup>
        <h1>"Survey Margin Story Sheet"</h1>
        <p>"Which census comparisons are solid enough to print?"</p>
      </hgroup>
      <LevelChooser/>
    </header>
    <main>
      <Worksheet/>
      <StoryPanel/>
    </main>
    <OpenDialog/>
    <dialog.ConfirmDialog/>
    <toasts.ToastList/>
    <tooltips.Tooltips/>
  </div>
}

// A table can be pasted anywhere on the page.
fn take_paste(event: TextEvent) {
  if event.in_text_field or dialogs.current is not none { return }

  event.prevent_default()
  dialogs.open(:paste(event.text))
}

fn take_key(event: KeyEvent) {
  shortcut = @listener.press(event, commands) else return
  match shortcut {
    :undo => desk.step_back()
    :redo => desk.step_forward()
    :clear_picks => picks.clear()
  }
}

view OpenDialog() {
  open = dialogs.current else return

  match open {
    :paste(text) => <PasteDialog initial={text}/>
    :method => <MethodDialog/>
    :formula => <FormulaDialog/>
    :relabel(column) => <RelabelDialog key={column.id} column={column}/>
    :correct(area, column, figure) => <CorrectDialog area={area} column={column} figure={figure}/>
    :combine(areas) => <CombineDialog picked={areas}/>
    :change_neighborhood(it) => <CombineDialog
      picked={it.members.areas}
      replacing={it.id}
      old_name={it.name}
    />
  }
}

view LevelChooser() {
  <div class="row">
    <span id="level-label" class="muted">"Test differences at"</span>
    <div class="segmented" role="group" aria-labelledby="level-label">
      for level in Level.all {
        <button aria-pressed={desk.sheet.level == level} on.click={desk.set_level(level)}>
          "{level.percent}%"
        </button>
      }
    </div>
  </div>
}
