import widgets/dialog
import widgets/toasts
import widgets/tooltips
import ./desk
import ./dialogs
import ./rules/significance { Level }
import ./views/combine_dialog { CombineDialog }
import ./views/edit_dialogs { CorrectDialog, RelabelDialog }
import ./views/formula_dialog { FormulaDialog }
import ./views/method { MethodDialog }
import ./views/paste_dialog { PasteDialog }
import ./views/story_panel { StoryPanel }
import ./views/worksheet { Worksheet }

view Page() {
  <div class="desk" on.paste={take_paste(event)}>
    <header class="masthead">
      <hgroup>
        <h1>"Survey Margin Story Sheet"</h1>
        <p>"Which census comparisons are solid enough to print?"</p>
      </hgroup>
      <LevelChooser/>
    </header>
    <main>
      <Worksheet/>
      <StoryPanel/>
    </main>
    <OpenDialog/>
    <dialog.ConfirmDialog/>
    <toasts.ToastList/>
    <tooltips.Tooltips/>
  </div>
}

// A table can be pasted anywhere on the page.
fn take_paste(event: TextEvent) {
  if event.in_text_field or dialogs.current is not none { return }

  event.prevent_default()
  dialogs.open(:paste(event.text))
}

view OpenDialog() {
  open = dialogs.current else return

  match open {
    :paste(text) => <PasteDialog initial={text}/>
    :method => <MethodDialog/>
    :formula => <FormulaDialog/>
    :relabel(column) => <RelabelDialog key={column.id} column={column}/>
    :correct(area, column, figure) => <CorrectDialog area={area} column={column} figure={figure}/>
    :combine(areas) => <CombineDialog picked={areas}/>
    :change_neighborhood(it) => <CombineDialog
      picked={it.members.areas}
      replacing={it.id}
      old_name={it.name}
    />
  }
}

view LevelChooser() {
  <div class="row">
    <span id="level-label" class="muted">"Test differences at"</span>
    <div class="segmented" role="group" aria-labelledby="level-label">
      for level in Level.all {
        <button aria-pressed={desk.sheet.level == level} on.click={desk.set_level(level)}>
          "{level.percent}%"
        </button>
      }
    </div>
  </div>
}
