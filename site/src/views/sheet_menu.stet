// What can be done with the sheet as a whole.
import browser
import icons { Icon }
import widgets/dialog
import widgets/menus
import ../desk
import ../grid_state
import ../picks
import ../rules/sheet { Sheet }
import ../rules/spreadsheet { as_csv }
import ../sample { sample_sheet }
import ../story

pub view SheetMenu() {
  <menus.Menu class="ghost icon" aria-label="More">
    view label() { <Icon name={icons.ellipsis}/> }
    <menus.MenuItem disabled={desk.sheet.columns.is_empty()} on.click={download()}>
      "Download as CSV"
    </menus.MenuItem>
    <menus.MenuItem on.click={replace_sheet(Sheet { level: desk.sheet.level })}>
      "Start an empty sheet"
    </menus.MenuItem>
    <menus.MenuItem on.click={replace_sheet(sample_sheet())}>"Load the sample"</menus.MenuItem>
  </menus.Menu>
}

fn download() {
  ranked = desk.sheet.column(story.ranked_column else return) else return
  Files.download(File([as_csv(desk.sheet, desk.places, ranked)], "story-sheet.csv"))
}

// Undo doesn't outlast a reload, so this asks before it puts a reporter's own sheet away.
pub action replace_sheet(next: Sheet) {
  skip if running

  if not desk.sheet.is_sample and not desk.sheet.areas.is_empty() {
    detail = "Its figures, neighborhoods and notebook will go."
    is_sure =
      await dialog.confirm("Replace this sheet?", detail, accept: "Replace", is_destructive: true)
    if not is_sure { return }
  }

  desk.keep(next)
  picks.clear()
  grid_state.show_all()
}
