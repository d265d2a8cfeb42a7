// The grid, with its tools above it and its key below.
import ../desk
import ../dialogs
import ../picks
import ../sample { sample_sheet }
import ../story
import ./sheet_grid { SheetGrid }
import ./sheet_menu
import ./toolbar { Toolbar }

pub view Worksheet() {
  <section class="worksheet" aria-label="Sheet">
    <Toolbar/>
    if desk.is_unreadable {
      <p class="alert warning">"The sheet that was saved here couldn’t be read."</p>
    }
    if desk.is_unsaved {
      <p class="alert warning" role="alert">
        "This sheet couldn’t be saved in the browser. Remove some columns, or download it before you leave."
      </p>
    }
    if desk.sheet.is_sample {
      <p class="sample-note">
        <b>"Sample."</b>
        " This town and its figures are made up. Click any two figures, or paste your own table."
      </p>
    }
    if desk.sheet.areas.is_empty() {
      <BlankSheet/>
    } else {
      <SheetGrid/>
      <Legend/>
    }
    // On a narrow screen the story is below the sheet, where a new sentence would go unseen.
    if picks.finding is some(finding) {
      <button
        class="primary verdict-bar"
        on.click={
          story.show_picks()
          Window.scroll_to("story")
        }
      >
        "{finding.ruling.label}: read the sentence ↓"
      </button>
    }
  </section>
}

view BlankSheet() {
  <div class="blank-sheet prompt">
    <h2>"Start with a table"</h2>
    <p>
      "Copy estimates and their margins of error from a spreadsheet, and paste them anywhere on this page. They stay in this browser."
    </p>
    <button on.click={sheet_menu.replace_sheet(sample_sheet())}>"Try the sample"</button>
  </div>
}

view Legend() {
  <ul class="legend" aria-label="Key">
    <li>"± is the 90% margin"</li>
    <li class="rough"><span class="value">"Rough"</span></li>
    <li class="dimmed"><span class="value">"Shaky, no margin or no clear change"</span></li>
    <li class="absent">"No figure"</li>
    <li>"▲ ▼ ≈ Against your pick"</li>
    <li class="end">
      <button class="link" on.click={dialogs.open(:method)}>"How it’s worked out"</button>
    </li>
  </ul>
}
