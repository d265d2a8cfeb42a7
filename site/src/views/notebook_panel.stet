import icons { Icon }
import ../desk
import ../notebook
import ../picks
import ../rules/finding { Finding }
import ../story
import ./compare { FindingText }

pub view NotebookPanel() {
  if notebook.findings.is_empty() {
    <div class="prompt">
      <h2>"Nothing kept yet"</h2>
      <p>
        "Keep the comparisons that your story rests on. They’re tested again whenever you change a figure, a neighborhood or the level."
      </p>
    </div>
  } else {
    for at, finding in notebook.findings key at { <Entry finding={finding} number={at + 1}/> }
    <p class="reader-note"><b>"A note for readers. "</b> {reader_note()}</p>
    <button
      on.click={compare.copy_text(
        (notebook.findings.map(it => it.text()) + [reader_note()]).join("\n\n")
      )}
    >
      <Icon name={icons.clipboard}/>"Copy all"
    </button>
  }
}

view Entry(finding: Finding, number: Int) {
  comparison = finding.comparison

  <article class="kept">
    <FindingText finding={finding}/>
    <div class="row tools">
      <button
        class="small"
        aria-label="Show sentence {number}"
        on.click={
          picks.pick_pair(comparison.first.id(), comparison.second.id())
          story.show_picks()
        }
      >
        "Show"
      </button>
      <button
        class="small ghost"
        aria-label="Drop sentence {number}"
        on.click={notebook.toggle(comparison)}
      >
        "Drop"
      </button>
    </div>
  </article>
}

fn reader_note() -> Text {
  sums = if desk.sheet.columns.any(it => it.source is :summed(_)) { "sums, " } else { "" }
  "These figures are survey estimates, shown with their 90% margins of error. Margins for combined "
    + "areas, {sums}shares and changes are approximate. Differences were tested at the "
    + "{desk.sheet.level.percent}% confidence level."
}
