// What can be said about the picked cells.
import icons { Icon }
import widgets/toasts
import ../notebook
import ../picks
import ../rules/comparison { Sentence }
import ../rules/finding { Finding, Ruling }
import ./cell_card { CellCard }
import ./plots { Evidence }

pub view ComparePanel() {
  if picks.finding is some(finding) {
    <FindingText finding={finding}/>
    <FindingButtons finding={finding}/>
    <Evidence comparison={finding.comparison}/>
  } else if picks.cells.is_empty() {
    <div class="prompt">
      <h2>"Pick two figures"</h2>
      <p>
        "Click two places in one column, or one place in two periods. You’ll get a sentence that says no more than the margins allow."
      </p>
    </div>
  } else {
    <div class="prompt">
      <h2>"Now pick a second figure"</h2>
      <p>
        "In this column, ▲ is clearly above your pick, ▼ is clearly below it, and ≈ is too close to call."
      </p>
    </div>
    <div><button class="small" on.click={picks.clear()}><Icon name={icons.x}/>"Clear"</button></div>
  }
  for at, cell in picks.cells key at { <CellCard cell={cell} is_first={at == 0}/> }
}

view FindingButtons(finding: Finding) {
  comparison = finding.comparison

  <div class="row tools">
    <button
      class="small"
      disabled={finding.ruling == :untestable}
      on.click={copy_text(finding.text())}
    >
      <Icon name={icons.clipboard}/>"Copy"
    </button>
    <button class="small" on.click={notebook.toggle(comparison)}>
      if notebook.has(comparison) {
        <Icon name={icons.bookmark_check}/>"Kept"
      } else {
        <Icon name={icons.bookmark}/>"Keep"
      }
    </button>
    <button
      class="small ghost"
      on.click={picks.pick_pair(comparison.second.id(), comparison.first.id())}
    >
      <Icon name={icons.arrow_left_right}/>"Swap"
    </button>
    <button class="small ghost" on.click={picks.clear()}><Icon name={icons.x}/>"Clear"</button>
  </div>
}

pub view FindingText(finding: Finding) {
  <StampedSentence
    ruling={finding.ruling}
    sentence={finding.comparison.sentence()}
    cautions={finding.cautions}
  />
}

pub view StampedSentence(ruling: Ruling, sentence: Sentence, cautions: [Text]) {
  <div class="finding {ruling.name}" role="status">
    <p class="stamp">{ruling.label}</p>
    <p class="sentence">"{sentence.before} " <mark>{sentence.link}</mark> " {sentence.after}"</p>
    if not cautions.is_empty() {
      <ul class="cautions">
        for caution in cautions { <li>{caution}</li> }
      </ul>
    }
  </div>
}

pub action copy_text(text: Text) {
  restart if running

  if await Clipboard.write(text) {
    toasts.show("Copied.", kind: :success)
  } else {
    toasts.show("This browser wouldn’t copy it. Select the text instead.", kind: :error)
  }
}
