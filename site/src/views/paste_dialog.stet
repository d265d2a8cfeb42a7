// Takes a pasted table, and shows how it was read before anything reaches the sheet.
import uploads
import ../desk
import ../dialogs
import ../grid_state
import ../paste/choices { Choice, Choices, ticked_at_first }
import ../paste/draft { Draft }
import ../paste/naming { Question }
import ../paste/pasted { Measure, Pasted }
import ../picks
import ../rules/amounts
import ../rules/column { pasted_units }
import ../rules/sheet { Sheet }
import ./form_dialog { FormDialog }

const example = "Area, Renters 2023, MOE, Households 2023, MOE\nEastside, 412, 88, 1530, 121\nWestside, 960, 143, 1702, 150"

pub view PasteDialog(initial: Text) {
  var text = initial
  var answered = Question {}
  var choices = Choices(Draft(initial))
  var starts_over = false
  var problem = ""

  live draft = Draft(@text, answered: @answered)

  // Real figures are never mixed with the sample's made-up ones.
  live is_new_sheet = @starts_over or desk.sheet.is_sample
  live target = if @is_new_sheet { Sheet { level: desk.sheet.level } } else { desk.sheet }

  fn set_text(typed: Text) {
    @text = typed
    @choices.follow(@draft)
  }

  fn name_by(chosen: Size) {
    @answered = Question { ..@draft.question, chosen }
    @choices.follow(@draft)
  }

  fn tick_each(is_ticked: Bool) {
    @choices.tick_each(is_ticked)
    @problem = ""
  }

  action open_file(file: File) {
    restart if running

    if await Files.read_text(file) is some(contents) {
      set_text(contents)
      @problem = ""
    } else {
      @problem = "That file isn’t UTF-8 text. Open it in a spreadsheet, and copy its cells."
    }
  }

  fn add() {
    changed = @choices.applied_to(@draft.pasted()).added_to(@target) catch e {
      @problem = e.reason
      return
    }

    if @is_new_sheet { picks.clear() }
    desk.keep(changed)
    grid_state.show_all()
    dialogs.close()
  }

  <FormDialog
    title="Paste estimates"
    accept="Add to sheet"
    is_wide={true}
    problem={edit @problem}
    on.submit={add()}
  >
    <uploads.DropZone class="paste-zone" on.files={for file in value { open_file(file) }}>
      <label>
        "Table"
        <textarea
          autofocus
          wrap="off"
          spellcheck="false"
          placeholder={example}
          value={@text}
          on.input={set_text(value)}
        ></textarea>
      </label>
      <div class="row">
        <uploads.FileButton
          class="small"
          accept=".csv,.tsv,.txt"
          multiple={false}
          on.files={for file in value { open_file(file) }}
        >
          "Open a CSV file"
        </uploads.FileButton>
        <small class="muted">
          "Spreadsheet cells and data.census.gov downloads both work. Margins are read as 90% ones, as the Bureau publishes them."
        </small>
      </div>
    </uploads.DropZone>
    if not @draft.question.candidates.is_empty() {
      <NamingQuestion question={@draft.question} on.choose={name_by(value)}/>
    }
    if @draft.stage is :refused(reason) { <p class="alert warning">{reason}</p> }
    if @draft.stage is :ready(pasted) {
      <Summary pasted={pasted}/>
      for warning in pasted.warnings { <p class="alert warning">{warning}</p> }
      if @choices.asks_for_a_unit() {
        <label>
          "Unit, for columns that have none"
          <select value={edit @choices.usual_unit}>
            <option value="">"Choose a unit"</option>
            <UnitOptions/>
          </select>
        </label>
      }
      <div class="row tools">
        <button type="button" class="small" on.click={tick_each(true)}>"Tick all"</button>
        <button type="button" class="small" on.click={tick_each(false)}>"Tick none"</button>
      </div>
      <ul class="measures">
        for at, choice in @choices.columns key at {
          measure = @choices.measure_for(choice, pasted.measures.get(at) else continue)
          replaced = if choice.is_ticked { pasted.count_replaced(measure, @target) } else { 0 }
          <MeasureRow
            number={at + 1}
            measure={measure}
            choice={edit @choices.columns[at]}
            usual_period={@choices.usual_period}
            replaced={replaced}
          />
        }
      </ul>
      if @choices.columns.any(it => it.period.is_blank()) {
        <label>
          "Period, for columns that have none"
          <input placeholder="Such as 2019–2023" value={edit @choices.usual_period}/>
        </label>
      }
      if desk.sheet.is_sample {
        <p class="muted">"This takes the place of the sample."</p>
      } else if not desk.sheet.areas.is_empty() {
        <label>
          <input type="checkbox" checked={edit @starts_over}/>"Start a new sheet with this table"
        </label>
      }
    }
  </FormDialog>
}

view NamingQuestion(question: Question, on.choose: Size) {
  <fieldset class="naming">
    <legend>"Which column names the places that these figures are for?"</legend>
    for at, candidate in question.candidates key at {
      <label>
        <input
          type="radio"
          name="naming"
          checked={question.chosen == at}
          on.change={on.choose(at)}
        />
        if candidate.heading.is_empty() { "Column {at + 1}" } else { {candidate.heading} }
        if candidate.example is some(name) { ", such as “{name}”" } else { ", which is blank" }
      </label>
    }
  </fieldset>
}

view Summary(pasted: Pasted) {
  held = Set.of(desk.sheet.areas.map(area => area.key))
  matched = pasted.areas.count(area => held.has(area.key))

  <p class="summary">
    <b>
      "Found {pasted.areas.size.with_noun("place")} and {pasted.measures.size.with_noun("column")}."
    </b>
    if not desk.sheet.is_sample and not held.is_empty() {
      " The sheet already has {matched} of these places."
    }
    if pasted.measures.size > ticked_at_first { " Tick the columns that you need." }
    if not pasted.unused.is_empty() { " Not used: {amounts.listed(pasted.unused)}." }
  </p>
}

view MeasureRow(
  number: Int,
  measure: Measure,
  edit choice: Choice,
  usual_period: Str,
  replaced: Int,
) {
  figures = measure.figures()
  without_value = figures.count(it => not it.has_value())
  without_margin = figures.count(it => it is :no_margin(_))
  misfits = measure.entries.count(it => measure.unit is some(unit) and it.loses_margin_in(unit))

  <li>
    <input type="checkbox" aria-label="Use column {number}" checked={edit @choice.is_ticked}/>
    <input aria-label="Name of column {number}" value={edit @choice.title}/>
    <input
      aria-label="Period of column {number}"
      placeholder={if usual_period.is_blank() { "Period" } else { usual_period }}
      value={edit @choice.period}
    />
    <select
      aria-label="Unit of column {number}"
      value={measure.unit}
      on.change={@choice.unit = value}
    >
      if measure.unit is none { <option value="">"Choose a unit"</option> }
      <UnitOptions/>
    </select>
    <small class="muted">
      if measure.margins_from is some(source) { "Margins from “{source}”. " }
      if measure.unit is none and measure.doubt is some(doubt) { <b>"{doubt.reason} "</b> }
      if without_value > 0 { <b>"{without_value} with no estimate. "</b> }
      if without_margin > 0 { <b>"{without_margin} with no margin. "</b> }
      if misfits > 0 {
        <b>"Leaves out {misfits.with_noun("margin")} in a different unit from the estimates. "</b>
      }
      if replaced > 0 {
        <b>
          "Replaces {replaced.with_noun("figure")} in the sheet. To keep both, change its name or period."
        </b>
      }
    </small>
  </li>
}

view UnitOptions() {
  for unit in pasted_units { <option value={unit.name}>{unit.label}</option> }
}
