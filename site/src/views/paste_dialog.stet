// Takes a pasted table, and shows how it was read before anything reaches the sheet.
import uploads
import ../desk
import ../dialogs
import ../grid_state
import ../paste/layout { read_layout }
import ../paste/naming { Candidate, candidates_in, unanswered }
import ../paste/pasted { Measure, Pasted }
import ../picks
import ../rules/amounts
import ../rules/column { Unit, pasted_units }
import ../rules/sheet { Sheet }
import ./form_dialog { FormDialog }

// A census download can have hundreds of columns, of which a story needs a few.
const ticked_at_first = 12

const example = "Area, Renters 2023, MOE, Households 2023, MOE\nEastside, 412, 88, 1530, 121\nWestside, 960, 143, 1702, 150"

type Outcome = blank | undecided | refused(Text) | read(Pasted)

// The candidates are there whatever the outcome, so that a choice that's refused can be changed.
data Attempt { candidates: List<Candidate> = [], chosen: Size? = none, outcome: Outcome }

// Which column names the places. It holds only for candidates with these headings.
data Answer { headings: List<Text>, column: Size }

// What the reporter may change about a pasted column.
data Choice { is_ticked: Bool, title: Text, period: Text, unit: Unit? }

fn attempt(text: Str, answer: Answer?) -> Attempt {
  if text.is_blank() { return Attempt { outcome: :blank } }

  table = read_layout(text) catch e { return Attempt { outcome: :refused(e.reason) } }
  candidates = candidates_in(table)
  chosen = if answer?.headings == candidates.map(it => it.heading) { answer?.column } else { none }
  if not candidates.is_empty() and chosen is none {
    return Attempt { candidates, outcome: :undecided }
  }

  outcome = Outcome.read(Pasted(table, chosen)) catch e { Outcome.refused(e.reason) }
  Attempt { candidates, chosen, outcome }
}

fn first_choices(reading: Attempt) -> List<Choice> {
  :read(table) = reading.outcome else return []
  List.filled_by(table.measures.size, at => {
    measure = table.measures[at]
    Choice {
      is_ticked: at < ticked_at_first,
      title: measure.title,
      period: measure.period,
      unit: measure.unit,
    }
  })
}

fn Choice.applied_to(self, measure: Measure, usual_period: Str, usual_unit: Unit?) -> Measure {
  period = if @period.is_blank() { usual_period } else { @period }
  Measure { ..measure, title: @title, period, unit: @unit else usual_unit }
}

pub view PasteDialog(initial: Text) {
  var text = initial
  var answer: Answer? = none
  var guesses = first_choices(attempt(initial, none))
  var choices = @guesses
  var usual_period = ""
  var usual_unit: Unit? = none
  var starts_over = false
  var problem = ""

  live reading = attempt(@text, @answer)

  // Real figures are never mixed with the sample's made-up ones.
  live is_new_sheet = @starts_over or desk.sheet.is_sample
  live target = if @is_new_sheet { Sheet { level: desk.sheet.level } } else { desk.sheet }

  // Mending a typo in the table keeps what has been chosen for its columns.
  fn refresh_guesses() {
    fresh = first_choices(@reading)
    if not fresh.is_empty() and fresh != @guesses {
      @guesses = fresh
      @choices = fresh
      @usual_unit = none
    }
  }

  fn set_text(typed: Text) {
    @text = typed
    refresh_guesses()
  }

  fn name_by(column: Size) {
    @answer = Answer { headings: @reading.candidates.map(it => it.heading), column }
    refresh_guesses()
  }

  fn tick_each(is_ticked: Bool) {
    for edit choice in @choices { choice.is_ticked = is_ticked }
    @problem = ""
  }

  action open_file(file: File) {
    restart if running

    if await Files.read_text(file) is some(contents) {
      set_text(contents)
      @problem = ""
    } else {
      @problem = "That file isn’t UTF-8 text. Open it in a spreadsheet, and copy its cells."
    }
  }

  fn add() {
    :read(table) = @reading.outcome else {
      @problem = if @reading.outcome is :undecided {
        unanswered
      } else {
        "There’s no table to add yet."
      }

      return
    }

    var measures = List<Measure>()
    for at, choice in @choices {
      if choice.is_ticked {
        measures.push(choice.applied_to(table.measures[at], @usual_period, @usual_unit))
      }
    }

    changed = Pasted { ..table, measures }.added_to(@target) catch e {
      @problem = e.reason
      return
    }

    if @is_new_sheet { picks.clear() }
    desk.keep(changed)
    grid_state.show_all()
    dialogs.close()
  }

  <FormDialog
    title="Paste estimates"
    accept="Add to sheet"
    is_wide={true}
    problem={edit @problem}
    on.submit={add()}
  >
    <uploads.DropZone class="paste-zone" on.files={for file in value { open_file(file) }}>
      <label>
        "Table"
        <textarea
          autofocus
          wrap="off"
          spellcheck="false"
          placeholder={example}
          value={@text}
          on.input={set_text(value)}
        ></textarea>
      </label>
      <div class="row">
        <uploads.FileButton
          class="small"
          accept=".csv,.tsv,.txt"
          multiple={false}
          on.files={for file in value { open_file(file) }}
        >
          "Open a CSV file"
        </uploads.FileButton>
        <small class="muted">
          "Spreadsheet cells and data.census.gov downloads both work. Margins are read as 90% ones, as the Bureau publishes them."
        </small>
      </div>
    </uploads.DropZone>
    if not @reading.candidates.is_empty() {
      <NamingQuestion
        candidates={@reading.candidates}
        chosen={@reading.chosen}
        on.choose={name_by(value)}
      />
    }
    if @reading.outcome is :refused(reason) { <p class="alert warning">{reason}</p> }
    if @reading.outcome is :read(table) {
      <Summary table={table}/>
      for warning in table.warnings { <p class="alert warning">{warning}</p> }
      if @guesses.any(it => it.unit is none) {
        <label>
          "Unit, for columns that have none"
          <select value={edit @usual_unit}>
            <option value="">"Choose a unit"</option>
            <UnitOptions/>
          </select>
        </label>
      }
      <div class="row tools">
        <button type="button" class="small" on.click={tick_each(true)}>"Tick all"</button>
        <button type="button" class="small" on.click={tick_each(false)}>"Tick none"</button>
      </div>
      <ul class="measures">
        for at, choice in @choices key at {
          measure =
            choice.applied_to(table.measures.get(at) else continue, @usual_period, @usual_unit)
          replaced = if choice.is_ticked { table.count_replaced(measure, @target) } else { 0 }
          <MeasureRow
            number={at + 1}
            measure={measure}
            choice={edit @choices[at]}
            usual_period={@usual_period}
            replaced={replaced}
          />
        }
      </ul>
      if @choices.any(it => it.period.is_blank()) {
        <label>
          "Period, for columns that have none"
          <input placeholder="Such as 2019–2023" value={edit @usual_period}/>
        </label>
      }
      if desk.sheet.is_sample {
        <p class="muted">"This takes the place of the sample."</p>
      } else if not desk.sheet.areas.is_empty() {
        <label>
          <input type="checkbox" checked={edit @starts_over}/>"Start a new sheet with this table"
        </label>
      }
    }
  </FormDialog>
}

view NamingQuestion(candidates: List<Candidate>, chosen: Size?, on.choose: Size) {
  <fieldset class="naming">
    <legend>"Which column names the places that these figures are for?"</legend>
    for at, candidate in candidates key at {
      <label>
        <input type="radio" name="naming" checked={chosen == at} on.change={on.choose(at)}/>
        if candidate.heading.is_empty() { "Column {at + 1}" } else { {candidate.heading} }
        if candidate.example is some(name) { ", such as “{name}”" } else { ", which is blank" }
      </label>
    }
  </fieldset>
}

view Summary(table: Pasted) {
  held = Set.of(desk.sheet.areas.map(area => area.key))
  matched = table.areas.count(area => held.has(area.key))

  <p class="summary">
    <b>
      "Found {table.areas.size.with_noun("place")} and {table.measures.size.with_noun("column")}."
    </b>
    if not desk.sheet.is_sample and not held.is_empty() {
      " The sheet already has {matched} of these places."
    }
    if table.measures.size > ticked_at_first { " Tick the columns that you need." }
    if not table.unused.is_empty() { " Not used: {amounts.listed(table.unused)}." }
  </p>
}

view MeasureRow(
  number: Int,
  measure: Measure,
  edit choice: Choice,
  usual_period: Str,
  replaced: Int,
) {
  figures = measure.figures()
  without_value = figures.count(it => not it.has_value())
  without_margin = figures.count(it => it is :no_margin(_))
  misfits = measure.entries.count(it => measure.unit is some(unit) and it.loses_margin_in(unit))

  <li>
    <input type="checkbox" aria-label="Use column {number}" checked={edit @choice.is_ticked}/>
    <input aria-label="Name of column {number}" value={edit @choice.title}/>
    <input
      aria-label="Period of column {number}"
      placeholder={if usual_period.is_blank() { "Period" } else { usual_period }}
      value={edit @choice.period}
    />
    <select
      aria-label="Unit of column {number}"
      value={measure.unit}
      on.change={@choice.unit = value}
    >
      if measure.unit is none { <option value="">"Choose a unit"</option> }
      <UnitOptions/>
    </select>
    <small class="muted">
      if measure.margins_from is some(source) { "Margins from “{source}”. " }
      if measure.unit is none and measure.doubt is some(doubt) { <b>"{doubt.reason} "</b> }
      if without_value > 0 { <b>"{without_value} with no estimate. "</b> }
      if without_margin > 0 { <b>"{without_margin} with no margin. "</b> }
      if misfits > 0 {
        <b>"Leaves out {misfits.with_noun("margin")} in a different unit from the estimates. "</b>
      }
      if replaced > 0 {
        <b>
          "Replaces {replaced.with_noun("figure")} in the sheet. To keep both, change its name or period."
        </b>
      }
    </small>
  </li>
}

view UnitOptions() {
  for unit in pasted_units { <option value={unit.name}>{unit.label}</option> }
}
