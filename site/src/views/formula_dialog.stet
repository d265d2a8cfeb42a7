// Adds a column for a share, a change or a sum.
import ../desk
import ../dialogs
import ../grid_state
import ../rules/cell { Reading }
import ../rules/column { Column, Formula, Step }
import ../rules/formula
import ../rules/sheet { Sheet }
import ../rules/sums
import ./form_dialog { FormDialog, out_of_date }
import ./part_chooser { PartChooser }

const preview_rows = 3

table hint(step: Step) -> Str {
  :share          => "One count as a percentage of a larger count that includes it."
  :change         => "The later figure minus the earlier. Between percentages, that’s in points."
  :percent_change => "The change as a percentage of the earlier figure."
}

const sum_hint = "Two or more counts, added together. Labels can’t show every overlap, such as “Under 5 years” with “Under 18 years”, so check for those."

// The sheet as it would be with the new column, or why it can't have it.
type Plan = ready(Sheet) | refused(Text)

fn plan_for(title: Str, step: Step, first: Size?, second: Size?) -> Plan {
  (some(one), some(other)) = (first, second) else return :refused("Choose two columns.")
  var changed = copy desk.sheet
  changed.add_column(title, Formula { step, first: one, second: other }) catch e {
    return :refused(e.reason)
  }

  :ready(changed)
}

fn plan_sum(title: Str, ticked: [Column], is_vouched_for: Bool) -> Plan {
  if ticked.any(it => desk.sheet.column(it.id) != it) { return :refused(out_of_date) }

  var changed = copy desk.sheet
  changed.add_sum(title, ticked.map(it => it.id), is_vouched_for: is_vouched_for) catch e {
    return :refused(e.reason)
  }

  :ready(changed)
}

pub view FormulaDialog() {
  var is_sum = false
  var ticked = List<Column>()
  var is_vouched_for = false
  var step = Step.share
  var first: Size? = none
  var second: Size? = none
  var title = ""
  var problem = ""

  live plan = plan_for(@title, @step, @first, @second)

  fn choose(wanted: Step) {
    if (wanted == :share) != (@step == :share) { (@first, @second) = (none, none) }
    @step = wanted
    @is_sum = false
    @problem = ""
  }

  fn choose_sum() {
    @is_sum = true
    @problem = ""
  }

  fn tick(columns: List<Column>) {
    @ticked = columns
    @is_vouched_for = false
    @problem = ""
  }

  fn add() {
    chosen = if @is_sum { plan_sum(@title, @ticked, @is_vouched_for) } else { @plan }
    match chosen {
      :refused(reason) => @problem = reason
      :ready(changed) => {
        desk.keep(changed)
        grid_state.scroll_to_start()
        dialogs.close()
      }
    }
  }

  <FormDialog title="Add a column" accept="Add to sheet" problem={edit @problem} on.submit={add()}>
    <div class="stack tools">
      <div class="segmented" role="group" aria-label="Kind of column">
        for kind in Step.all {
          <button
            type="button"
            aria-pressed={kind == @step and not @is_sum}
            on.click={choose(kind)}
          >
            {kind.label}
          </button>
        }
        <button type="button" aria-pressed={@is_sum} on.click={choose_sum()}>"Sum"</button>
      </div>
      <small class="muted">
        {if @is_sum { sum_hint } else { hint(@step) }}
      </small>
    </div>
    if @is_sum {
      <PartChooser ticked={@ticked} on.change={tick(value)}/>
      <SumFields ticked={@ticked} title={edit @title} is_vouched_for={edit @is_vouched_for}/>
    } else {
      <InputChooser label={@step.first_input} step={@step} chosen={edit @first}/>
      <InputChooser label={@step.second_input} step={@step} chosen={edit @second}/>
      <label>
        "Name"
        <input autocomplete="off" placeholder="Optional, such as Poverty rate" value={edit @title}/>
      </label>
      if @plan is :ready(changed) { <Preview sheet={changed}/> }
    }
  </FormDialog>
}

view SumFields(ticked: List<Column>, edit title: Text, edit is_vouched_for: Bool) {
  // This shows what else is wrong, or the figures, before she has given a name or vouched.
  live trial =
    plan_sum(if @title.is_blank() { "This sum needs a name" } else { @title }, ticked, true)
  live doubt = sums.doubt_about(desk.sheet.columns, ticked.map(it => it.id))

  if @trial is :refused(reason) {
    <p class="alert refusal" class.warning={ticked.size > 1} role="status">{reason}</p>
  } else if @doubt is some(question) {
    <p class="alert warning" role="status">{question}</p>
    <label>
      <input type="checkbox" checked={edit @is_vouched_for}/>
      "I’ve checked that these count different people"
    </label>
  }
  <label>
    "Name"
    <input autocomplete="off" placeholder="Required, such as Children" value={edit @title}/>
  </label>
  if @trial is :ready(changed) and (@doubt is none or @is_vouched_for) {
    <Preview sheet={changed}/>
  }
}

view InputChooser(label: Str, step: Step, edit chosen: Size?) {
  <label>
    {label}
    <select value={edit @chosen}>
      <option value="">"Choose a column"</option>
      for column in desk.sheet.columns {
        if formula.can_read(step, column) {
          <option value="{column.id}">{column.heading()}</option>
        }
      }
    </select>
  </label>
}

view Preview(sheet: Sheet) {
  added = sheet.columns.last() else return

  <div class="preview">
    <b>{added.heading()}</b>
    for place in desk.places[..min(desk.places.size, preview_rows)] {
      reading = Reading(sheet, place, added)
      <p class="row">
        "{place.name} "
        <span class="end number">"{reading.value_text()} {reading.margin_text()}"</span>
      </p>
    }
  </div>
}
