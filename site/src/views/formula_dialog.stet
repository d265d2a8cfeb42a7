// Adds a column for a share or a change.
import ../desk
import ../dialogs
import ../grid_state
import ../rules/cell { Reading }
import ../rules/column { Formula, Step }
import ../rules/formula
import ../rules/sheet { Sheet }
import ./form_dialog { FormDialog }

const preview_rows = 3

table hint(step: Step) -> Str {
  :share          => "One count as a percentage of a larger count that includes it."
  :change         => "The later figure minus the earlier. Between percentages, that’s in points."
  :percent_change => "The change as a percentage of the earlier figure."
}

// The sheet as it would be with the new column, or why it can't have it.
type Plan = ready(Sheet) | refused(Text)

fn plan_for(title: Str, step: Step, first: Size?, second: Size?) -> Plan {
  (some(one), some(other)) = (first, second) else return :refused("Choose two columns.")
  var changed = copy desk.sheet
  changed.add_column(title, Formula { step, first: one, second: other }) catch e {
    return :refused(e.reason)
  }

  :ready(changed)
}

pub view FormulaDialog() {
  var step = Step.share
  var first: Size? = none
  var second: Size? = none
  var title = ""
  var problem = ""

  live plan = plan_for(@title, @step, @first, @second)

  fn choose(wanted: Step) {
    if (wanted == :share) != (@step == :share) { (@first, @second) = (none, none) }
    @step = wanted
    @problem = ""
  }

  fn add() {
    match @plan {
      :refused(reason) => @problem = reason
      :ready(changed) => {
        desk.keep(changed)
        grid_state.scroll_to_start()
        dialogs.close()
      }
    }
  }

  <FormDialog title="Add a column" accept="Add to sheet" problem={edit @problem} on.submit={add()}>
    <div class="stack tools">
      <div class="segmented" role="group" aria-label="Kind of column">
        for kind in Step.all {
          <button type="button" aria-pressed={kind == @step} on.click={choose(kind)}>
            {kind.label}
          </button>
        }
      </div>
      <small class="muted">{hint(@step)}</small>
    </div>
    <InputChooser label={@step.first_input} step={@step} chosen={edit @first}/>
    <InputChooser label={@step.second_input} step={@step} chosen={edit @second}/>
    <label>
      "Name"
      <input autocomplete="off" placeholder="Optional, such as Poverty rate" value={edit @title}/>
    </label>
    if @plan is :ready(changed) { <Preview sheet={changed}/> }
  </FormDialog>
}

view InputChooser(label: Str, step: Step, edit chosen: Size?) {
  <label>
    {label}
    <select value={edit @chosen}>
      <option value="">"Choose a column"</option>
      for column in desk.sheet.columns {
        if formula.can_read(step, column) {
          <option value="{column.id}">{column.heading()}</option>
        }
      }
    </select>
  </label>
}

view Preview(sheet: Sheet) {
  added = sheet.columns.last() else return

  <div class="preview">
    <b>{added.heading()}</b>
    for place in desk.places[..min(desk.places.size, preview_rows)] {
      reading = Reading(sheet, place, added)
      <p class="row">
        "{place.name} "
        <span class="end number">"{reading.value_text()} {reading.margin_text()}"</span>
      </p>
    }
  </div>
}
