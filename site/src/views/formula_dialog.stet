// Adds a column for a share, a change or a sum.
import ../desk
import ../dialogs
import ../grid_state
import ../rules/cell { Reading }
import ../rules/column { Column, Formula, Step }
import ../rules/formula
import ../rules/refusal { Refusal }
import ../rules/sheet { Sheet }
import ../rules/sums
import ./form_dialog { FormDialog, out_of_date }
import ./part_chooser { PartChooser }

const preview_rows = 3

type ColumnKind = formula(Step) | sum

fn all_kinds() -> List<ColumnKind> {
  Step.all.map(it => ColumnKind.formula(it)) + [ColumnKind.sum]
}

fn ColumnKind.label(self) -> Str {
  if self is :formula(step) { step.label } else { "Sum" }
}

table hint(kind: ColumnKind) -> Str {
  :formula(:share)          => "One count as a percentage of a larger count that includes it."
  :formula(:change)         => "The later figure minus the earlier. Between percentages, that’s in points."
  :formula(:percent_change) => "The change as a percentage of the earlier figure."
  :sum                      => "Two or more counts, added together. Labels can’t show every overlap, such as “Under 5 years” with “Under 18 years”, so check for those."
}

// A formula's two columns. Earlier and Later suit either kind of change, but not a share.
data Inputs { are_for_a_share: Bool, first: Size? = none, second: Size? = none }

fn Inputs.formula(self, step: Step) -> Formula {
  (some(first), some(second)) = (@first, @second) else fail Refusal("Choose two columns.")
  Formula { step, first, second }
}

fn ids_of(ticked: [Column]) -> List<Size> {
  if ticked.any(it => desk.sheet.column(it.id) != it) { fail Refusal(out_of_date) }
  ticked.map(it => it.id)
}

// The column that the form would add, or why the sheet can't have it.
type Plan = ready(Column) | refused(Text)

fn plan_for(kind: ColumnKind, title: Str, inputs: Inputs, ticked: [Column]) -> Plan {
  Plan.ready(match kind {
    :formula(step) => desk.sheet.plan_column(title, inputs.formula(step))
    :sum => desk.sheet.plan_sum(title, ids_of(ticked))
  }) catch e {
    Plan.refused(e.reason)
  }
}

pub view FormulaDialog() {
  var kind = ColumnKind.formula(:share)
  var title = ""
  var inputs = Inputs { are_for_a_share: true }
  var ticked = List<Column>()
  var is_vouched_for = false
  var problem = ""

  live plan = plan_for(@kind, @title, @inputs, @ticked)
  live doubt = if @kind == :sum {
    sums.doubt_about(desk.sheet.columns, @ticked.map(it => it.id))
  } else {
    none
  }

  fn choose(wanted: ColumnKind) {
    if wanted is :formula(step) and (step == :share) != @inputs.are_for_a_share {
      @inputs = Inputs { are_for_a_share: step == :share }
    }

    @kind = wanted
    @problem = ""
  }

  fn tick(columns: List<Column>) {
    @ticked = columns
    @is_vouched_for = false
    @problem = ""
  }

  fn with_the_column() -> Sheet {
    var changed = copy desk.sheet
    match @kind {
      :formula(step) => changed.add_column(@title, @inputs.formula(step))
      :sum => changed.add_sum(@title, ids_of(@ticked), is_vouched_for: @is_vouched_for)
    }

    changed
  }

  fn add() {
    changed = with_the_column() catch e {
      @problem = e.reason
      return
    }

    desk.keep(changed)
    grid_state.scroll_to_start()
    dialogs.close()
  }

  <FormDialog title="Add a column" accept="Add to sheet" problem={edit @problem} on.submit={add()}>
    <div class="stack tools">
      <div class="segmented" role="group" aria-label="Kind of column">
        for at, option in all_kinds() key at {
          <button type="button" aria-pressed={option == @kind} on.click={choose(option)}>
            {option.label()}
          </button>
        }
      </div>
      <small class="muted">{hint(@kind)}</small>
    </div>
    match @kind {
      :formula(step) => {
        <InputChooser label={step.first_input} step={step} chosen={edit @inputs.first}/>
        <InputChooser label={step.second_input} step={step} chosen={edit @inputs.second}/>
        <NameField placeholder="Optional, such as Poverty rate" title={edit @title}/>
      }
      :sum => {
        <PartChooser ticked={@ticked} on.change={tick(value)}/>
        if @plan is :refused(reason) {
          <p class="alert refusal" class.warning={@ticked.size > 1} role="status">{reason}</p>
        } else if @doubt is some(question) {
          <p class="alert warning" role="status">{question}</p>
          <label>
            <input type="checkbox" checked={edit @is_vouched_for}/>
            "I’ve checked that these count different people"
          </label>
        }
        <NameField placeholder="Required, such as Children" title={edit @title}/>
      }
    }
    if @plan is :ready(planned) and (@doubt is none or @is_vouched_for) {
      <Preview planned={planned}/>
    }
  </FormDialog>
}

view NameField(placeholder: Str, edit title: Text) {
  <label>"Name" <input autocomplete="off" placeholder={placeholder} value={edit @title}/></label>
}

view InputChooser(label: Str, step: Step, edit chosen: Size?) {
  <label>
    {label}
    <select value={edit @chosen}>
      <option value="">"Choose a column"</option>
      for column in desk.sheet.columns {
        if formula.can_read(step, column) {
          <option value="{column.id}">{column.heading()}</option>
        }
      }
    </select>
  </label>
}

view Preview(planned: Column) {
  sheet = Sheet { ..desk.sheet, columns: desk.sheet.columns + [planned] }

  <div class="preview">
    <b>{planned.heading()}</b>
    for place in desk.places[..min(desk.places.size, preview_rows)] {
      reading = Reading(sheet, place, planned)
      <p class="row">
        "{place.name} "
        <span class="end number">"{reading.value_text()} {reading.margin_text()}"</span>
      </p>
    }
  </div>
}
