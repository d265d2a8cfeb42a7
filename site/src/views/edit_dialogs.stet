// The small forms that put a column or a figure right.
import ../desk
import ../dialogs
import ../paste/entry
import ../rules/area { Area }
import ../rules/column { Column, pasted_units }
import ../rules/edits
import ../rules/figure { Figure }
import ./form_dialog { FormDialog }

pub view RelabelDialog(column: Column) {
  var title = column.title
  var period = column.period
  var unit = column.unit
  var problem = ""

  fn save() {
    changed = edits.relabeled(desk.sheet, column.id, @title, @period, @unit) catch e {
      @problem = e.reason
      return
    }

    desk.keep(changed)
    dialogs.close()
  }

  <FormDialog
    title="Change a column"
    accept="Save column"
    problem={edit @problem}
    on.submit={save()}
  >
    <label>"Name" <input autofocus autocomplete="off" value={edit @title}/></label>
    if edits.is_fixed(desk.sheet, column) {
      <small class="muted">
        "Its period and its unit are fixed, since it’s part of a formula."
      </small>
    } else {
      <label>"Period" <input autocomplete="off" value={edit @period}/></label>
      <label>
        "Unit"
        <select value={edit @unit}>
          for choice in pasted_units { <option value={choice.name}>{choice.label}</option> }
        </select>
      </label>
    }
  </FormDialog>
}

pub view CorrectDialog(area: Area, column: Column, figure: Figure) {
  var estimate = as_typed(figure.value())
  var margin = as_typed(figure.margin())
  var problem = ""

  fn save() {
    changed = edits.corrected(
      desk.sheet,
      column.id,
      area.key,
      entry.read_typed(@estimate, @margin),
    ) catch e {
      @problem = e.reason
      return
    }

    desk.keep(changed)
    dialogs.close()
  }

  <FormDialog
    title="Correct a figure"
    accept="Save figure"
    problem={edit @problem}
    on.submit={save()}
  >
    <p>"{area.name}: {column.heading()}"</p>
    <label>
      "Estimate"
      <input autofocus autocomplete="off" placeholder="Blank if withheld" value={edit @estimate}/>
    </label>
    <label>
      "Margin of error"
      <input autocomplete="off" placeholder="Blank if unknown" value={edit @margin}/>
    </label>
  </FormDialog>
}

fn as_typed(number: F64?) -> Text {
  digits = (number else return "").without_exponent()
  digits.strip_suffix(".0") else digits
}
