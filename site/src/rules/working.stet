// The arithmetic behind a cell, written out so that an editor can check it with a calculator.
import ./amounts { plain }
import ./cell { Cell }
import ./column { Step, pasted_for }
import ./figure { Estimate, Figure, needs_ratio_formula }
import ./sheet { Sheet }

pub data Working { estimate: Text, margin: Text }

const most_terms = 12
const usual_places = 2

// It's none for a figure that was simply pasted. Of those with no margin, only a sum has any.
pub fn working_for(sheet: Sheet, cell: Cell) -> Working? {
  areas = cell.place.members.areas
  match cell.column.source {
    :summed(parts) => for_sum(parts.map(part => cell.place.figure(sheet, part)))
    _ if not cell.reading.figure.has_margin() => none
    :pasted(_) if areas.size == 1 => none
    :pasted(figures) => for_total(areas.filter_map(area => known(pasted_for(figures, area))))
    :worked_out(formula) => {
      first = try known(cell.place.figure(sheet, formula.first))
      second = try known(cell.place.figure(sheet, formula.second))
      for_step(formula.step, first, second)
    }
  }
}

fn known(figure: Figure) -> Estimate? {
  if figure is :known(estimate) { estimate } else { none }
}

fn for_total(parts: [Estimate]) -> Working {
  shown = parts[..min(parts.size, most_terms)]
  rest = if parts.size > most_terms { " + …" } else { "" }
  Working {
    estimate: shown.map(value_of).join(" + ") + rest,
    margin: "√({shown.map(it => "{margin_of(it)}²").join(" + ")}{rest})",
  }
}

// No part is left off, however many there are.
fn for_sum(parts: [Figure]) -> Working? {
  var values = List<Text>()
  for part in parts {
    values.push(plain(try part.value(), part.margin(), usual_places))
  }

  squares = parts.filter_map(known).map(it => "{margin_of(it)}²")
  Working {
    estimate: values.join(" + "),
    margin: if squares.size == parts.size { "√({squares.join(" + ")})" } else { "no margin" },
  }
}

fn for_step(step: Step, first: Estimate, second: Estimate) -> Working {
  (a, b) = (value_of(first), value_of(second))
  match step {
    :share => Working {
      estimate: "{a} ÷ {b} × 100",
      margin: quotient_margin(
        first,
        second,
        if needs_ratio_formula(first, second) { "+" } else { "−" },
      ),
    }
    :change => Working {
      estimate: "{b} − {a}",
      margin: "√({margin_of(second)}² + {margin_of(first)}²)",
    }
    :percent_change => Working {
      estimate: "({b} − {a}) ÷ {a} × 100",
      margin: quotient_margin(second, first, "+"),
    }
  }
}

fn quotient_margin(top: Estimate, base: Estimate, sign: Str) -> Text {
  ratio = (top.value / base.value).to_fixed(4)
  "√({margin_of(top)}² {sign} ({ratio} × {margin_of(base)})²) ÷ {value_of(base)} × 100"
}

fn value_of(estimate: Estimate) -> Text { plain(estimate.value, estimate.margin, usual_places) }
fn margin_of(estimate: Estimate) -> Text { plain(estimate.margin, estimate.margin, usual_places) }
