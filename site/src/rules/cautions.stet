// What the significance test can't see, and a reporter should know before she prints. There are
// three kinds of sentence, and each takes its cautions from the same checks below.
import ./amounts
import ./area { may_cross }
import ./cell { Cell }
import ./column { Column }
import ./comparison { Comparison, are_alike }
import ./figure { Figure }
import ./period
import ./place { Place }
import ./sheet { Sheet, is_same_name }
import ./significance { Verdict, judge }
import ./sums

// For Compare's sentence. Each figure gets only its first caution, so a shaky fall has none on
// signs here, though it has both in `for_clear_lead`.
pub fn for_comparison(sheet: Sheet, comparison: Comparison) -> List<Text> {
  (first, second) = (comparison.first, comparison.second)
  if not are_alike(first, second) {
    return ["These are different kinds of figure, so the gap between them means nothing."]
  }

  var cautions = [about_figure(first).first(), about_figure(second).first()].filter_map(it => it)
  cautions += about_independence(sheet, first, [second.place], second.column, comparison.verdict)
  cautions += about_columns(sheet, first.column.id, second.column.id)
  cautions += about_ends(sheet, first) + about_ends(sheet, second)

  // "2010 to 2015" looks clear of "2018 to 2023", but a survey named 2018 can reach back to 2014.
  for one in periods_of_ends(sheet, first) {
    cautions += periods_of_ends(sheet, second).filter_map(other => about_periods(one, other))
  }

  distinct(cautions)
}

// For a chart's sentence that gives the leader this verdict against all the other places. Its
// figure gets every caution that applies. Theirs aren't in the sentence, and so get none.
pub fn for_clear_lead(sheet: Sheet, leader: Cell, others: [Place], verdict: Verdict) -> List<Text> {
  about_figure(leader)
    + about_independence(sheet, leader, others, leader.column, verdict)
    + about_ends(sheet, leader)
}

// For a chart's sentence that can't put the leader ahead of its rival. It says itself what's
// missing, and calls nothing highest, so there's no caution on gaps or on signs.
pub fn for_unclear_lead(sheet: Sheet, leader: Cell, rival: Cell) -> List<Text> {
  [about_precision(leader), about_precision(rival)].filter_map(it => it) + about_ends(sheet, leader)
}

pub const sign_caution = "Changes are compared with their signs, so −2 counts as more than −10."

// All that's wrong with one figure, worst first.
fn about_figure(cell: Cell) -> List<Text> {
  var cautions = [about_gap(cell), about_precision(cell)].filter_map(it => it)
  if is_a_fall(cell) { cautions.push(sign_caution) }
  cautions
}

fn about_gap(cell: Cell) -> Text? {
  match cell.reading.figure {
    :missing(gap) => "{label_of(cell)} has no figure. {amounts.gap_reason(gap)}"
    :no_margin(_) =>
      "{label_of(cell)} has no margin of error, so there’s no telling how far off it is."
    :known(_) => none
  }
}

fn about_precision(cell: Cell) -> Text? {
  if (try cell.reading.figure.margin()) == 0.0 {
    "{label_of(cell)} has a margin of zero, so it’s tested as exact."
  } else if cell.reading.trust == :shaky {
    "{label_of(cell)} is shaky, so don’t lean on its exact number."
  } else {
    none
  }
}

fn is_a_fall(cell: Cell) -> Bool {
  cell.column.is_change() and cell.reading.figure.value() is some(change) and change < 0.0
}

fn label_of(cell: Cell) -> Text { "{cell.place.name} ({cell.column.heading()})" }

// Why a cell's verdict against other places, in that column, may not be between independent
// figures.
fn about_independence(
  sheet: Sheet,
  cell: Cell,
  others: [Place],
  column: Column,
  verdict: Verdict,
) -> List<Text> {
  var cautions = [about_first_overlap(cell.place, others)].filter_map(it => it)
  if leans_on_a_share(sheet, cell, others, column, verdict) {
    cautions.push(
      "This passes with the Census Bureau’s formula for a share, but wouldn’t if the part and the whole were treated as independent."
    )
  }

  cautions
}

fn about_first_overlap(place: Place, others: [Place]) -> Text? {
  for other in others {
    if about_overlap(place, other) is some(caution) { return caution }
  }

  none
}

fn about_overlap(first: Place, second: Place) -> Text? {
  if first.id == second.id {
    none
  } else if first.overlaps(second) {
    "{first.name} and {second.name} overlap, but the test treats them as independent."
  } else if may_cross(first.members.areas + second.members.areas) {
    "These are different kinds of area. If they overlap, they aren’t independent."
  } else {
    none
  }
}

// The Bureau's formula takes the whole's error off the part's, which can leave next to nothing.
fn leans_on_a_share(
  sheet: Sheet,
  cell: Cell,
  others: [Place],
  column: Column,
  verdict: Verdict,
) -> Bool {
  if not verdict.is_clear() or (cell.column.formula() is none and column.formula() is none) {
    return false
  }

  strict = as_independent(sheet, cell.place, cell.column.id)
  others.any(it => judge(strict, as_independent(sheet, it, column.id), sheet.level) != verdict)
}

fn as_independent(sheet: Sheet, place: Place, column_id: Size) -> Figure {
  formula = sheet.column(column_id)?.formula() else return place.figure(sheet, column_id)
  first = as_independent(sheet, place, formula.first)
  second = as_independent(sheet, place, formula.second)
  match formula.step {
    :share => figure.independent_share(first, second)
    :change => figure.change(first, second)
    :percent_change => figure.percent_change(first, second)
  }
}

fn about_ends(sheet: Sheet, cell: Cell) -> List<Text> {
  (later, earlier) = cell.ends() else return []
  about_columns(sheet, earlier.column, later.column)
}

fn about_columns(sheet: Sheet, first_id: Size, second_id: Size) -> List<Text> {
  first = sheet.column(first_id) else return []
  second = sheet.column(second_id) else return []
  var cautions = List<Text>()
  if not is_same_name(first.title, second.title)
      or sums.add_up_differently(sheet.columns, first_id, second_id) {
    cautions.push(
      "These are different measures. Make sure that they can be compared, and that neither includes the other."
    )
  }

  if about_periods(first.period, second.period) is some(caution) { cautions.push(caution) }

  if first.unit == :dollars and first.period != second.period {
    cautions.push(
      "Dollars from different years have to be adjusted for inflation, which this sheet doesn’t do."
    )
  }

  cautions
}

fn about_periods(first: Str, second: Str) -> Text? {
  if period.overlap(first, second) {
    "The survey periods overlap, and the Census Bureau advises against comparing those."
  } else if period.may_overlap(first, second) {
    "A bare year may be the last of five, and then these survey periods overlap. If it’s a one-year survey, writing “1-year” in the period settles it."
  } else {
    none
  }
}

fn periods_of_ends(sheet: Sheet, cell: Cell) -> List<Text> {
  (later, earlier) = cell.ends() else return []
  [earlier, later].filter_map(it => sheet.column(it.column)?.period)
}

fn distinct(texts: [Text]) -> List<Text> {
  var kept = List<Text>()
  for text in texts {
    if not kept.has(text) { kept.push(text) }
  }

  kept
}
