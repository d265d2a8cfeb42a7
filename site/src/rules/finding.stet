// What the significance test can't see, and a reporter should know before she prints.
import ./amounts
import ./area { may_cross }
import ./cell { Cell, CellId }
import ./comparison { Comparison, Sentence, are_alike }
import ./figure { Figure }
import ./period
import ./place { Place }
import ./sheet { Sheet, is_same_name }
import ./significance { Verdict, judge, passes_test }
import ./sums

pub table Ruling | label: Str {
  solid          | "Solid enough to print"
  with_care      | "Passes, but check first"
  too_close      | "Too close to call"
  untestable     | "Can’t be tested"
}

pub fn Ruling.new(verdict: Verdict, cautions: [Text]) -> Ruling {
  match verdict {
    :higher | :lower => if cautions.is_empty() { :solid } else { :with_care }
    :too_close => :too_close
    :untestable => :untestable
  }
}

pub type Finding {
  pub readonly comparison: Comparison,
  pub readonly ruling: Ruling,
  pub readonly cautions: List<Text>,
}

// Compare's only way to a sentence. Its claims reach from the verdict back to what was pasted.
pub fn Finding.find(sheet: Sheet, places: [Place], first: CellId, second: CellId) -> Finding? {
  claim (result is none)
    == (Cell.find(sheet, places, first) is none or Cell.find(sheet, places, second) is none)
  claim if result is some(found) and are_alike(found.comparison.first, found.comparison.second) {
    found.comparison.verdict == judge(
      found.comparison.first.reading.figure, found.comparison.second.reading.figure, sheet.level,
    )
  }

  claim if result is some(found) {
    found.comparison.first.id() == first and found.comparison.second.id() == second
  }

  claim if result is some(found) and found.comparison.verdict == :higher {
    is_shown_above(sheet, found.comparison.first, found.comparison.second)
  }

  claim if result is some(found) and found.comparison.verdict == :lower {
    is_shown_above(sheet, found.comparison.second, found.comparison.first)
  }

  Finding(sheet, try Cell.find(sheet, places, first), try Cell.find(sheet, places, second))
}

spec fn is_shown_above(sheet: Sheet, high: Cell, low: Cell) -> Bool {
  high.is_sound(sheet)
    and low.is_sound(sheet)
    and passes_test(high.reading.figure, low.reading.figure, sheet.level)
}

fn Finding.new(sheet: Sheet, first: Cell, second: Cell) -> Finding {
  claim identical(result.comparison.first, first) and identical(result.comparison.second, second)
  claim result.comparison.level == sheet.level
  claim (result.ruling == :solid)
    == (result.comparison.verdict.is_clear() and result.cautions.is_empty())

  comparison = Comparison(first, second, sheet.level)
  cautions = cautions_for(sheet, first, second)
  Finding { comparison, ruling: Ruling(comparison.verdict, cautions), cautions }
}

// The cautions go wherever the sentence is copied to.
pub fn Finding.text(self) -> Text {
  claim result.starts_with(@comparison.sentence().text())
  claim if not @cautions.is_empty() { result.ends_with("{@cautions.join(" ")}]") }

  with_cautions(@comparison.sentence(), @cautions)
}

pub fn with_cautions(sentence: Sentence, cautions: [Text]) -> Text {
  text = sentence.text()
  if cautions.is_empty() { text } else { "{text} [Check first: {cautions.join(" ")}]" }
}

fn cautions_for(sheet: Sheet, first: Cell, second: Cell) -> List<Text> {
  if not are_alike(first, second) {
    return ["These are different kinds of figure, so the gap between them means nothing."]
  }

  var cautions = [about_figure(first), about_figure(second)].filter_map(it => it)
  if about_places(first.place, second.place) is some(caution) { cautions.push(caution) }
  if leans_on_a_share(sheet, first, second) { cautions.push(share_caution) }

  cautions += about_columns(sheet, first.column.id, second.column.id)
  cautions += about_ends(sheet, first) + about_ends(sheet, second)

  // "2010 to 2015" looks clear of "2018 to 2023", but a survey named 2018 can reach back to 2014.
  for one in periods_of_ends(sheet, first) {
    cautions += periods_of_ends(sheet, second).filter_map(other => about_periods(one, other))
  }

  distinct(cautions)
}

// For a sentence that says the leader gets this verdict against all the other places. It gives none
// of their figures, so those get no caution.
pub fn cautions_against_all(
  sheet: Sheet,
  leader: Cell,
  others: [Place],
  verdict: Verdict,
) -> List<Text> {
  var cautions = [about_estimate(leader)].filter_map(it => it)
  if is_a_fall(leader) { cautions.push(sign_caution) }
  for other in others {
    cautions.push(about_places(leader.place, other) else continue)
    break
  }

  if leader.column.formula() is not none {
    strict = as_independent(sheet, leader.place, leader.column.id)
    if others.any(
      it => judge(strict, as_independent(sheet, it, leader.column.id), sheet.level) != verdict
    ) {
      cautions.push(share_caution)
    }
  }

  cautions + about_ends(sheet, leader)
}

// For a sentence that can't put the leader ahead of its rival, and itself says what's missing.
pub fn cautions_in_doubt(sheet: Sheet, leader: Cell, rival: Cell) -> List<Text> {
  [about_estimate(leader), about_estimate(rival)].filter_map(it => it) + about_ends(sheet, leader)
}

fn about_places(first: Place, second: Place) -> Text? {
  if first.id == second.id {
    none
  } else if first.overlaps(second) {
    "{first.name} and {second.name} overlap, but the test treats them as independent."
  } else if may_cross(first.members.areas + second.members.areas) {
    "These are different kinds of area. If they overlap, they aren’t independent."
  } else {
    none
  }
}

const share_caution = "This passes with the Census Bureau’s formula for a share, but wouldn’t if the part and the whole were treated as independent."

// The Bureau's formula takes the whole's error off the part's, which can leave next to nothing.
fn leans_on_a_share(sheet: Sheet, first: Cell, second: Cell) -> Bool {
  usual = judge(first.reading.figure, second.reading.figure, sheet.level)
  strict = judge(
    as_independent(sheet, first.place, first.column.id),
    as_independent(sheet, second.place, second.column.id),
    sheet.level,
  )
  usual.is_clear() and strict != usual
}

fn as_independent(sheet: Sheet, place: Place, column_id: Size) -> Figure {
  formula = sheet.column(column_id)?.formula() else return place.figure(sheet, column_id)
  first = as_independent(sheet, place, formula.first)
  second = as_independent(sheet, place, formula.second)
  match formula.step {
    :share => figure.independent_share(first, second)
    :change => figure.change(first, second)
    :percent_change => figure.percent_change(first, second)
  }
}

pub const sign_caution = "Changes are compared with their signs, so −2 counts as more than −10."

fn is_a_fall(cell: Cell) -> Bool {
  cell.column.is_change() and cell.reading.figure.value() is some(change) and change < 0.0
}

fn about_figure(cell: Cell) -> Text? {
  if about_estimate(cell) is some(caution) { return caution }

  label = label_of(cell)
  match cell.reading.figure {
    :missing(gap) => "{label} has no figure. {amounts.gap_reason(gap)}"
    :no_margin(_) => "{label} has no margin of error, so there’s no telling how far off it is."
    :known(_) if is_a_fall(cell) => sign_caution
    :known(_) => none
  }
}

fn about_estimate(cell: Cell) -> Text? {
  if (try cell.reading.figure.margin()) == 0.0 {
    "{label_of(cell)} has a margin of zero, so it’s tested as exact."
  } else if cell.reading.trust == :shaky {
    "{label_of(cell)} is shaky, so don’t lean on its exact number."
  } else {
    none
  }
}

fn label_of(cell: Cell) -> Text { "{cell.place.name} ({cell.column.heading()})" }

fn about_ends(sheet: Sheet, cell: Cell) -> List<Text> {
  (later, earlier) = cell.ends() else return []
  about_columns(sheet, earlier.column, later.column)
}

fn about_columns(sheet: Sheet, first_id: Size, second_id: Size) -> List<Text> {
  first = sheet.column(first_id) else return []
  second = sheet.column(second_id) else return []
  var cautions = List<Text>()
  if not is_same_name(first.title, second.title)
      or sums.add_up_differently(sheet.columns, first_id, second_id) {
    cautions.push(
      "These are different measures. Make sure that they can be compared, and that neither includes the other."
    )
  }

  if about_periods(first.period, second.period) is some(caution) { cautions.push(caution) }

  if first.unit == :dollars and first.period != second.period {
    cautions.push(
      "Dollars from different years have to be adjusted for inflation, which this sheet doesn’t do."
    )
  }

  cautions
}

fn about_periods(first: Str, second: Str) -> Text? {
  if period.overlap(first, second) {
    "The survey periods overlap, and the Census Bureau advises against comparing those."
  } else if period.may_overlap(first, second) {
    "A bare year may be the last of five, and then these survey periods overlap. If it’s a one-year survey, writing “1-year” in the period settles it."
  } else {
    none
  }
}

fn periods_of_ends(sheet: Sheet, cell: Cell) -> List<Text> {
  (later, earlier) = cell.ends() else return []
  [earlier, later].filter_map(it => sheet.column(it.column)?.period)
}

fn distinct(texts: [Text]) -> List<Text> {
  var kept = List<Text>()
  for text in texts {
    if not kept.has(text) { kept.push(text) }
  }

  kept
}
