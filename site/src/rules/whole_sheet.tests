// Drawn tables, taken from pasted text to the sentence and the download, against a model in whole
// numbers. This covers the reading and the wording, which are on either side of the proofs.
import ../paste/pasted { Pasted }
import ./area { Area }
import ./column { Formula, pasted_units }
import ./fixtures { cell_at, compare }
import ./lead { Lead }
import ./league { End, League }
import ./place { places_in }
import ./sheet { Sheet }
import ./significance { Level }
import ./spreadsheet { as_csv }
import ./working { working_for }

// `luck` leaves one entry in sixteen with no estimate, and another with no margin.
data Entry { value: u8, margin: u8, luck: u8 }
data Row { earlier: Entry, later: Entry }

// A value and a variance, each of which may be unknown.
data Model { value: Int?, variance: Int? }

fn Entry.model(self) -> Model {
  if @luck % 16 == 7 { return Model { value: none, variance: none } }
  Model {
    value: 3 * Int(@value),
    variance: if @luck % 16 == 9 { none } else { Int(@margin).pow(2) },
  }
}

fn Entry.cells(self, mark: Str) -> Text {
  value: Text = if @model().value is some(number) { "{number}" } else { mark }
  if @luck % 16 == 9 { "{value},{mark}" } else { "{value},{@margin}" }
}

fn joined(a: Model, b: Model, sign: Int) -> Model {
  (some(first), some(second)) = (a.value, b.value) else return Model { value: none, variance: none }
  value = first + sign * second
  (some(one), some(other)) = (a.variance, b.variance) else return Model { value, variance: none }
  Model { value, variance: one + other }
}

fn link_for(a: Model, b: Model, level: Level) -> Str {
  apart = joined(a, b, -1)
  (some(gap), some(variance)) = (apart.value, apart.variance) else return "can’t be tested against"
  z_thousandths = [1645, 1960, 2576][Int(level)]
  if (gap * 1645).pow(2) <= z_thousandths.pow(2) * variance {
    return "was not clearly different from"
  }

  if gap > 0 { "was higher than" } else { "was lower than" }
}

fn Model.words(self) -> Text {
  value = @value else return "not available"
  variance = @variance else return "about {value.with_commas()}, margin unknown"
  "about {value.with_commas()}, ±{F64(variance).sqrt().to_fixed(0)}"
}

fn sheet_of(rows: [Row; 3], mark: Str, level: Level) -> Sheet {
  var text = "Area,Homes 2018,MOE,Homes 2023,MOE\nOak,1,1,1,1"
  for at, name in ["Ash", "Birch", "Cedar"] {
    text.add("\n{name},{rows[at].earlier.cells(mark)},{rows[at].later.cells(mark)}")
  }

  var sheet = Pasted.read(text).added_to(Sheet { level })
  sheet.add_column("Rise", Formula { step: :change, first: 0, second: 1 })
  sheet.combine("North", [Area("Ash"), Area("Birch"), Area("ash")])
  sheet
}

test "a pasted table gives the model's sentences and download" (rows: [Row; 3], level: Level) {
  sheet = sheet_of(rows, each("", "null", "-666666666"), level)
  north = joined(rows[0].later.model(), rows[1].later.model(), 1)
  cedar = rows[2].later.model()
  expect compare(sheet, ("North", "Homes, 2023"), ("Cedar", "Homes, 2023"))
    .text()
    .starts_with(
      "In 2023, the number of homes in North ({north.words()}) {link_for(north, cedar, level)} that in Cedar ({cedar.words()})"
    )

  north_rise = joined(north, joined(rows[0].earlier.model(), rows[1].earlier.model(), 1), -1)
  cedar_rise = joined(cedar, rows[2].earlier.model(), -1)
  expect compare(sheet, ("North", "Rise"), ("Cedar", "Rise")).comparison.sentence().link
    == link_for(north_rise, cedar_rise, level)

  line = as_csv(sheet, places_in(sheet), sheet.columns[0]).lines()[1].replace("\"", "")
  [.., value, margin] = line.split(',').list() else panic("a row has cells")
  expect value == (north_rise.value.map(it => "{it}") else "withheld")
  match north_rise.variance {
    some(variance) => expect (margin.to_float() else -1.0).is_near(F64(variance).sqrt(), 1e-4)
    none => expect margin == "no margin"
  }
}

test "a chart's sentence names the model's leader, and calls it so only if it beats all the rest" (
  rows: [Row; 3],
  level: Level,
) {
  sheet = sheet_of(rows, "null", level)
  (end, sign, beats, word, rank) = each(
    (End.highest, 1, "was higher than", "highest", "first"),
    (End.lowest, -1, "was lower than", "lowest", "last"),
  )

  // Of equal figures, the chart has the one that was pasted first on top.
  var areas: List<(Str, Model)> = [("Oak", Model { value: 1, variance: 1 })]
  for at, name in ["Ash", "Birch", "Cedar"] { areas.push((name, rows[at].later.model())) }
  order = [0, 1, 2, 3].sorted_by(at => if areas[at].1.value is some(value) {
    (0, -sign * value, sign * at)
  } else {
    (1, 0, at)
  })

  (name, leader) = areas[order[0]]
  rival = order[1..].first_where(at => link_for(leader, areas[at].1, level) != beats)

  places = places_in(sheet)
  league = League(sheet, places, 1, :area)
  lead = Lead.find(sheet, places, 1, league, end) else panic("Oak has a figure")
  text = lead.sentence().text()
  start = "In 2023, the number of homes in {name} ({leader.words()})"
  if rival is some(at) {
    (other, model) = areas[at]
    expect text.starts_with(
      "{start} {link_for(leader, model, level)} that in {other} ({model.words()})"
    )
    expect text.ends_with(", so it’s unclear which of the 4 areas ranks {rank}.")
  } else {
    expect text == "{start} was the {word} of the 4 areas, according to census survey estimates."
  }

  // The sentence agrees with the bar at that end of the chart.
  range = league.range_at(if end == :highest { 0 } else { 3 })
  expect (range.best == range.worst) == (rival is none)
}

// The whole is the part and the rest. Its margin is drawn apart from the part's.
data Split { part: u8, rest: u8, part_margin: u8, whole_margin: u8 }

fn Split.whole(self) -> Int { Int(@part) + @rest + 1 }

fn Split.cells(self) -> Text {
  "{10 * Int(@part)} ±{@part_margin},{10 * @whole()} ±{@whole_margin}"
}

fn Split.rate(self) -> F64 { F64(@part) / F64(@whole()) }

// Each estimate's error, times how far it moves the rate, squared and added.
fn Split.variance(self) -> F64 {
  by_part = F64(@part_margin) / F64(10 * @whole())
  by_whole = F64(@whole_margin) * @rate() / F64(10 * @whole())
  by_part * by_part + by_whole * by_whole
}

test "what's solid would pass with every pasted estimate treated as independent" (
  splits: [Split; 4],
  level: Level,
) {
  lines = [
    "Ash,{splits[0].cells()},{splits[1].cells()}",
    "Birch,{splits[2].cells()},{splits[3].cells()}",
  ]
  var sheet = Pasted.read("Area,Poor 2018,All 2018,Poor 2023,All 2023\n{lines.join("\n")}")
    .added_to(Sheet { level })
  sheet.add_column("Rate", Formula { step: :share, first: 0, second: 1 })
  sheet.add_column("Rate", Formula { step: :share, first: 2, second: 3 })
  sheet.add_column("Rise", Formula { step: :change, first: 4, second: 5 })

  [a, b, c, d] = splits
  (heading, gap, variance) = each(
    ("Rate, 2023", b.rate() - d.rate(), b.variance() + d.variance()),
    (
      "Rise",
      (b.rate() - a.rate()) - (d.rate() - c.rate()),
      a.variance() + b.variance() + c.variance() + d.variance(),
    ),
  )
  finding = compare(sheet, ("Ash", heading), ("Birch", heading))

  needed = variance.sqrt() * [1.645, 1.960, 2.576][Int(level)] / 1.645
  is_doubted = finding.text().contains("as independent")
  if finding.comparison.verdict.is_clear() and not gap.abs().is_near(needed, 1e-9) {
    expect is_doubted == (gap.abs() < needed)
  }

  if finding.ruling == :solid { expect not is_doubted }
}

// A value in ten-thousandths, and a margin of one or two digits at any of six scales.
data Fine { value: u16, margin: u8, scale: u8 }

fn Fine.exact(self) -> (F64, F64) {
  (F64(@value) / 10_000.0, F64(1 + @margin % 99) / F64(Int(10).pow(1 + @scale % 6)))
}

fn Fine.cell(self) -> Text { "{@exact().0.to_fixed(4)} ±{@exact().1.to_fixed(6)}" }

// The first number in some text, with how many decimals it has.
fn first_number(text: Str) -> (F64, Int) {
  start = text.bytes.find_where(it => it.is_digit()) else panic("it has a number")
  digits = text[start..text.bytes.skip(start, number_bytes)]
  (digits.to_float() else panic("it's a number"), digits.cut('.').1?.size else 0)
}

const number_bytes = ascii_set("0123456789.")

fn expect_true_to(fine: Fine, value_text: Str, margin_text: Str) {
  (value, margin) = fine.exact()
  (shown, _) = first_number(value_text)
  expect first_number(margin_text).0 > 0.0 and (shown - value).abs() <= margin * (1.0 + 1e-9)
}

test "nowhere is a value rounded by more than its margin, or its margin to nothing" (
  a: Fine,
  b: Fine,
) {
  unit = each(pasted_units)
  var pasted = Pasted.read("Area,Level 2018,Level 2023\nAsh,{a.cell()},{b.cell()}")
  for edit measure in pasted.measures { measure.unit = unit }
  var sheet = pasted.added_to(Sheet {})
  sheet.add_column("Rise", Formula { step: :change, first: 0, second: 1 })
  (first, second) = (cell_at(sheet, "Ash", "Level, 2018"), cell_at(sheet, "Ash", "Level, 2023"))
  rise = cell_at(sheet, "Ash", "Rise")
  finding = compare(sheet, ("Ash", "Level, 2018"), ("Ash", "Level, 2023"))
  sentence = finding.comparison.sentence()

  // The grid, and then the sentence.
  var shown = [first, second, rise].map(it => (it.reading.value_text(), it.reading.margin_text()))
  for half in [sentence.before, sentence.after] {
    (value, some(margin)) = (half.cut('(').1 else "").cut_text("±") else panic("it has both")
    shown.push((value, margin))
  }

  for (value, margin) in shown { expect first_number(value).1 >= first_number(margin).1 }
  for (fine, at) in [(a, 0), (b, 1), (a, 3), (b, 4)] {
    expect_true_to(fine, shown[at].0, shown[at].1)
  }

  if finding.comparison.verdict.is_clear() {
    (one, other) = (first_number(shown[3].0).0, first_number(shown[4].0).0)
    expect one != other and (one > other) == (finding.comparison.verdict == :higher)
  }

  working = working_for(sheet, rise) else panic("a change has its arithmetic")
  expect_true_to(b, working.estimate, working.margin)

  line = as_csv(sheet, places_in(sheet), sheet.columns[0]).lines()[1].split(',').list()
  expect_true_to(a, line[3], line[4])
}
