import ./area { Area }
import ./column { Formula, Step }
import ./fixtures { chart_lines, four_areas, leads_in, sheet_of_counts }

const source = ", according to census survey estimates."

const signs =
  " [Check first: Changes are compared with their signs, so −2 counts as more than −10.]"

const rate = "Poverty rate, 2019–2023"

fn poverty_sheet() -> Sheet {
  var sheet = sheet_of_counts(four_areas)
  sheet.add_column("Poverty rate", Formula { step: :share, first: 0, second: 1 })
  sheet
}

fn line_on_homes(rows: Str, end: End) -> Text {
  chart_lines(sheet_of_counts("Area,Homes\n{rows}"), "Homes", end).join("|")
}

test "a share, at either end" {
  expect chart_lines(poverty_sheet(), rate, :highest) == [
    "In 2019–2023, the poverty rate in Ash (about 30.0%, ±2.8 points) was the highest of the 4 areas{source}",
  ]
  expect chart_lines(poverty_sheet(), rate, :lowest) == [
    "In 2019–2023, the poverty rate in Dale (about 5.0%, ±1.0 points) was the lowest of the 4 areas{source}",
  ]
}

test "a median in dollars" {
  income = "Median household income, 2019–2023"
  expect chart_lines(poverty_sheet(), income, :highest) == [
    "In 2019–2023, the median household income in Dale (about $95,000, ±$6,000) was the highest of the 4 areas{source}",
  ]
  expect chart_lines(poverty_sheet(), income, :lowest) == [
    "In 2019–2023, the median household income in Ash (about $38,000, ±$3,000) was the lowest of the 4 areas{source}",
  ]
}

test "one neighborhood has no sentence, and two have a higher and a lower" {
  var sheet = poverty_sheet()
  top = chart_lines(sheet, rate, :highest)[0]
  bottom = chart_lines(sheet, rate, :lowest)[0]
  sheet.combine("East", [Area("Ash"), Area("Birch")])
  expect chart_lines(sheet, rate, :highest) == ["", top]

  sheet.combine("West", [Area("Cedar"), Area("Dale")])
  expect chart_lines(sheet, rate, :highest) == [
    "In 2019–2023, the poverty rate in East (about 25.5%, ±1.9 points) was the higher of the 2 neighborhoods{source}",
    top,
  ]
  expect chart_lines(sheet, rate, :lowest) == [
    "In 2019–2023, the poverty rate in West (about 10.0%, ±1.1 points) was the lower of the 2 neighborhoods{source}",
    bottom,
  ]

  // Neither neighborhood has a median.
  expect chart_lines(sheet, "Median household income, 2019–2023", each(End.all))[0] == ""
}

test "changes go by their signs" {
  var sheet = poverty_sheet()
  sheet.add_column("", Formula { step: :change, first: 3, second: 0 })
  change = "Change in people in poverty, 2014–2018 to 2019–2023"
  start = "In the span from 2014–2018 to 2019–2023, the change in people in poverty in"
  expect chart_lines(sheet, change, :highest)
    == ["{start} Ash (about +500, ±103) was the highest of the 4 areas{source}"]
  expect chart_lines(sheet, change, :lowest)
    == ["{start} Dale (about −300, ±54) was the lowest of the 4 areas{source}{signs}"]
}

// Ash, Birch and Cedar each had 900 renters.
fn line_on_renters(later: [Int; 3], step: Step, end: End) -> Text {
  var sheet = sheet_of_counts(
    "Area,Renters 2014-2018,Renters 2019-2023\nAsh,900 ±20,{later[0]} ±20\nBirch,900 ±20,{later[1]} ±20\nCedar,900 ±20,{later[2]} ±20"
  )
  sheet.add_column("", Formula { step, first: 0, second: 1 })
  chart_lines(sheet, sheet.columns[2].heading(), end).join("|")
}

test "a fall that's called the highest or the lowest is checked first, and a rise isn't" {
  (later, step, end, words, cautions) = each(
    ([800, 500, 200], Step.change, End.highest, "Ash (about −100, ±28) was the highest", signs),
    ([800, 500, 200], Step.change, End.lowest, "Cedar (about −700, ±28) was the lowest", signs),
    (
      [800, 500, 200],
      Step.percent_change,
      End.highest,
      "Ash (about −11.1%, ±3.0 points) was the highest",
      signs,
    ),
    (
      [800, 500, 200],
      Step.percent_change,
      End.lowest,
      "Cedar (about −77.8%, ±2.3 points) was the lowest",
      signs,
    ),
    ([1400, 500, 200], :change, :highest, "Ash (about +500, ±28) was the highest", ""),
    ([1400, 500, 200], Step.change, End.lowest, "Cedar (about −700, ±28) was the lowest", signs),
    ([1400, 1200, 1000], :change, :lowest, "Cedar (about +100, ±28) was the lowest", ""),
    ([900, 500, 200], :change, :highest, "Ash (about 0, ±28) was the highest", ""),
  )
  expect line_on_renters(later, step, end).ends_with("{words} of the 3 areas{source}{cautions}")
}

test "a shaky fall has both cautions" {
  expect line_on_renters([each(800, 1400), 500, 20], :change, :lowest).ends_with(
    "Cedar (about −880, ±28) was the lowest of the 3 areas{source} [Check first: Cedar (Change in renters, 2014–2018 to 2019–2023) is shaky, so don’t lean on its exact number. Changes are compared with their signs, so −2 counts as more than −10.]"
  )
}

test "there's no caution on signs if no end is named, or the figure isn't a change" {
  expect line_on_renters([800, 790, 200], :change, :highest).ends_with("ranks first.")
  expect line_on_homes("Ash,-100 ±5\nBirch,-400 ±5", :highest).ends_with("2 areas{source}")
}

test "a sum with no period, whose county isn't a rival of its tracts" {
  var sheet = sheet_of_counts("""
    Area,Bus,Rail
    Tract 1; Lake County; Ohio,300 ±30,200 ±40
    Tract 2; Lake County; Ohio,200 ±30,100 ±20
    Tract 3; Lake County; Ohio,60 ±12,40 ±9
    Lake County; Ohio,560 ±40,340 ±40
    """)
  sheet.add_sum("Transit riders", [0, 1])
  expect chart_lines(sheet, "Transit riders", :highest) == [
    "The number of transit riders in Tract 1 (about 500, ±50) was the highest of the 3 areas{source}",
    "",
  ]
}

test "a tie, or a lead that's too close, names no winner" {
  expect line_on_homes("Ash,500 ±30\nBirch,500 ±40", :highest)
    == "The number of homes in Ash (about 500, ±30) was not clearly different from that in Birch (about 500, ±40), given the survey’s margins of error, so it’s unclear which of the 2 areas ranks first."
  expect line_on_homes("Ash,520 ±30\nBirch,500 ±30\nCedar,510 ±30\nDale,N", :lowest)
    == "The number of homes in Birch (about 500, ±30) was not clearly different from that in Cedar (about 510, ±30), given the survey’s margins of error, so it’s unclear which of the 4 areas ranks last."
}

test "beating the next place isn't enough, if one further off has a wide margin" {
  (end, rows) = each(
    (End.highest, "Ash,900 ±10\nBirch,850 ±10\nCedar,800 ±150"),
    (End.lowest, "Ash,700 ±10\nBirch,750 ±10\nCedar,800 ±150"),
  )
  expect line_on_homes(rows, end).contains("was not clearly different from that in Cedar")
}

test "a stricter level takes back a narrow lead" {
  var sheet = sheet_of_counts("Area,Homes\nAsh,300 ±30\nBirch,245 ±40")
  expect chart_lines(sheet, "Homes", :highest)[0].contains("was the higher of the 2 areas")
  sheet.level = :ninety_five
  expect chart_lines(sheet, "Homes", :highest)[0].contains("was not clearly different from")
}

test "a withheld place isn't the lowest, and could be at either end" {
  rows = "Ash,900 ±30\nBirch,N\nCedar,200 ±20"
  expect line_on_homes(rows, :highest)
    == "The number of homes in Ash (about 900, ±30) can’t be tested against that in Birch (not available), so it’s unclear which of the 3 areas ranks first."
  expect line_on_homes(rows, :lowest)
    == "The number of homes in Cedar (about 200, ±20) can’t be tested against that in Birch (not available), so it’s unclear which of the 3 areas ranks last."
}

test "a missing margin isn't taken for zero, at the top or below it" {
  rows = "Ash,900\nBirch,500 ±30\nCedar,200 ±20"
  expect line_on_homes(rows, :highest)
    == "The number of homes in Ash (about 900, margin unknown) can’t be tested against that in Birch (about 500, ±30), so it’s unclear which of the 3 areas ranks first."
  expect line_on_homes(rows, :lowest)
    == "The number of homes in Cedar (about 200, ±20) can’t be tested against that in Ash (about 900, margin unknown), so it’s unclear which of the 3 areas ranks last."
}

test "a shaky or exact figure gets a caution, if the sentence gives it" {
  rows = "Ash,900 ±*****\nBirch,500 ±30\nCedar,100 ±60"
  shaky = " [Check first: Cedar (Homes) is shaky, so don’t lean on its exact number.]"
  expect line_on_homes(rows, :highest)
    .ends_with("{source} [Check first: Ash (Homes) has a margin of zero, so it’s tested as exact.]")
  expect line_on_homes(rows, :lowest).ends_with("{source}{shaky}")
  expect line_on_homes("Birch,120 ±10\nCedar,100 ±60", :highest).ends_with("ranks first.{shaky}")
}

test "the stamp says whether a lead is solid" {
  (rows, ruling) = each(
    ("Ash,900 ±30\nBirch,100 ±60", Ruling.solid),
    ("Ash,900 ±500\nBirch,100 ±10", Ruling.with_care),
    ("Ash,900 ±30\nBirch,880 ±30", Ruling.too_close),
    ("Ash,900 ±30\nBirch,100", Ruling.untestable),
  )
  expect leads_in(sheet_of_counts("Area,Homes\n{rows}"), "Homes", :highest)[0]?.ruling() == ruling
}

test "an overlap with any other place gets a caution, and not just with the next" {
  var sheet =
    sheet_of_counts("Area,Homes\nAsh,900 ±9\nBirch,100 ±9\nCedar,300 ±9\nDale,400 ±9\nElm,50 ±9")
  sheet.combine("East", [Area("Ash"), Area("Birch")])
  sheet.combine("West", [Area("Cedar"), Area("Dale")])
  expect leads_in(sheet, "Homes", :highest)[0] is some(lead) and lead.cautions == []

  sheet.combine("South", [Area("Birch"), Area("Elm")])
  expect leads_in(sheet, "Homes", :highest)[0] is some(lead)
    and lead.cautions == ["East and South overlap, but the test treats them as independent."]
}

test "a lead that passes only by the Bureau's formula for a share is checked first" {
  // Cedar's 70% is ±1.2 by that formula, and ±10.0 with its part and its whole independent.
  var sheet = sheet_of_counts(
    "Area,Owners,Homes\nAsh,790 ±10,1000 ±1\nBirch,750 ±10,1000 ±1\nCedar,700 ±71,1000 ±100"
  )
  sheet.add_column("Owner share", Formula { step: :share, first: 0, second: 1 })
  lead = leads_in(sheet, "Owner share", each(End.all))[0] else panic("it has a sentence")
  expect lead.ruling() == :with_care
  expect lead.cautions is [only] and only.ends_with("were treated as independent.")
}

test "a change keeps the cautions about its ends, whether or not its lead is clear" {
  later = each("$950 ±20", "$810 ±20")
  var sheet = sheet_of_counts(
    "Area,Median rent 2016-2020,Median rent 2019-2023\nAsh,$700 ±20,{later}\nBirch,$700 ±20,$800 ±20"
  )
  sheet.add_column("", Formula { step: :change, first: 0, second: 1 })
  lead = leads_in(sheet, sheet.columns[2].heading(), :highest)[0] else panic("it has a sentence")
  expect lead.cautions.map(it => Text(it.first_bytes(22)))
    == ["The survey periods ove", "Dollars from different"]
}
