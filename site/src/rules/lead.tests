import ./area { Area }
import ./column { Formula }
import ./fixtures { four_areas, id_of, sheet_of_counts }
import ./league { leagues }
import ./place { places_in }

const source = ", according to census survey estimates."
const rate = "Poverty rate, 2019–2023"

fn poverty_sheet() -> Sheet {
  var sheet = sheet_of_counts(four_areas)
  sheet.add_column("Poverty rate", Formula { step: :share, first: 0, second: 1 })
  sheet
}

// What each chart gives to be copied, which is blank if it has no sentence.
fn lines(sheet: Sheet, heading: Str, end: End) -> List<Text> {
  (places, id) = (places_in(sheet), id_of(sheet, heading))
  leagues(sheet, places, id).map(it => Lead.find(sheet, places, id, it, end)?.text() else "")
}

fn line_on_homes(rows: Str, end: End) -> Text {
  lines(sheet_of_counts("Area,Homes\n{rows}"), "Homes", end).join("|")
}

test "a share, at either end" {
  expect lines(poverty_sheet(), rate, :highest) == [
    "In 2019–2023, the poverty rate in Ash (about 30.0%, ±2.8 points) was the highest of the 4 areas{source}",
  ]
  expect lines(poverty_sheet(), rate, :lowest) == [
    "In 2019–2023, the poverty rate in Dale (about 5.0%, ±1.0 points) was the lowest of the 4 areas{source}",
  ]
}

test "a median in dollars" {
  income = "Median household income, 2019–2023"
  expect lines(poverty_sheet(), income, :highest) == [
    "In 2019–2023, the median household income in Dale (about $95,000, ±$6,000) was the highest of the 4 areas{source}",
  ]
  expect lines(poverty_sheet(), income, :lowest) == [
    "In 2019–2023, the median household income in Ash (about $38,000, ±$3,000) was the lowest of the 4 areas{source}",
  ]
}

test "one neighborhood has no sentence, and two have a higher and a lower" {
  var sheet = poverty_sheet()
  top = lines(sheet, rate, :highest)[0]
  bottom = lines(sheet, rate, :lowest)[0]
  sheet.combine("East", [Area("Ash"), Area("Birch")])
  expect lines(sheet, rate, :highest) == ["", top]

  sheet.combine("West", [Area("Cedar"), Area("Dale")])
  expect lines(sheet, rate, :highest) == [
    "In 2019–2023, the poverty rate in East (about 25.5%, ±1.9 points) was the higher of the 2 neighborhoods{source}",
    top,
  ]
  expect lines(sheet, rate, :lowest) == [
    "In 2019–2023, the poverty rate in West (about 10.0%, ±1.1 points) was the lower of the 2 neighborhoods{source}",
    bottom,
  ]

  // Neither neighborhood has a median.
  expect lines(sheet, "Median household income, 2019–2023", each(End.all))[0] == ""
}

test "changes go by their signs" {
  var sheet = poverty_sheet()
  sheet.add_column("", Formula { step: :change, first: 3, second: 0 })
  change = "Change in people in poverty, 2014–2018 to 2019–2023"
  start = "In the span from 2014–2018 to 2019–2023, the change in people in poverty in"
  expect lines(sheet, change, :highest)
    == ["{start} Ash (about +500, ±103) was the highest of the 4 areas{source}"]
  expect lines(sheet, change, :lowest)
    == ["{start} Dale (about −300, ±54) was the lowest of the 4 areas{source}"]
}

test "a sum with no period, whose county isn't a rival of its tracts" {
  var sheet = sheet_of_counts("""
    Area,Bus,Rail
    Tract 1; Lake County; Ohio,300 ±30,200 ±40
    Tract 2; Lake County; Ohio,200 ±30,100 ±20
    Tract 3; Lake County; Ohio,60 ±12,40 ±9
    Lake County; Ohio,560 ±40,340 ±40
    """)
  sheet.add_sum("Transit riders", [0, 1])
  expect lines(sheet, "Transit riders", :highest) == [
    "The number of transit riders in Tract 1 (about 500, ±50) was the highest of the 3 areas{source}",
    "",
  ]
}

test "a tie, or a lead that's too close, names no winner" {
  expect line_on_homes("Ash,500 ±30\nBirch,500 ±40", :highest)
    == "The number of homes in Ash (about 500, ±30) was not clearly different from that in Birch (about 500, ±40), given the survey’s margins of error, so it’s unclear which of the 2 areas ranks first."
  expect line_on_homes("Ash,520 ±30\nBirch,500 ±30\nCedar,510 ±30\nDale,N", :lowest)
    == "The number of homes in Birch (about 500, ±30) was not clearly different from that in Cedar (about 510, ±30), given the survey’s margins of error, so it’s unclear which of the 4 areas ranks last."
}

test "beating the next place isn't enough, if one further off has a wide margin" {
  (end, rows) = each(
    (End.highest, "Ash,900 ±10\nBirch,850 ±10\nCedar,800 ±150"),
    (End.lowest, "Ash,700 ±10\nBirch,750 ±10\nCedar,800 ±150"),
  )
  expect line_on_homes(rows, end).contains("was not clearly different from that in Cedar")
}

test "a stricter level takes back a narrow lead" {
  var sheet = sheet_of_counts("Area,Homes\nAsh,300 ±30\nBirch,245 ±40")
  expect lines(sheet, "Homes", :highest)[0].contains("was the higher of the 2 areas")
  sheet.level = :ninety_five
  expect lines(sheet, "Homes", :highest)[0].contains("was not clearly different from")
}

test "a withheld place isn't the lowest, and could be at either end" {
  rows = "Ash,900 ±30\nBirch,N\nCedar,200 ±20"
  expect line_on_homes(rows, :highest)
    == "The number of homes in Ash (about 900, ±30) can’t be tested against that in Birch (not available), so it’s unclear which of the 3 areas ranks first."
  expect line_on_homes(rows, :lowest)
    == "The number of homes in Cedar (about 200, ±20) can’t be tested against that in Birch (not available), so it’s unclear which of the 3 areas ranks last."
}

test "a missing margin isn't taken for zero, at the top or below it" {
  rows = "Ash,900\nBirch,500 ±30\nCedar,200 ±20"
  expect line_on_homes(rows, :highest)
    == "The number of homes in Ash (about 900, margin unknown) can’t be tested against that in Birch (about 500, ±30), so it’s unclear which of the 3 areas ranks first."
  expect line_on_homes(rows, :lowest)
    == "The number of homes in Cedar (about 200, ±20) can’t be tested against that in Ash (about 900, margin unknown), so it’s unclear which of the 3 areas ranks last."
}
