import json
import ../paste/bureau { Format, line, sex_by_age }
import ../paste/entry
import ../paste/pasted { Pasted }
import ./area { Area }
import ./column { Formula }
import ./edits { corrected, relabeled, without_column }
import ./finding { Finding }
import ./fixtures {
  cell_at, children, compare, id_of, rent_burden, sheet_of_counts, small_sheet, transit,
  young_children,
}
import ./place { places_in }
import ./rekey { read_saved }
import ./sheet { Sheet }
import ./spreadsheet { as_csv }
import ./working { Working, working_for }

const tract_1 = "Census Tract 1"
const tract_2 = "Census Tract 2"

fn with_sum(take sheet: Sheet, title: Str, headings: [Str]) -> Sheet {
  parts = headings.map(it => id_of(sheet, it))
  sheet.add_sum(title, parts)
  sheet
}

fn refusal_of(sheet: Sheet, headings: [Str], title: Str = "Sum") -> Text {
  _ = with_sum(sheet, title, headings) catch e { return e.reason }
  ""
}

fn shown(sheet: Sheet, places: [Str], heading: Str) -> List<Text> {
  readings = places.map(place => cell_at(sheet, place, heading).reading)
  readings.map(it => Text("{it.value_text()} {it.margin_text()}".trim()))
}

fn reloaded(sheet: Sheet) -> Sheet { read_saved(json.encode(sheet)) else panic("it opens") }

fn burdened(format: Format) -> Sheet {
  var sheet = sheet_of_counts(format.of(rent_burden()))
  sheet.add_sum("Rent-burdened households", [1, 2, 3, 4])
  sheet.add_column("Burden", Formula { step: :share, first: 5, second: 0 })
  sheet.combine("Both", copy sheet.areas)
  sheet
}

test "four brackets add up, are dimmed by their own margin alone, and make a share" {
  (sheet, places) = (burdened(each(Format.all)), [tract_1, tract_2, "Both"])
  expect shown(sheet, places, "Rent-burdened") == ["900 ±136", "380 ±78", "1,280 ±157"]
  expect places.all(it => not cell_at(sheet, it, "Rent-burdened").reading.is_dimmed())
  expect cell_at(sheet, tract_2, "30.0").reading.is_dimmed()
  expect shown(sheet, places, "Burden")
    == ["60.0% ±7.7 points", "31.7% ±6.1 points", "47.4% ±5.2 points"]

  finding = compare(sheet, (tract_1, "Burden"), (tract_2, "Burden"))
  expect finding.comparison.verdict == :higher and finding.ruling == :solid
}

test "a sum follows a correction and a later paste" {
  var sheet = burdened(each(Format.all))
  sheet = corrected(sheet, 4, sheet.areas[0].key, entry.read_typed("700", "120"))
  expect shown(reloaded(sheet), [tract_1], "Rent-burdened") == ["1,000 ±136"]
  expect shown(reloaded(sheet), [tract_1], "Burden") == ["66.7% ±7.3 points"]

  sheet = with_sum(sheet_of_counts(transit), "Transit", ["Bus", "Rail"])
  sheet = Pasted.read("Area,Bus\nBirch,5 ±6\nElm,1 ±1").added_to(sheet)
  expect shown(sheet, ["Birch", "Elm"], "Transit") == ["15 ±10", "no data"]
  expect Pasted.read("Area,Transit\nAsh,1 ±1").added_to(sheet) fails Refusal {
    reason: "The sheet has a different kind of column called “Transit”.",
  }
}

test "a sum's parts can't be removed, and neither they nor it get another period or unit" {
  sheet = without_column(burdened(:screen), 6)
  expect without_column(sheet, each(1..=4)) fails Refusal {
    reason: "“Rent-burdened households” is worked out from this column. Remove that first.",
  }

  for id in 1..=5 {
    expect relabeled(sheet, id, "Renamed", "1999", :dollars).columns[id]
      == Column { ..sheet.columns[id], title: "Renamed" }
  }

  expect without_column(without_column(sheet, 5), 2).columns.size == 4
}

test "a sum needs two or more counts, and a name of its own" {
  var sheet = small_sheet()
  sheet.add_column("Rise", Formula { step: :change, first: 0, second: 1 })
  poor = "Poor people, 2023"
  for other in ["Poverty rate, 2023", "Median rent, 2023", "Rise, 2018 to 2023"] {
    expect refusal_of(sheet, [poor, other]) == "Only counts can be added, and “{other}” isn’t one."
  }

  expect refusal_of(sheet, [poor]) == "Tick two or more columns."
  expect refusal_of(sheet, [poor, "Residents, 2023"], title: " ") == "Give the sum a name."
  expect refusal_of(sheet, [poor, "Residents, 2023"], title: "residents")
    == "Another column has that name."
}

test "forty-six bands add up, and the arithmetic has them all" {
  var sheet = sheet_of_counts(each(Format.all).of(sex_by_age()))
  sheet.add_sum("Everyone", sheet.columns.filter(it => it.title.has(':')).map(it => it.id))
  expect shown(sheet, [tract_1], "Everyone") == ["460 ±34"]
  expect working_for(sheet, cell_at(sheet, tract_1, "Everyone"))
    == Working { estimate: "10{" + 10".repeat(45)}", margin: "√(5²{" + 5²".repeat(45)})" }
}

test "a part's gap is the sum's, and a zero's margin counts" {
  var sheet = with_sum(sheet_of_counts(transit), "Transit", ["Bus", "Rail", "Ferry"])
  sheet.combine("North", [Area("Ash"), Area("Birch")])
  sheet.combine("South", [Area("Ash"), Area("Cedar")])
  expect shown(sheet, ["Ash", "Birch", "Cedar", "North", "South"], "Transit")
    == ["40 ±27", "withheld", "60 no margin", "withheld", "100 no margin"]
  expect compare(sheet, ("Cedar", "Transit"), ("Ash", "Transit")).ruling == :untestable
  expect working_for(sheet, cell_at(sheet, "Birch", "Transit")) is none
  expect working_for(sheet, cell_at(sheet, "Cedar", "Transit"))
    == Working { estimate: "10 + 20 + 30", margin: "no margin" }

  expect as_csv(sheet, places_in(sheet), sheet.columns[3]).lines()[3..] == [
    "Cedar,Cedar,1st to 3rd of 3 areas,10,no margin,20,10,30,15,60,no margin",
    "Ash,Ash,1st to 3rd of 3 areas,0,12,0,12,40,21,40,27",
    "Birch,Birch,1st to 3rd of 3 areas,withheld,no margin,10,8,40,21,withheld,no margin",
  ]
}

const earlier = "Children, 2014–2018"
const later = "Children, 2019–2023"

fn two_periods(later_parts: [Str]) -> Sheet {
  var sheet =
    with_sum(sheet_of_counts(children), "Children", ["Boys, 2014–2018", "Girls, 2014–2018"])
  sheet = with_sum(sheet, "Children", later_parts.map(it => "{it}, 2019–2023").map(it => it[..]))
  sheet.add_column("Rise", Formula { step: :change, first: 7, second: 8 })
  sheet
}

test "a sum takes its parts' period, and can be an end of a change" {
  sheet = two_periods(["Girls", "Boys"])
  expect [earlier, later, "Rise"].flat_map(it => shown(sheet, ["Ash"], it))
    == ["300 ±50", "600 ±100", "+300 ±112"]
  expect compare(sheet, ("Ash", later), ("Ash", earlier)).ruling == :solid
}

test "parts of different periods, or with and without one, aren't added" {
  sheet = Pasted.read("Area,Cars\nAsh,9 ±1").added_to(sheet_of_counts(children))
  (one, other) = each(
    ("Boys, 2014–2018", "Girls, 2019–2023"),
    ("Boys, 2014–2018", "Cars"),
    ("Cars", "Boys, 2014–2018"),
  )
  expect refusal_of(sheet, [one, other])
    .starts_with("“{one}” and “{other}” don’t have the same period.")
}

const boys = "Male: Under 5 years"
const girls = "Female: Under 5 years"
const under_5 = "Children under 5"

fn young(format: Format) -> Sheet {
  with_sum(sheet_of_counts(format.of(young_children())), under_5, [boys, girls])
}

test "lines of different groups are added, directly or through a sum" {
  var sheet = young(each(Format.all))
  sheet.combine("Both", copy sheet.areas)
  expect shown(sheet, [tract_1, tract_2, "Both"], under_5) == ["300 ±50", "300 ±50", "600 ±71"]
  expect compare(sheet, (tract_1, under_5), (tract_2, under_5)).ruling == :too_close
  expect refusal_of(sheet, ["Male", "Female"]) == ""

  sheet = with_sum(sheet, "Nested", [under_5, "Male: 5 to 9 years"])
  sheet = with_sum(sheet, "Flat", ["Male: 5 to 9 years", girls, boys])
  expect shown(sheet, [tract_1], each("Nested", "Flat")) == ["500 ±130"]
}

test "a subtotal isn't added to its parts, nor a column to a sum that has it" {
  sheet = with_sum(young(each(Format.all)), "Little boys", [boys, "Male: 5 to 9 years"])
  (one, other, reason) = each(
    ("Male", boys, "“Male” includes “Male: Under 5 years”, so"),
    ("Total", "Female", "“Total” includes “Female”, so"),
    (under_5, "Female", "“Female” includes “Female: Under 5 years” (in “Children under 5”), so"),
    (under_5, boys, "“Male: Under 5 years” would be counted more than once: "),
    (under_5, "Little boys", "in “Little boys”"),
    (boys, boys, "more than once"),
  )
  expect refusal_of(sheet, [one, other]).contains(reason)
  expect refusal_of(sheet, [other, one]).contains(reason)
  expect sheet_with_vouching(sheet, [one, other]) fails Refusal { .. }
}

fn sheet_with_vouching(take sheet: Sheet, headings: [Str]) -> Sheet {
  parts = headings.map(it => id_of(sheet, it))
  sheet.add_sum("Sum", parts, is_vouched_for: true)
  sheet
}

test "a label outlasts shortening, renaming and a reload" {
  var pasted = Pasted.read(each(Format.all).of(young_children()))
  pasted.measures[2].title = "Boys"
  sheet = reloaded(relabeled(pasted.added_to(Sheet {}), 0, "Residents", "", :count))
  expect refusal_of(sheet, ["Male", "Boys"])
    .contains("“Male” includes “Boys” (pasted as “Male: Under 5 years”)")
  expect refusal_of(sheet, ["Residents", "Female"])
    .contains("“Residents” (pasted as “Total”) includes “Female”")
}

test "only a whole label and a colon show an overlap, whatever the capitals" {
  (headings, is_refused) = each(
    ("MALE,Male: Under 5 years", true),
    ("Ménage,MÉNAGE: Seul", true),
    ("TOTAL,Bus", true),
    ("Total 2023,Bus 2023", true),
    ("Male,Female: Under 5 years", false),
    ("Male: 5,Male: 50", false),
    ("Bus,Bus rapid transit", false),
    ("Total renters,Owners", false),
    ("Under 5 years,Under 18 years", false),
  )
  sheet = sheet_of_counts("Area,{headings}\nAsh,9 ±1,5 ±1")
  expect refusal_of(sheet, sheet.columns.map(it => it.heading()).map(it => it[..]))
      .contains("counted twice")
    == is_refused
}

test "columns with one label are added only once they're vouched for" {
  (format, label) = (each(Format.all), each("Below poverty level:", "Total:"))
  var sheet = Sheet {}
  for title in ["Asian poor", "Pacific Islander poor"] {
    var pasted = Pasted.read(format.of([line(0, label, "30 ±30; 40 ±40")]))
    pasted.measures[0].title = title
    sheet = pasted.added_to(sheet)
  }

  expect refusal_of(sheet, ["Asian poor", "Pacific Islander poor"]).starts_with("Check that")
  sheet = sheet_with_vouching(sheet, ["Asian poor", "Pacific Islander poor"])
  expect shown(sheet, [tract_1], "Sum") == ["60 ±42"]
}

test "a line that was saved without its colon is still taken for the same line" {
  var sheet = sheet_of_counts("Area,Male Under 5 years\nAsh,9 ±1")
  sheet = relabeled(sheet, 0, "Boys", "", :count)
  sheet = Pasted.read("Area,Male: Under 5 years\nAsh,9 ±1").added_to(sheet)
  expect refusal_of(sheet, ["Boys", "Male Under 5 years"]).starts_with("Check that")
}

fn is_doubted(finding: Finding) -> Bool {
  expect finding.comparison.verdict.is_clear()
  finding.ruling == :with_care and finding.text().contains("These are different measures.")
}

test "sums of different bands are different measures, and so are the ends of their change" {
  (parts, is_different) = each(
    (["Boys", "Girls", "Teens"][..], true),
    (["Boys", "Teens", "Residents"][..], true),
    (["Girls", "Boys"][..], false),
  )
  sheet = two_periods(parts)
  expect is_doubted(compare(sheet, ("Ash", earlier), ("Ash", later))) == is_different
  (to, from) = cell_at(sheet, "Ash", "Rise").ends() else panic("it's a change")
  expect Finding.find(sheet, places_in(sheet), to, from).map(it => is_doubted(it)) == is_different
}

test "two shares are different measures if their parts are, or their wholes" {
  var sheet = two_periods(["Boys", "Girls", "Teens"])
  for (title, first, second) in [
    ("Child share", 7, 2), ("Child share", 8, 6), ("Girl share", 1, 7), ("Girl share", 4, 8),
  ] {
    sheet.add_column(title, Formula { step: :share, first, second })
  }

  expect shown(sheet, ["Ash"], later) == ["700 ±125"]
  expect shown(sheet, ["Ash"], "Child share, 2014") == ["15.0% ±2.4 points"]
  expect shown(sheet, ["Ash"], "Child share, 2019") == ["35.0% ±6.0 points"]
  title = each("Child share", "Girl share")
  expect is_doubted(compare(sheet, ("Ash", "{title}, 2014"), ("Ash", "{title}, 2019")))
}

test "two places' changes get the caution on their ends, between sums or between shares" {
  var sheet = two_periods(["Boys", "Girls", "Teens"])
  sheet = Pasted.read(
    "{children.lines()[0]}\nBirch{",90 ±9".repeat(2)},900 ±9{",90 ±9".repeat(3)},900 ±9"
  ).added_to(sheet)
  sheet.add_column("Child share", Formula { step: :share, first: 7, second: 2 })
  sheet.add_column("Child share", Formula { step: :share, first: 8, second: 6 })
  sheet.add_column("Shift", Formula { step: :change, first: 10, second: 11 })
  heading = each("Rise", "Shift")
  expect is_doubted(compare(sheet, ("Ash", heading), ("Birch", heading)))
}

test "only the pasted columns' present titles count, however they're grouped or capitalized" {
  var sheet = sheet_of_counts(
    "Area,A 2010,B 2010,C 2010,a 2020,B 2020,D 2020\nAsh{",90 ±9".repeat(3)}{",50 ±9".repeat(3)}"
  )
  sheet = with_sum(sheet, "All", ["A, 2010", "B, 2010", "C, 2010"])
  sheet =
    with_sum(with_sum(sheet, "Some", ["a, 2020", "D, 2020"]), "All", ["Some, 2020", "B, 2020"])
  expect is_doubted(compare(sheet, ("Ash", "All, 2010"), ("Ash", "All, 2020")))
  sheet = relabeled(sheet, 5, "C", "", :count)
  expect compare(sheet, ("Ash", "All, 2010"), ("Ash", "All, 2020")).ruling == :solid
}
