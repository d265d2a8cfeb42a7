import ../rules/place { places_in }
import ./fixtures { figures_of, refusal_of }

test "cells copied from a spreadsheet" {
  pasted =
    Pasted.read("Area\tRenters 2023\tMOE\tNote\r\nA, Ohio\t1,200\t±90\tok\r\n\r\nB, Ohio\t300\r\n")
  expect pasted.areas.map(it => it.name) == ["A, Ohio", "B, Ohio"] and pasted.unused == ["Note"]
  expect pasted.measures == [
    Measure {
      title: "Renters",
      label: "Renters",
      period: "2023",
      unit: :count,
      margins_from: "MOE",
      entries: [Figure(1200.0, 90.0), Figure(300.0, none)].map(it => Written(it, :bare, :bare)),
    },
  ]
}

test "a download from data.census.gov" {
  pasted = Pasted.read("""
    \u{feff}"GEO_ID","NAME","B25003_001E","B25003_001M","B25003_003E","B25003_003M",
    "Geography","Geographic Area Name","Estimate!!Total:","Margin of Error!!Total:","Estimate!!Total:!!Renter occupied","Margin of Error!!Total:!!Renter occupied",
    "1400000US39085200100","Census Tract 2001; Lake County; Ohio","1500","120","400","85",
    """)
  expect pasted.areas.map(it => it.name) == ["Census Tract 2001; Lake County; Ohio"]
  expect pasted.measures.map(it => it.title) == ["Total", "Renter occupied"]
  expect pasted.measures.map(it => it.figures()[0]) == [Figure(1500.0, 120.0), Figure(400.0, 85.0)]
}

test "a table with its places across the top" {
  pasted = Pasted.read("""
    "Label (Grouping)","Ohio!!Estimate","Ohio!!Margin of Error","Iowa!!Estimate","Iowa!!Margin of Error"
    "Total:","1,500","±120","900","*****"
    "\u{a0}\u{a0}Renter occupied","400","±85","-","**"
    """)
  expect pasted.areas.map(it => it.name) == ["Ohio", "Iowa"]
  expect pasted.measures.map(it => it.title) == ["Total", "Renter occupied"]
  expect pasted.measures[0].figures() == [Figure(1500.0, 120.0), Figure(900.0, 0.0)]
  expect pasted.measures[1].figures() == [Figure(400.0, 85.0), :missing(:withheld)]
}

test "margins are matched by heading, wherever they stand" {
  headings = each("GEOID,Town,Poor,All,All MOE,Poor MOE", "GEOID,NAME,povE,allE,allM,povM")
  expect figures_of("{headings}\n39,A,1,2,3,4") == [[Figure(1.0, 4.0)], [Figure(2.0, 3.0)]]
}

test "margins that could be either column's go to neither" {
  pasted = Pasted.read("Area,Poor,All,MOE 1,MOE 2\nA,1,2,3,4")
  expect pasted.measures.map(it => it.figures()[0]) == [Figure(1.0, none), Figure(2.0, none)]
  expect pasted.unused == ["MOE 1", "MOE 2"]
}

test "a row that's pasted twice is read once" {
  expect figures_of("Area,Poor\nA,5 ±1\nA,5 ±1") == [[Figure(5.0, 1.0)]]
  expect Pasted.read("Area,Poor\nA,5\nA,5").warnings
    == ["Leaves out 1 exact repeat of an earlier row."]
}

test "a table that would be misread is refused" {
  expect refusal_of("hello").starts_with("Paste a row of headings")
  expect refusal_of("A,5,1\nB,6,2").starts_with("The first row has figures")
  expect refusal_of("Area,Poor,MOE\nA,1,200,90").starts_with("The row for A has more cells")
  expect refusal_of("Area,Poor\nA,5\na,6").starts_with("There are two different rows for a.")
  expect refusal_of("Area,Poor\n,5") == "One row has figures but no name."
  expect refusal_of("Area,Mayor\nA,Lee") == "None of those columns has estimates in it."
  expect refusal_of("Area,Poor,poor\nA,1,2").starts_with("Two columns are called “Poor”")
}

test "a second paste is matched by name, and leaves gaps where it has no row" {
  first = Pasted.read("Area,Poor 2018\nA,1 ±1\nB,2 ±1").added_to(Sheet {})
  second = Pasted.read("Area,Poor 2023,Poor 2018\nC,5 ±1,3 ±1\nb,6 ±1,4 ±1")
  expect second.measures.map(it => second.count_replaced(it, first)) == [0, 1]

  sheet = second.added_to(first)
  expect places_in(sheet).map(it => it.figure(sheet, 0).value()) == [1.0, 4.0, 3.0]
  expect places_in(sheet).map(it => it.figure(sheet, 1).value()) == [none, 6.0, 5.0]
}

const scraps: List<Text> = [
  ",", ",", "\n", "\n", "\t", "\"", "Label", "A!!Estimate", "NAME", "MOE", "é", "12", "±", "2020",
  " ",
]

test "no text makes the reader panic" (picks: List<u8>) {
  _ = refusal_of(picks.map(pick => scraps[pick % scraps.size]).join(""))
}

test "a margin doesn't stray to another column" {
  headings = each("Area,Estimate,MOE,Renters,MOE", "Area,2018,MOE 2018,Renters 2018,MOE 2018")
  expect figures_of("{headings}\nA,1,2,3,4") == [[Figure(1.0, 2.0)], [Figure(3.0, 4.0)]]
  expect figures_of("Area,Poor 2018,Poor 2023,MOE 2018\nA,1,2,3")[1] == [Figure(2.0, none)]
}

test "counts with percentages for margins stay counts, and get no margin" {
  text = each(
    "Area,Homes,MOE\nA,1000,15%",
    "Area,Homes\nA,1000 ±15%",
    "Area,Homes,MOE (%)\nA,1000,15",
    "Area,Homes 2023,MOE 2023 pct\nA,1000,15",
    "Area,Homes,Percent Margin of Error\nA,1000,±15",
    "Area,Homes,Relative MOE\nA,1000,0.15",
  )
  expect Pasted.read(text).measures.map(it => it.unit) == [:count]
  expect figures_of(text) == [[:no_margin(1000.0)]]
}

test "a percentage's margin is in points, unless its heading says that it's relative" {
  text =
    each("Area,Poor,MOE\nA,20%,3%", "Area,Poor rate,MOE\nA,20,3%", "Area,Poor rate,MOE %\nA,20,3")
  expect figures_of(text) == [[Figure(20.0, 3.0)]]
  expect figures_of("Area,Poor,MOE as % of estimate\nA,20%,15%") == [[:no_margin(20.0)]]
}

test "a heading that only mentions a percentage or a relative keeps its margins" {
  headings = each(
    "Homes,MOE (90%)",
    "Other relative,Other relative MOE",
    "Estimate!!Rent is 30 percent or more,Margin of Error!!Rent is 30 percent or more",
    "Rent as a percentage of income,Rent as a percentage of income MOE",
  )
  measure = Measure { ..Pasted.read("Area,{headings}\nA,1000,15").measures[0], unit: :count }
  expect measure.figures() == [Figure(1000.0, 15.0)]
}

test "a second paste can't put another unit into a column" {
  counts = Pasted.read("Area,Poor\nA,500 ±40").added_to(Sheet {})
  expect Pasted.read("Area,Poor\nB,12% ±3%").added_to(counts) fails Refusal {
    reason: "The sheet has a different kind of column called “Poor”.",
  }
}

test "a paste can't give a second row a neighborhood's name" {
  var sheet = Pasted.read("Area,Homes\nAsh,1 ±1\nBirch,2 ±1").added_to(Sheet {})
  sheet.combine("North", copy sheet.areas)
  expect Pasted.read("Area,Homes\nnorth,9 ±1").added_to(sheet) fails Refusal {
    reason: "A neighborhood is already called “North”. Rename it, or take that row out of the table.",
  }

  longer = Pasted.read("Area\tHomes\nNorth, Ohio\t9 ±1").added_to(sheet)
  expect places_in(longer).map(it => it.name) == ["North", "Ash", "Birch", "North, Ohio"]
}

test "margins aren't given to a neighbor when the table shows that they're another column's" {
  text =
    each("Area,Poor 2018,Renters 2018,Poor MOE\nA,1,2,3", "Area,MOE,Poor,MOE,Renters\nA,3,1,4,2")
  expect figures_of(text) == [[:no_margin(1.0)], [:no_margin(2.0)]]
}

test "estimates with their margins in the cell aren't taken for margins, whatever their heading" {
  expect figures_of("Area,Poor,Homes ± MOE\nA,10,1204±87")
    == [[:no_margin(10.0)], [Figure(1204.0, 87.0)]]
  expect figures_of("Area,Poor\nA,12±3±4") == [[:no_margin(12.0)]]

  counts = Measure { ..Pasted.read("Area,Homes ± % MOE\nA,1000 ±15").measures[0], unit: :count }
  expect counts.figures() == [:no_margin(1000.0)]
}

type MarginPlace = nowhere | in_cell | under_one_heading | beside | named_beside | named_at_end

test "wherever a table puts its margins, an estimate gets its own or none" {
  places = [each(MarginPlace.all), each(MarginPlace.all), each(MarginPlace.all)]
  year = each("", " 2023")
  var columns = List<(Text, Text)>(), at_end = List<(Text, Text)>()
  for at, title in ["Poor", "Renters", "Cars"] {
    (heading, value, margin) = ("{title}{year}", "{100 + at}", "{10 + at}")
    match places[at] {
      :in_cell => columns.push((heading, "{value}±{margin}"))
      :under_one_heading => columns.push(("{heading} ± MOE", "{value}±{margin}"))
      else => columns.push((heading, value))
    }

    match places[at] {
      :beside => columns.push(("MOE", margin))
      :named_beside => columns.push(("{title} MOE", margin))
      :named_at_end => at_end.push(("{title} MOE", margin))
      else => {}
    }
  }

  columns += at_end
  read =
    figures_of("Area,{columns.map(it => it.0).join(",")}\nA,{columns.map(it => it.1).join(",")}")
  expect read.map(it => it[0].value()) == [100.0, 101.0, 102.0]
  for at, place in places {
    margin = read[at][0].margin()
    is_plain = place is :in_cell | :under_one_heading or (place != :nowhere and at_end.is_empty())
    expect margin == F64(10 + at) or (margin is none and not is_plain)
  }
}

test "margins whose heading names a survey go to estimates that could be from it" {
  (estimates, margin) = each(
    ("Poor", some(9.0)),
    ("Poor 2023", 9.0),
    ("Poor 2019-2023", 9.0),
    ("Poor 2023 ACS 5-year", 9.0),
    ("Poor 2023 1-year", none),
    ("Poor 2021 5-year", none),
  )
  expect figures_of("Area,{estimates},MOE 2023 5-year\nA,500,9") == [[Figure(500.0, margin)]]
}

// Detailed, collapsed, subject, profile and supplemental tables, and the decennial census's.
const table_ids: List<Text> = [
  "B19013", "B19013A", "B06004APR", "C17002", "S1901_C01", "DP03", "CP03_2023", "K201902", "P13",
  "PCT12",
]

test "whole numbers under a Bureau code can't reach a sheet in a unit that nobody chose" (
  table_at: u8,
  line: u8,
  is_lower_case: Bool,
  values: [u16; 2],
) {
  id = table_ids[table_at % table_ids.size]
  number = Int(line).zero_pad(3)
  code = each("{id}_{number}E", "{id}_{number}PE", "{id}_E{number}", "{id}{number}", "{id}e{line}0")
  title = each(code, "{code} 2023", "{code} (2023 5-year)", "Estimate {code}")
  text =
    "NAME,{if is_lower_case { title.lower_ascii() } else { title }}\nA,{values[0]}\nB,{values[1]}"
  expect refusal_of(text).starts_with("Choose a unit")
}

test "a label or a cell that tells the unit is still enough" {
  (title, cell, unit) = each(
    ("B19013_001E", "$52000", Unit.dollars),
    ("DP03_0009PE", "5%", :percent),
    ("B01002_001E", "41.2", :number),
    ("B19013_001E Median income", "52000", :dollars),
    ("B25003_003E Renters", "400", :count),
    ("Pop2020", "400", :count),
    ("Age18_24", "400", :count),
    ("K12", "400", :count),
  )
  expect Pasted.read("NAME,{title}\nA,{cell}").added_to(Sheet {}).columns[0].unit == unit
}

// One line of a data profile. `other` is a percentage that isn't the line's count.
type PercentCell = same | same_with_commas | same_with_sign | other
type PercentMargin = not_applicable | api_code | blank | given
data ProfileLine { count: u16, percent: PercentCell, margin: PercentMargin }

type ProfileLayout = on_screen | download | older_download | codes | lines_down | named_lines

fn ProfileLine.cells(self, is_marked_by_hand: Bool) -> Text {
  is_base = @percent is :same | :same_with_commas and @margin is :not_applicable | :api_code
  percent: Text = match @percent {
    _ if is_base and is_marked_by_hand => "(X)"
    :same => "{@count}"
    :same_with_commas => Int(@count).with_commas()
    :same_with_sign => "{@count}%"
    :other => "{@count}.5"
  }

  margin = ["(X)", "-888888888", "", "±4.5"][Int(@margin)]
  "{@count}\t±250\t{percent}\t{margin}"
}

fn profile(layout: ProfileLayout, a: Str, b: Str) -> Text {
  headings = match layout {
    :on_screen => "Ash!!Estimate\tAsh!!Margin of Error\tAsh!!Percent\tAsh!!Percent Margin of Error"
    :download => "Estimate!!WORK!!@\tMargin of Error!!WORK!!@\tPercent!!WORK!!@\tPercent Margin of Error!!WORK!!@"
    :older_download =>
      "Estimate!!@\tMargin of Error!!@\tPercent Estimate!!@\tPercent Margin of Error!!@"
    :codes => "DP03_000#E\tDP03_000#M\tDP03_000#PE\tDP03_000#PM"
    :lines_down => "Estimate\tMargin of Error\tPercent\tPercent Margin of Error"
    :named_lines => "@ 2023\tMOE\t@ (%) 2023\tMOE"
  }

  if layout is :on_screen | :lines_down { return "Label\t{headings}\nAdults\t{a}\nWorkers\t{b}" }

  first = headings.replace("@", "Adults").replace("#", "1")
  second = headings.replace("@", "Workers").replace("#", "2")
  "NAME\t{first}\t{second}\nAsh\t{a}\t{b}"
}

// Both columns of each line are given one unit, since a code has none.
fn as_percentages(text: Str) -> List<List<Figure>> {
  Pasted.read(text).measures.map(it => Measure { ..it, unit: :percent }.figures())
}

test "in any layout of a profile, just the counts that are repeated under Percent read as (X)" (
  a: ProfileLine,
  b: ProfileLine,
) {
  layout = each(ProfileLayout.all)
  text = profile(layout, a.cells(false), b.cells(false))
  expect Pasted.read(text) == Pasted.read(profile(layout, a.cells(true), b.cells(true)))

  withheld = as_percentages(text).sum(column => column.count(it => not it.has_value()))
  expect withheld == [a, b].count(line => line.cells(true) != line.cells(false))
}

test "a percentage that only equals another line's count is kept" {
  text = profile(each(ProfileLayout.all), "50\t±9\t40\t(X)", "40\t±9\t50\t(X)")
  expect as_percentages(text).all(column => column.all(it => it.has_value()))
}

test "a place that heads two different columns isn't read from just the later one" {
  expect refusal_of("Label,Ash!!Estimate,Ash!!Estimate\nHomes,1,2")
    == "Two different columns are headed “Ash!!Estimate”. Give each place a name of its own."
  expect figures_of("Label,Ash!!Estimate,Ash!!Estimate\nHomes,1,1") == [[:no_margin(1.0)]]
}

test "a heading that tells its unit isn't asked about" {
  (title, cells, unit) = each(
    ("Estimate!!Median gross rent", ["950", "950"], Unit.dollars),
    ("Estimate!!Median gross rent as a percentage of household income", ["31.0", "27.0"], :percent),
    ("Estimate!!Total:!!Income in the past 12 months below poverty level:", ["800", "800"], :count),
    ("Income", ["52000", "52000"], :dollars),
    ("Poverty rate", ["12", "12"], :percent),
    ("Paying over 30 percent", ["45.5", "45"], :percent),
  )
  expect Pasted.read("NAME,{title}\nA,{cells[0]}\nB,{cells[1]}").measures[0].unit == unit
}

test "a column keeps the label that its first table gave it" {
  var pasted = Pasted.read("Area,Estimate!!Total:!!Male:!!Under 5 years\nAsh,220 ±40")
  pasted.measures[0].title = "Boys"
  sheet = Pasted.read("Area,Boys\nBirch,90 ±30").added_to(pasted.added_to(Sheet {}))
  expect sheet.columns.map(it => (it.title, it.label)) == [("Boys", "Male: Under 5 years")]
}

test "a line with no label takes the title that it's given" {
  var pasted = Pasted.read("Label,Ash!!Estimate\n,220 ±40")
  pasted.measures[0].title = "Boys"
  expect pasted.added_to(Sheet {}).columns[0].label == "Boys"
}
