// Tables whose first two columns might each name the places.
import test_tabs { BrowserTab, css, open_tab }
import ../rules/refusal { Refusal }
import ../steps { problem, sentence }
import ./draft { Draft }
import ./naming { Question }
import ./pasted { Pasted }

const question = "Choose which column names the places."

fn residents(headings: Str, first: Str, second: Str) -> Text {
  "{headings},Residents 2023,MOE\n{first},232000,900\n{second},95000,700"
}

const seats = residents("County,County seat", "Lake County,Painesville", "Geauga County,Chardon")
const zip_codes = residents("ZIP,Town", "44060,Mentor", "44077,Painesville")

fn expect_to_be_asked(tab: BrowserTab, options: [Text]) {
  tab.click("Add to sheet")
  expect problem(tab) == question
  expect tab.texts(css(".naming label")) == options
}

test "a county's figure isn't printed as its seat's" with test_tabs {
  tab = open_tab("/")
  tab.paste("Paste data", seats)
  expect_to_be_asked(tab, ["County, such as “Lake County”", "County seat, such as “Painesville”"])
  tab.click("County, such as “Lake County”")
  expect tab.texts(css(".summary")) == ["Found 2 places and 1 column. Not used: County seat."]
  tab.click("Add to sheet")
  tab.click("Ranks")
  expect sentence(tab)
    == "In 2023, the number of residents in Lake County (about 232,000, ±900) was the higher of the 2 areas, according to census survey estimates."
}

test "an answer outlasts a mended figure, but not other headings" with test_tabs {
  tab = open_tab("/")
  tab.paste("Paste data", seats)
  tab.click("County, such as “Lake County”")
  tab.type("Table", seats.replace("95000", "96000"))
  expect tab.is_checked("County, such as “Lake County”")

  tab.type("Table", zip_codes)
  expect_to_be_asked(tab, ["ZIP, such as “44060”", "Town, such as “Mentor”"])
  expect not tab.is_checked("ZIP, such as “44060”")
  tab.click("Town, such as “Mentor”")
  tab.click("Add to sheet")
  expect tab.texts(css(".place")) == ["Mentor", "Painesville"]
}

test "only the chosen column's repeats or blanks refuse a table" with test_tabs {
  (text, bad, refusal, good) = each(
    (
      residents("County,Region", "Lake County,North", "Geauga County,North"),
      "Region, such as “North”",
      "There are two different rows for North. Give each place one row, with a name of its own.",
      "County, such as “Lake County”",
    ),
    (
      residents("Place,Notes", "Lake County,", "Geauga County,Revised"),
      "Notes, such as “Revised”",
      "One row has figures but no name.",
      "Place, such as “Lake County”",
    ),
  )
  tab = open_tab("/")
  tab.paste("Paste data", text)
  expect tab.texts(css(".alert")) == []
  tab.click(good)
  tab.type("Name of column 1", "People")
  tab.click(bad)
  expect tab.texts(css(".alert")) == [refusal]
  tab.click(good)
  tab.click("Add to sheet")
  expect tab.texts(css(".place")) == ["Lake County", "Geauga County"]
  expect tab.texts(css(".column-header")) == ["People 2023"]
}

test "other tables are named with no question" {
  (headings, cells, name) = each(
    ("GEOID,Label", "39085,Lake County", "Lake County"),
    ("Geography,Label", "0500000US39085,Lake County", "Lake County"),
    ("Area,Side of town", "Ash,East", "Ash"),
    ("State,County", "Ohio,Lake County", "Lake County; Ohio"),
    ("County,City", "Lake County,Mentor", "Mentor; Lake County"),
    ("GEO_ID,NAME", "0500000US39085,Lake County; Ohio", "Lake County; Ohio"),
    ("GEO_ID,NAME", "610U800US39ZZZ,Districts not defined", "Districts not defined"),
  )
  expect Pasted.read("{headings},Poor\n{cells},1").areas.map(it => it.name) == [name]
}

test "numbers under ZIP or Year aren't figures, but those under Ward are" with test_tabs {
  (second, summary) = each(
    ("ZIP", "Found 2 places and 1 column. Not used: ZIP."),
    ("Year", "Found 2 places and 1 column. Not used: Year."),
    ("Ward", "Found 2 places and 2 columns."),
  )
  tab = open_tab("/")
  tab.paste("Paste data", residents("Area,{second}", "Ash,1", "Birch,2"))
  expect tab.texts(css(".summary")) == [summary]
  if second == "Ward" {
    expect tab.value("Unit of column 1") == "count"
    expect tab.texts(css(".measures small"))[0] == "2 with no margin."
  }
}

test "beside words, a tract's number is asked about, a ward's is used, and a year is skipped" {
  expect Pasted.read(residents("Tract,Member", "1,Jones", "2,Diaz")) fails Refusal {
    reason: question,
  }

  wards = Pasted.read(residents("Ward,Member", "1,Jones", "2,Diaz"))
  years = Pasted.read(residents("Year,Member", "2023,Jones", "2023,Diaz"))
  expect wards.areas.map(it => it.name) == ["1", "2"]
  expect years.areas.map(it => it.name) == ["Jones", "Diaz"]
}

test "a column with no heading, or with no names, can still be told apart" with test_tabs {
  tab = open_tab("/")
  tab.paste("Paste data", seats.replace("County seat", ""))
  county = "County, such as “Lake County”"
  expect_to_be_asked(tab, [county, "Column 2, such as “Painesville”"])
  tab.type("Table", residents("County,Name", "Lake County,", "Geauga County,"))
  expect_to_be_asked(tab, [county, "Name, which is blank"])
}

// What a table may begin with. Some of these say whose figures a row has, and the rest don't.
table First    | heading: Str  | cell: Str        | is_a_place: Bool {
  state        | "State"       | "Ohio"           | true
  state_code   | "state"       | "39"             | true
  county       | "COUNTY"      | "Lake County"    | true
  tract        | "Tract"       | "2001.01"        | true
  block_group  | "Block_Group" | "2"              | true
  place        | "Place"       | "Shore CDP"      | true
  zip_code     | "ZIP"         | "44060"          | true
  zcta         | "ZCTA"        | "860Z200US44060" | true
  ward         | "Ward"        | "3"              | true
  area         | "Area"        | "Ash"            | true
  geography    | "Geography"   | "Tract 7"        | true
  worded_id    | "ID"          | "Doña Ana"       | true
  geoid        | "GEOID"       | "39085"          | false
  bureau_code  | "Geography"   | "0500000US39085" | false
  own_code     | "ID"          | "N-01"           | false
  missing_code | "FIPS"        | "N/A"            | false
  year         | "Year"        | "2019-2023"      | false
}

const second_headings: List<Text> = ["Largest city", "Neighborhood", "Notes", "City", "Name"]

// Columns further along that may join in a name.
table Further | heading: Str | cell: Str {
  state       | "State"      | "Iowa"
  county      | "County"     | "Pine County"
  tract       | "Tract"      | "Tract 99"
}

fn one_row(first: First, second_heading: Str, further: Set<Further>) -> Text {
  var headings = "{first.heading},{second_heading},Poor", cells = "{first.cell},Mentor,500"
  for column in further {
    if first.heading.lower_ascii() == column.heading.lower_ascii() { continue }
    headings.add(",{column.heading}")
    cells.add(",{column.cell}")
  }

  "{headings}\n{cells}"
}

test "a place in the first column is never passed over unasked" (further: Set<Further>) {
  first = each(First.all)
  pasted = Pasted.read(one_row(first, each(second_headings), further)) catch e {
    expect first.is_a_place and e.reason == question
    return
  }

  if first.is_a_place { expect pasted.areas[0].name.contains(first.cell) }
}

fn answering(text: Str, chosen: Size) -> Pasted {
  Draft(text, answered: Question { ..Draft(text).question, chosen }).pasted()
}

test "once she answers, a row has the name that she was shown, and the same figures" (
  further: Set<Further>,
) {
  first = each(First.all)
  text = one_row(first, each(second_headings), further)
  for at, candidate in Draft(text).question.candidates {
    pasted = answering(text, at)
    expect pasted.areas[0].name == candidate.example
    expect pasted.areas[0].name.contains([first.cell, "Mentor"][at])
    expect not pasted.areas[0].name.contains(["Mentor", "{first.cell};"][at])
    expect pasted.measures.last()?.figures() == [:no_margin(500.0)]
  }
}

test "a chosen first column is joined by the areas around it, and by none inside it" {
  (headings, cells, name) = each(
    ("County,County seat,State", "Lake County,Painesville,Ohio", "Lake County; Ohio"),
    ("State,Largest city,County", "Ohio,Columbus,Franklin County", "Ohio"),
    ("ZIP,City,State", "44060,Mentor,Ohio", "44060"),
    ("Tract,Name", "101,Downtown", "101"),
  )
  expect answering("{headings},Poor\n{cells},1", 0).areas[0].name == name
}
