// The page's own download, pasted back.
import csv
import test_tabs { BrowserTab, css, open_tab }
import ../rules/place { places_in }
import ../rules/fixtures { small_sheet }
import ../rules/refusal { Refusal }
import ../rules/sheet { Sheet }
import ../rules/spreadsheet { as_csv }
import ../steps { paste_table, row, save_neighborhood, start_combining }
import ./pasted { Pasted }

// What's copied from a spreadsheet that has opened the file. It reads digits as a number, and some
// spreadsheets hide the mark that keeps a cell as text.
fn copied_cells(file: Str, hides_marks: Bool) -> Text {
  rows = csv.rows(file, ',') catch _ { panic("the download is CSV") }
  rows.map(cells => "{cells.map(it => as_shown(it, hides_marks)).join("\t")}\r\n").join("")
}

fn as_shown(cell: Str, hides_marks: Bool) -> Text {
  unmarked = csv.unescape_formula(cell)
  if hides_marks and unmarked != cell { return unmarked }
  if cell == "3-4" { return "4-Mar" }

  number = cell.to_int() else return cell
  if number >= 100_000_000_000 { "3.90852E+11" } else { "{number}" }
}

type Route = as_a_file | with_marks | without_marks

fn Route.carry(self, file: Str) -> Text {
  if self == :as_a_file { file } else { copied_cells(file, self == :without_marks) }
}

const tracts = ["Tract 1; Lake County; Ohio", "Tract 2; Lake County; Ohio"]

fn combine_the_tracts(tab: BrowserTab) {
  start_combining(tab, ["Tract 1", "Tract 2"])
  expect tab.texts(css(".alert")) == []
  save_neighborhood(tab, "East")
  expect row(tab, "East") == ["1,850 ±108"]
}

// Leaves the preview open.
fn download_and_paste(tab: BrowserTab, route: Route) {
  paste_table(
    tab,
    "Area,Poor 2018,MOE\n{tracts[0]},950,90\n{tracts[1]},900,60\nArts + Market,100,10",
  )
  combine_the_tracts(tab)
  tab.click("More")
  tab.click("Download as CSV")
  tab.paste("Paste data", route.carry(tab.downloads()[0].text()))
  expect tab.texts(css(".alert"))
    == ["Leaves out 1 neighborhood, which you can combine again: East."]
}

test "a download comes back as its areas, under their full names" with test_tabs {
  set_time_limit(120s)
  tab = open_tab("/")
  download_and_paste(tab, each(Route.as_a_file, Route.with_marks))
  tab.click("Start a new sheet with this table")
  tab.click("Add to sheet")
  expect tab.texts(css(".place")) == ["Tract 1", "Tract 2", "Arts + Market"]
  expect tab.texts(css(".figure")) == ["950 ±90", "900 ±60", "100 ±10"]
  expect tab.attribute(css("tr[data-place='Tract 1'] .place"), "data-tip") == tracts[0]
  combine_the_tracts(tab)
}

test "a download adds nothing to the sheet that it came from" with test_tabs {
  set_time_limit(120s)
  tab = open_tab("/")
  download_and_paste(tab, each(Route.as_a_file, Route.with_marks))
  tab.click("Add to sheet")
  expect tab.texts(css(".summary")) == []
  expect tab.texts(css(".place")) == ["East", "Tract 1", "Tract 2", "Arts + Market"]
  expect tab.texts(css(".figure")) == ["1,850 ±108", "950 ±90", "900 ±60", "100 ±10"]
}

test "a table that only begins like a download is asked about, and loses no row" {
  expect Pasted.read("Place,Made of,Poor\nEast,Ash + Birch,5") fails Refusal {
    reason: "Choose which column names the places.",
  }
}

test "a download that has been cut down to its neighborhoods is refused" {
  text = "Place,Made of,Plausible ranks by Poor,Poor\nEast,Ash + Birch,1st of 1 neighborhood,5"
  expect Pasted.read(text) fails Refusal {
    reason: "This has only neighborhoods. Paste their areas’ rows too.",
  }
}

test "a formula comes back as plain figures, and can't be pasted over itself" {
  sheet = small_sheet()
  pasted = Pasted.read(as_csv(sheet, places_in(sheet), sheet.columns[0]))
  fresh = pasted.added_to(Sheet {})
  expect fresh.columns.map(it => it.heading()) == sheet.columns.map(it => it.heading())
  expect fresh.columns.all(it => it.is_pasted())
  expect pasted.added_to(sheet) fails Refusal {
    reason: "The sheet has a different kind of column called “Poverty rate, 2023”.",
  }
}

// Names that are shortened, look like neighborhoods, or would be changed by a spreadsheet.
const area_names: List<Text> = [
  "Ash", "Arts + Market", "Ash + Birch", "Old neighborhood", "Tract 1; Lake County; Ohio",
  "Tract 1; Pine County; Ohio", "Tract 2, Lake County, Ohio", "Cleveland, OH Metro Area", "01001",
  "390852001001", "3-4", "=Shore", "Flats, -East", "'Ewa Beach", "The \"Flats\"", "Citywide",
  "Statewide",
]

const neighborhood_names: List<Text> = [
  "East", "Birch + Cedar", "+North", "7", "South, lower", "West", "Harbor",
]

type Filling = both | only_a_value | withheld
data Drawn { name: u8, value: u16, margin: u8, filling: Filling }
type DrawnRows = List<Drawn> where 1 <= it.size <= 12

fn drawn_sheet(rows: [Drawn], groups: [List<u8>]) -> Sheet {
  var text = "Area\tPoor 2014-2018\t+65 2023", seen = Set<Text>()
  for drawn in rows {
    name = area_names[drawn.name % area_names.size]
    figure: Text = match drawn.filling {
      :both => "{drawn.value} ±{drawn.margin}"
      :only_a_value => "{drawn.value}"
      :withheld => "N"
    }

    if seen.add(name) { text.add("\n{name}\t{drawn.margin} ±1\t{figure}") }
  }

  var sheet = Pasted.read(text).added_to(Sheet {})
  for at, group in groups {
    picked = group.map(it => sheet.areas[it % sheet.areas.size])
    name = neighborhood_names[at % neighborhood_names.size]
    sheet.combine(name, picked, is_vouched_for: true) catch _ { continue }
  }

  sheet
}

test "any download gives back just its sheet's areas, and names what it leaves out" (
  rows: DrawnRows,
  groups: List<List<u8>>,
  route: Route,
) {
  sheet = drawn_sheet(rows, groups)
  pasted = Pasted.read(route.carry(as_csv(sheet, places_in(sheet), sheet.columns[0])))
  expect pasted.added_to(sheet) == sheet

  fresh = pasted.added_to(Sheet {})
  expect fresh.areas.sorted_by(it => it.key) == sheet.areas.sorted_by(it => it.key)
  expect fresh.columns == sheet.columns
  expect pasted.warnings.size == min(sheet.neighborhoods.size, 1)
  for neighborhood in sheet.neighborhoods { expect pasted.warnings[0].contains(neighborhood.name) }
}
