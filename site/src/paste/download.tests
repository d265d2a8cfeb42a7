import csv
import test_tabs { BrowserTab, css, open_tab }
import ../steps { paste_table, row, save_neighborhood, start_combining }

// What's copied from a spreadsheet that has opened the file. It reads digits as a number, and some
// spreadsheets hide the mark that keeps a cell as text.
fn copied_cells(file: Str, hides_marks: Bool) -> Text {
  rows = csv.rows(file, ',') catch _ { panic("the download is CSV") }
  rows.map(cells => "{cells.map(it => as_shown(it, hides_marks)).join("\t")}\r\n").join("")
}

fn as_shown(cell: Str, hides_marks: Bool) -> Text {
  if hides_marks and cell.strip_prefix("'") is some(text) { return text }
  if cell == "3-4" { return "4-Mar" }

  number = cell.to_int() else return cell
  if number >= 100_000_000_000 { "3.90852E+11" } else { "{number}" }
}

type Route = as_a_file | with_marks | without_marks

fn Route.carry(self, file: Str) -> Text {
  if self == :as_a_file { file } else { copied_cells(file, self == :without_marks) }
}

const tracts = ["Tract 1; Lake County; Ohio", "Tract 2; Lake County; Ohio"]

fn combine_the_tracts(tab: BrowserTab) {
  start_combining(tab, ["Tract 1", "Tract 2"])
  expect tab.texts(css(".alert")) == []
  save_neighborhood(tab, "East")
  expect row(tab, "East") == ["1,850 ±108"]
}

// Leaves the preview open.
fn download_and_paste(tab: BrowserTab, route: Route) {
  paste_table(
    tab,
    "Area,Poor 2018,MOE\n{tracts[0]},950,90\n{tracts[1]},900,60\nArts + Market,100,10",
  )
  combine_the_tracts(tab)
  tab.click("More")
  tab.click("Download as CSV")
  tab.paste("Paste data", route.carry(tab.downloads()[0].text()))
  expect tab.texts(css(".alert"))
    == ["Leaves out 1 neighborhood, which you can combine again: East."]
}

test "a download comes back as its areas, under their full names" with test_tabs {
  set_time_limit(120s)
  tab = open_tab("/")
  download_and_paste(tab, each(Route.as_a_file, Route.with_marks))
  tab.click("Start a new sheet with this table")
  tab.click("Add to sheet")
  expect tab.texts(css(".place")) == ["Tract 1", "Tract 2", "Arts + Market"]
  expect tab.texts(css(".figure")) == ["950 ±90", "900 ±60", "100 ±10"]
  expect tab.attribute(css("tr[data-place='Tract 1'] .place"), "data-tip") == tracts[0]
  combine_the_tracts(tab)
}

test "a download adds nothing to the sheet that it came from" with test_tabs {
  set_time_limit(120s)
  tab = open_tab("/")
  download_and_paste(tab, each(Route.as_a_file, Route.with_marks))
  tab.click("Add to sheet")
  expect tab.texts(css(".summary")) == []
  expect tab.texts(css(".place")) == ["East", "Tract 1", "Tract 2", "Arts + Market"]
  expect tab.texts(css(".figure")) == ["1,850 ±108", "950 ±90", "900 ±60", "100 ±10"]
}
