// Steps that the page's tests share.
import test_tabs { BrowserTab, css, role }

// The cell in a place's row, counting its figures from 1.
pub fn cell(place: Str, number: Int) -> Text {
  css("tr[data-place='{place}'] > :nth-child({number + 2}) .figure")
}

pub fn row(tab: BrowserTab, place: Str) -> List<Text> {
  tab.texts(css("tr[data-place='{place}'] .figure"))
}

pub fn is_dimmed(tab: BrowserTab, place: Str, number: Int) -> Bool {
  (tab.attribute(cell(place, number), "class") else "").contains("dimmed")
}

pub fn stamp(tab: BrowserTab) -> Text { tab.texts(css(".stamp")).join("|") }

pub fn sentence(tab: BrowserTab) -> Text { tab.texts(css(".sentence")).join("|") }

pub fn paste_table(tab: BrowserTab, text: Str) {
  tab.click("Paste data")
  tab.paste("Table", text)
  tab.click("Add to sheet")
}

pub fn start_new_sheet(tab: BrowserTab, text: Str) {
  tab.click("Paste data")
  tab.paste("Table", text)
  tab.click("Start a new sheet with this table")
  tab.click("Add to sheet")
}

pub fn problem(tab: BrowserTab) -> Text { tab.texts(css(".problem")).join("|") }

pub fn start_combining(tab: BrowserTab, places: [Str]) {
  for place in places { tab.click("Select {place}") }
  tab.click("Combine {places.size.with_noun("row")}")
}

pub fn save_neighborhood(tab: BrowserTab, name: Str) {
  tab.type("Name", name)
  tab.click("Save neighborhood")
}

// For a table that the preview asks about.
pub fn paste_counts(tab: BrowserTab, text: Str) {
  tab.paste("Paste data", text)
  tab.type("Unit, for columns that have none", "count")
  tab.click("Add to sheet")
}

pub fn add_share(tab: BrowserTab, of_part: Str, of_whole: Str, name: Str = "") {
  tab.click("Add column")
  tab.type("Part", of_part)
  tab.type("Whole", of_whole)
  if not name.is_empty() { tab.type("Name", name) }
  tab.click("Add to sheet")
}

pub fn add_change(tab: BrowserTab, kind: Str, earlier: Str, later: Str) {
  tab.click("Add column")
  tab.click(kind)
  tab.type("Earlier", earlier)
  tab.type("Later", later)
  tab.click("Add to sheet")
}

// A column's box in the form for a sum.
pub fn part(heading: Str) -> Text { role(:checkbox, heading) }

pub fn start_sum(tab: BrowserTab, headings: [Str]) {
  tab.click("Add column")
  tab.click("Sum")
  for heading in headings { tab.click(part(heading)) }
}

pub fn save_sum(tab: BrowserTab, name: Str) {
  tab.type("Name", name)
  tab.click("Add to sheet")
}
