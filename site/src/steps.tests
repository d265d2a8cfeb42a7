// Steps that the page's tests share.
import test_tabs { BrowserTab, css }

// The cell in a place's row, counting its figures from 1.
pub fn cell(place: Str, number: Int) -> Text {
  css("tr[data-place='{place}'] > :nth-child({number + 2}) .figure")
}

pub fn row(tab: BrowserTab, place: Str) -> List<Text> {
  tab.texts(css("tr[data-place='{place}'] .figure"))
}

pub fn is_dimmed(tab: BrowserTab, place: Str, number: Int) -> Bool {
  (tab.attribute(cell(place, number), "class") else "").contains("dimmed")
}

pub fn stamp(tab: BrowserTab) -> Text { tab.texts(css(".stamp")).join("|") }

pub fn sentence(tab: BrowserTab) -> Text { tab.texts(css(".sentence")).join("|") }

pub fn paste_table(tab: BrowserTab, text: Str) {
  tab.click("Paste data")
  tab.paste("Table", text)
  tab.click("Add to sheet")
}

pub fn start_new_sheet(tab: BrowserTab, text: Str) {
  tab.click("Paste data")
  tab.paste("Table", text)
  tab.click("Start a new sheet with this table")
  tab.click("Add to sheet")
}

pub fn problem(tab: BrowserTab) -> Text { tab.texts(css(".problem")).join("|") }

pub fn start_combining(tab: BrowserTab, places: [Str]) {
  for place in places { tab.click("Select {place}") }
  tab.click("Combine {places.size.with_noun("row")}")
}

pub fn save_neighborhood(tab: BrowserTab, name: Str) {
  tab.type("Name", name)
  tab.click("Save neighborhood")
}
