import test_tabs { BrowserTab, becomes_true, css, open_tab, role, wait }
import ./steps { cell, is_dimmed, paste_table, row, sentence }

with test_tabs

test "the sample's neighborhoods carry their margins through every column" {
  tab = open_tab("/")
  expect tab.texts(css(".column-header"))[..4] == [
    "Poverty rate 2014–2018",
    "Poverty rate 2019–2023",
    "Change in poverty rate 2014–2018 to 2019–2023",
    "People in poverty 2014–2018",
  ]
  expect row(tab, "Millrace") == [
    "23.4% ±3.8 points",
    "31.1% ±4.0 points",
    "+7.6 points ±5.5 points",
    "2,963 ±502",
    "12,645 ±666",
    "3,987 ±563",
    "12,838 ±709",
    "can’t add",
  ]
}

test "what's withheld or has no margin says so, and is never a zero" {
  tab = open_tab("/")
  expect row(tab, "Tract 501")[1..3] == ["withheld", "withheld"]
  expect row(tab, "Tract 403")[1..3] == ["17.0% no margin", "+1.6 points no margin"]
}

test "shaky figures, missing margins and unclear changes are dimmed" {
  tab = open_tab("/")
  expect is_dimmed(tab, "Tract 203", 2)
    and is_dimmed(tab, "Tract 403", 2)
    and is_dimmed(tab, "Fairground", 3)
  expect not is_dimmed(tab, "Tract 202", 2) and not is_dimmed(tab, "Millrace", 3)
}

test "the search finds places by name" {
  tab = open_tab("/")
  tab.type("Find a place", "tract 30")
  expect tab.texts(css(".place")) == ["Tract 301", "Tract 302"]
  tab.type("Find a place", "nowhere")
  expect tab.is_visible("No place has that name.")
}

test "the keys move among the figures, pick them and undo" {
  tab = open_tab("/")
  tab.focus(cell("Fairground", 1))
  for key in ["right", "enter", "down", "enter"] { tab.press(key) }
  expect sentence(tab)
    .contains("Fairground (about 18.2%, ±3.4 points) was lower than that in Tract 101")
  tab.press("escape")
  expect sentence(tab) == ""
  tab.click(role(:button, "99%"))
  tab.press("ctrl+z")
  expect tab.attribute(role(:button, "90%"), "aria-pressed") == "true"
}

test "the page fits a phone, and leads down to the sentence" {
  tab = open_tab("/")
  tab.resize(390, 700)
  expect not tab.overflows_horizontally(css("html"))
  tab.click("Solid enough to print: read the sentence ↓")
  expect becomes_true(2s, () => tab.bounding_box(css(".sentence")).y < 400.0)
}

test "random use never breaks the page" {
  set_time_limit(180s)
  open_tab("/").run_random_steps(80)
}

test "Escape from a menu or a dialog leaves the picks alone" {
  tab = open_tab("/")
  for opener in ["More", "Add column"] {
    tab.click(opener)
    tab.press("escape")
    expect sentence(tab).contains("Millrace")
  }
}

test "the arrow keys reach a figure that was found by a search" {
  tab = open_tab("/")
  tab.type("Find a place", "tract 30")
  tab.focus(cell("Tract 301", 1))
  tab.press("right")
  expect tab.is_focused(cell("Tract 301", 2))
}

fn walk_the_rows(tab: BrowserTab) {
  shown = tab.texts(css(".place"))
  tab.focus(cell(shown[0], 1))
  tab.press("right")
  for place in shown {
    expect tab.is_focused(cell(place, 2))
    tab.press("down")
  }

  tab.press("up")
  expect tab.is_focused(cell(shown[shown.size - 2], 2))
}

test "the arrow keys walk the rows as they're shown, whatever is sorted, found or folded" {
  set_time_limit(120s)
  tab = open_tab("/")
  paste_table(tab, "Area,Homes,Cars\nTotal,9,9\nAsh,1,1\nBirch,3,3\nCedar,2,2\nAspen,4,4")
  walk_the_rows(tab)
  tab.type("Find a place", "a")
  walk_the_rows(tab)
  tab.click("Homes")
  tab.click("Sort, largest first")
  walk_the_rows(tab)
  tab.type("Find a place", "")
  walk_the_rows(tab)
  tab.click("Wider areas and totals 1")
  walk_the_rows(tab)
}
