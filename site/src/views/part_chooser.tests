// Making a sum on the page. rules/sums.tests has the rest of its rules.
import test_tabs { BrowserTab, css, open_blank_tab, open_tab }
import ../paste/bureau { Format, download, line, on_screen, sex_by_age }
import ../rules/fixtures { rent_burden, transit, young_children }
import ../steps {
  add_change, add_share, cell, is_dimmed, part, paste_counts, paste_table, problem, row, save_sum,
  stamp, start_new_sheet, start_sum,
}

with test_tabs

const tract_1 = "Census Tract 1"
const tract_2 = "Census Tract 2"

fn alert(tab: BrowserTab) -> Text { tab.texts(css("dialog .alert")).join("|") }
fn offered(tab: BrowserTab) -> List<Text> { tab.texts(css(".choices label")) }
fn preview(tab: BrowserTab) -> List<Text> { tab.texts(css(".preview p")) }

test "a sum is previewed, leads the sheet, and is saved, used and undone" {
  set_time_limit(120s)
  tab = open_tab("/")
  paste_counts(tab, on_screen(rent_burden()))
  start_sum(tab, ["30.0 to 34.9 percent"])
  expect alert(tab) == "Tick two or more columns." and preview(tab) == []
  tab.click("Tick all")
  tab.click(part("Total"))
  expect alert(tab) == "" and preview(tab) == ["{tract_1} 900 ±136", "{tract_2} 380 ±78"]
  expect tab.has_text(css("dialog"), "Labels can’t show every overlap")
  tab.click("Add to sheet")
  expect problem(tab) == "Give the sum a name."
  save_sum(tab, "Rent-burdened households")
  tab.click("Undo")
  expect row(tab, tract_2)[0] == "1,200 ±90"
  tab.click("Redo")
  tab.reload()
  expect row(tab, tract_2)[0] == "380 ±78"
  expect not is_dimmed(tab, tract_2, 1) and is_dimmed(tab, tract_2, 3)

  add_share(tab, "Rent-burdened households", "Total")
  tab.click(cell(tract_1, 2))
  tab.click(cell(tract_2, 2))
  expect row(tab, tract_1)[1] == "60.0% ±7.7 points" and stamp(tab) == "Solid enough to print"
}

test "only counts and sums are offered, by their full headings" {
  tab = open_tab("/")
  add_change(tab, "Change", "Residents, 2014–2018", "Residents, 2019–2023")
  start_sum(tab, ["Residents, 2014–2018", "People in poverty, 2019–2023"])
  expect alert(tab).contains("don’t have the same period")
  tab.click(part("Residents, 2014–2018"))
  tab.click(part("Residents, 2019–2023"))
  save_sum(tab, "Both")
  start_sum(tab, [])
  expect offered(tab) == [
    "People in poverty, 2014–2018", "Residents, 2014–2018", "People in poverty, 2019–2023",
    "Residents, 2019–2023", "Both, 2019–2023",
  ]
}

test "an overlap is refused at once, though its columns were shortened and renamed" {
  set_time_limit(120s)
  tab = open_tab("/")
  tab.paste("Paste data", each(Format.all).of(young_children()))
  tab.type("Name of column 3", "Boys")
  tab.click("Add to sheet")
  tab.click("Total")
  tab.click("Rename")
  tab.type("Name", "Residents")
  tab.click("Save column")
  tab.reload()

  start_sum(tab, ["Male", "Boys"])
  expect alert(tab)
    == "Going by their labels, “Male” includes “Boys” (pasted as “Male: Under 5 years”), so people would be counted twice."
  tab.click("Tick none")
  for heading in ["Residents", "Female"] { tab.click(part(heading)) }
  expect alert(tab).contains("“Residents” (pasted as “Total”) includes “Female”")
  save_sum(tab, "Too many")
  expect problem(tab) == alert(tab) and preview(tab) == [] and tab.is_disabled("Undo")
}

test "columns with one label need vouching for, and again when the ticks change" {
  set_time_limit(120s)
  tab = open_tab("/")
  for name in ["Asian poor", "Pacific Islander poor"] {
    tab.paste("Paste data", download([line(0, "Below poverty level:", "30 ±30; 40 ±40")]))
    tab.type("Name of column 1", name)
    tab.click("Add to sheet")
  }

  start_sum(tab, ["Asian poor", "Pacific Islander poor"])
  expect alert(tab).contains("“Asian poor” (pasted as “Below poverty level”), “Pacific Islander")
  vouch = "I’ve checked that these count different people"
  tab.click(vouch)
  for _ in 0..2 { tab.click(part("Asian poor")) }
  save_sum(tab, "Poor")
  expect problem(tab).starts_with("Check that these columns") and preview(tab) == []
  tab.click(vouch)
  tab.click("Add to sheet")
  expect row(tab, tract_1) == ["60 ±42", "30 ±30", "30 ±30"]
}

test "bands are found and ticked among 49 columns, on a phone" {
  set_time_limit(120s)
  tab = open_blank_tab()
  tab.add_touch_screen()
  tab.visit("/")
  tab.resize(each(320, 390), 640)
  tab.paste("Paste data", on_screen(sex_by_age()))
  tab.click("Tick all")
  tab.click("Add to sheet")
  start_sum(tab, ["Total", "Female: 85 years and over"])
  refusal = tab.bounding_box(css("dialog .alert"))
  expect refusal.y + refusal.height <= tab.bounding_box(css("dialog footer")).y
  expect offered(tab).size == 49 and not tab.overflows_horizontally(css("dialog"))

  tab.click("Tick none")
  tab.type("Name", "Everyone")
  tab.type("Find a column", "under 5")
  expect offered(tab) == ["Male: Under 5 years", "Female: Under 5 years"]
  tab.click("Tick these")
  tab.type("Find a column", "year")
  tab.press_in("Find a column", "enter")
  expect tab.texts(css(".ticked")) == ["2 ticked: Male: Under 5 years, Female: Under 5 years"]
  tab.click("Tick these")
  tab.click("Add to sheet")
  expect row(tab, tract_1)[0] == "460 ±34"
}

test "ticks don't pass to the columns of a sheet that another tab has started" {
  tab = open_tab("/")
  paste_table(tab, transit)
  start_sum(tab, ["Bus", "Rail"])
  other = open_tab("/")
  start_new_sheet(other, "Area,Cars,Vans\nAsh,900 ±50,9 ±5")
  save_sum(tab, "Transit")
  expect problem(tab).contains("another tab") and row(other, "Ash") == ["900 ±50", "9 ±5"]
}
