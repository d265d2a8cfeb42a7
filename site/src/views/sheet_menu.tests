import test_tabs { css, open_tab }
import ../steps { paste_table, row, save_neighborhood, start_combining }

with test_tabs

test "the download has the ranks, and words where a blank would pass for zero" {
  tab = open_tab("/")
  paste_table(tab, "Area,Homes\nAsh,100 ±30\nBirch,N\nCedar,155 ±40")
  start_combining(tab, ["Ash", "Cedar"])
  save_neighborhood(tab, "North")
  tab.click("More")
  tab.click("Download as CSV")
  expect tab.downloads()[0].text().replace("\u{feff}", "").lines() == [
    "Place,Made of,Plausible ranks by Homes,Homes,Homes MOE",
    `"North","Ash + Cedar","1st of 1 neighborhood","255","50"`,
    "Cedar,Cedar,1st to 2nd of 3 areas,155,40",
    "Ash,Ash,2nd to 3rd of 3 areas,100,30",
    "Birch,Birch,1st to 3rd of 3 areas,withheld,no margin",
  ]
}

test "a reporter's own sheet is replaced only if she agrees" {
  tab = open_tab("/")
  paste_table(tab, "Area,Homes\nAsh,100 ±30")
  for answer in ["Cancel", "Replace"] {
    expect row(tab, "Ash") == ["100 ±30"]
    tab.click("More")
    tab.click("Start an empty sheet")
    tab.click(answer)
  }

  tab.click("Try the sample")
  expect row(tab, "Millrace").size == 8
}

test "a saved sheet that can't be read is reported" {
  tab = open_tab("/")
  tab.store(:local, "sheet", "\{broken")
  tab.reload()
  expect tab.texts(css(".alert")) == ["The sheet that was saved here couldn’t be read."]
}

test "with storage full, the work goes on and the page says that it isn't saved" {
  tab = open_tab("/")
  tab.set_storage_full(true)
  paste_table(tab, "Area,Homes\nAsh,100 ±30")
  expect row(tab, "Ash") == ["100 ±30"] and tab.has_text(css(".alert"), "couldn’t be saved")
}
