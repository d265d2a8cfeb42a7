import test_tabs { css, open_tab }
import ./steps { cell, row, save_neighborhood, stamp }

with test_tabs

// A download with about as many rows as there are counties. Tract n has 10n ±20 in every column.
fn large_download() -> Text {
  var text = "Geography,Geographic Area Name"
  for age in 1..=10 {
    text.add(
      ",Estimate!!Total:!!Renter occupied:!!Householder {age}5 years,Margin of Error!!Total:!!Renter occupied:!!Householder {age}5 years"
    )
  }

  for number in 1..=3200 {
    text.add("\nUS{number},Census Tract {number}.01; County {number % 8}x; Ohio")
    text.add(",{10 * number},20".repeat(10))
  }

  text
}

test "a sheet of 3,200 tracts can be compared, combined and ranked" {
  set_time_limit(180s)
  tab = open_tab("/")
  tab.resize(1440, 900)
  tab.click("Paste data")
  tab.add_file("tracts.csv", "text/csv", large_download().bytes)
  tab.drop_files(css(".paste-zone"), ["tracts.csv"])
  tab.click("Add to sheet")
  tab.click(cell("Census Tract 4.01", 1))
  tab.click(cell("Census Tract 5.01", 1))
  expect stamp(tab) == "Too close to call"

  tab.type("Find a place", "County 0x")
  tab.click("Select all rows shown")
  tab.scroll_by(css(".sheet-grid"), 0.0, 9000.0)
  tab.click("Combine 400 rows")
  save_neighborhood(tab, "Zero")

  // 80 × (1 + 2 + … + 400), and 20 × √400.
  expect row(tab, "Zero")[0] == "6,416,000 ±400"

  tab.click("Ranks")
  expect tab.texts(css(".rank .range"))[..3] == ["1st", "1st to 3rd", "1st to 4th"]
}
