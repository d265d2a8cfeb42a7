import test_tabs { BrowserTab, css, open_tab }
import ../rules/fixtures { small_table }
import ../steps { paste_table, problem, row }

with test_tabs

fn add_change(tab: BrowserTab, kind: Str, earlier: Str, later: Str) {
  tab.click("Add column")
  tab.click(kind)
  tab.type("Earlier", earlier)
  tab.type("Later", later)
  tab.click("Add to sheet")
}

test "a share is previewed, and then leads the sheet" {
  tab = open_tab("/")
  paste_table(tab, small_table)
  tab.click("Add column")
  tab.type("Part", "Poor people, 2023")
  tab.type("Whole", "Residents, 2023")

  // √(30² − 0.3² × 60²) = 24, out of 1,000.
  expect tab.texts(css(".preview p"))[0] == "Ash 30.0% ±2.4 points"
  tab.click("Add to sheet")
  expect tab.texts(css(".column-header"))[0] == "Share of poor people 2023"
  expect row(tab, "Ash")[0] == "30.0% ±2.4 points" and row(tab, "Dogwood")[0] == "withheld"
}

test "a change and a percent change, which can't be added twice" {
  tab = open_tab("/")
  paste_table(tab, small_table)
  add_change(tab, "Change", "Median rent, 2018", "Median rent, 2023")
  add_change(tab, "Percent change", "Poor people, 2018", "Poor people, 2023")
  expect row(tab, "Ash")[..2] == ["+$100 ±$50", "+50.0% ±21.2 points"]
  add_change(tab, "Change", "Median rent, 2018", "Median rent, 2023")
  expect problem(tab) == "Another column has that name."
}

test "a form that's half filled or back to front says what's wrong" {
  tab = open_tab("/")
  add_change(tab, "Change", "Residents, 2019–2023", "Residents, 2014–2018")
  expect problem(tab) == "The earlier column has the later period. Swap them."
  tab.click("Share")
  tab.click("Add to sheet")
  expect problem(tab) == "Choose two columns."
}
