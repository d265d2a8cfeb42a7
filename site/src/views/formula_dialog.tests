import test_tabs { BrowserTab, css, open_tab }
import ../rules/fixtures { small_table }
import ../steps { add_change, part, paste_table, problem, row, save_sum, start_sum }

with test_tabs

test "a share is previewed, and then leads the sheet" {
  tab = open_tab("/")
  paste_table(tab, small_table)
  tab.click("Add column")
  tab.type("Part", "Poor people, 2023")
  tab.type("Whole", "Residents, 2023")

  // √(30² − 0.3² × 60²) = 24, out of 1,000.
  expect tab.texts(css(".preview p"))[0] == "Ash 30.0% ±2.4 points"
  tab.click("Add to sheet")
  expect tab.texts(css(".column-header"))[0] == "Share of poor people 2023"
  expect row(tab, "Ash")[0] == "30.0% ±2.4 points" and row(tab, "Dogwood")[0] == "withheld"
}

test "a change and a percent change, which can't be added twice" {
  tab = open_tab("/")
  paste_table(tab, small_table)
  add_change(tab, "Change", "Median rent, 2018", "Median rent, 2023")
  add_change(tab, "Percent change", "Poor people, 2018", "Poor people, 2023")
  expect row(tab, "Ash")[..2] == ["+$100 ±$50", "+50.0% ±21.2 points"]
  add_change(tab, "Change", "Median rent, 2018", "Median rent, 2023")
  expect problem(tab) == "Another column has that name."
}

test "a form that's half filled or back to front says what's wrong" {
  tab = open_tab("/")
  add_change(tab, "Change", "Residents, 2019–2023", "Residents, 2014–2018")
  expect problem(tab) == "The earlier column has the later period. Swap them."
  tab.click("Share")
  tab.click("Add to sheet")
  expect problem(tab) == "Choose two columns."
}

const boys_and_girls = "Area,Boys 2018,MOE,Boys 2023,MOE,Girls 2023,MOE\nAsh,100,30,250,60,350,80"

fn preview(tab: BrowserTab) -> List<Text> { tab.texts(css(".preview > *")) }

test "a sum's ticks last through other kinds, and a change's ends through all but a share" {
  set_time_limit(120s)
  tab = open_tab("/")
  paste_table(tab, boys_and_girls)
  tab.click("Add column")
  tab.click("Change")
  tab.type("Earlier", "Boys, 2018")
  tab.type("Later", "Boys, 2023")

  parts = [part("Boys, 2023"), part("Girls, 2023")]
  tab.click("Sum")
  for box in parts { tab.click(box) }
  expect preview(tab) == ["This sum needs a name, 2023", "Ash 600 ±100"]
  expect tab.texts(css("dialog [aria-pressed=true]")) == ["Sum"]

  tab.click("Percent change")
  expect tab.value("Earlier") == "0" and tab.value("Later") == "1"
  expect preview(tab)[1] == "Ash +150.0% ±96.0 points"
  for kind in ["Share", "Change"] { tab.click(kind) }
  expect tab.value("Earlier") == "" and tab.value("Later") == ""

  tab.click("Sum")
  expect parts.all(box => tab.is_checked(box))
  tab.click("Add to sheet")
  expect problem(tab) == "Give the sum a name."
}

test "a sum with a name that's taken has no preview, and isn't added" {
  tab = open_tab("/")
  paste_table(tab, boys_and_girls)
  start_sum(tab, ["Boys, 2023", "Girls, 2023"])
  save_sum(tab, "Girls")
  expect tab.texts(css("dialog .alert")) == ["Another column has that name."] and preview(tab) == []
  expect problem(tab) == "Another column has that name."
}
