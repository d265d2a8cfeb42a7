import test_tabs { css, open_tab }
import ../steps {
  cell, paste_table, problem, row, save_neighborhood, sentence, start_combining, start_new_sheet,
}

with test_tabs

test "a margin that's filled in flows through, and one that's mistyped is refused" {
  tab = open_tab("/")
  tab.click(cell("Tract 403", 6))
  tab.click("Correct this figure")
  expect tab.value("Estimate") == "512" and tab.value("Margin of error") == ""
  tab.type("Margin of error", "1oo")
  tab.click("Save figure")
  expect problem(tab) == "The margin has to be a number that isn’t negative, or blank."
  tab.type("Margin of error", "100")
  tab.click("Save figure")

  // √(100² − (0.1698 × 310)²) = 85, out of 3,015.
  expect row(tab, "Tract 403")[1] == "17.0% ±2.8 points"
}

test "a renamed column rewords the sentence" {
  tab = open_tab("/")
  tab.click("Poverty rate, 2019–2023")
  tab.click("Rename")
  tab.type("Name", "Residents")
  tab.click("Save column")
  expect problem(tab) == "Another column has that name."
  tab.type("Name", "Poor share")
  tab.click("Save column")
  expect sentence(tab).starts_with("In 2019–2023, the poor share in Millrace")
}

test "nothing can be removed from under a formula or a neighborhood" {
  tab = open_tab("/")
  tab.click("Poverty rate, 2019–2023")
  tab.click("Remove column")
  expect tab.has_text(css(".toasts"), "is worked out from this column")
  tab.click("Select Tract 101")
  tab.click("Remove ticked rows")
  expect tab.has_text(css(".toasts"), "Tract 101 is part of Millrace") and tab.is_disabled("Undo")

  tab.click("Select Millrace")
  tab.click("Remove ticked rows")
  expect row(tab, "Millrace") == [] and row(tab, "Tract 101") == [] and sentence(tab) == ""
  tab.click("Change in poverty rate, 2014–2018 to 2019–2023")
  tab.click("Remove column")
  expect row(tab, "Old Harbor").size == 7
}

test "a sort puts what's withheld last, and not among the zeros" {
  tab = open_tab("/")
  paste_table(tab, "Area,Net moves\nAsh,N\nBirch,-5 ±2\nCedar,7 ±2")
  tab.click("Net moves")
  tab.click("Sort, largest first")
  expect tab.texts(css(".place")) == ["Cedar", "Birch", "Ash"]
  expect tab.texts(css(".figure")) == ["7 ±2", "−5 ±2", "withheld"]
}

test "a column that was mistaken for a count stops being added up" {
  tab = open_tab("/")
  paste_table(tab, "Area,Pay\nAsh,900 ±30\nBirch,500 ±40")
  start_combining(tab, ["Ash", "Birch"])
  save_neighborhood(tab, "North")
  tab.click("Pay")
  tab.click("Rename")
  tab.type(css("dialog select"), "dollars")
  tab.click("Save column")
  expect tab.texts(css(".figure")) == ["can’t add", "$900 ±$30", "$500 ±$40"]
}

test "a percentage isn't taken as the margin of a count" {
  tab = open_tab("/")
  tab.click(cell("Tract 403", 6))
  tab.click("Correct this figure")
  tab.type("Margin of error", "15%")
  tab.click("Save figure")
  expect problem(tab) == "The margin has to be in the same unit as the estimate."
}

test "a column whose margins were read as points can't become a count, even after a reload" {
  tab = open_tab("/")
  paste_table(tab, "Area,Share owners,MOE\nAsh,80,15%")
  tab.reload()
  tab.click("Share owners")
  tab.click("Rename")
  tab.type(css("dialog select"), "count")
  tab.click("Save column")
  expect problem(tab).starts_with("Its margins were written in its present unit")
  tab.type(css("dialog select"), "percent")
  tab.type("Name", "Owners")
  tab.click("Save column")
  expect problem(tab) == "" and row(tab, "Ash") == ["80.0% ±15.0 points"]
}

test "a withheld estimate is offered for correction as a blank, and stays withheld" {
  tab = open_tab("/")
  tab.click(cell("Tract 501", 6))
  tab.click("Correct this figure")
  expect tab.value("Estimate") == "" and tab.value("Margin of error") == ""
  tab.click("Save figure")
  expect row(tab, "Tract 501")[5] == "withheld"
}

test "a correction that was left open doesn't land in the sheet that another tab has started" {
  tab = open_tab("/")
  paste_table(tab, "Area,Homes\nAsh,100 ±5")
  tab.click(cell("Ash", 1))
  tab.click("Correct this figure")
  other = open_tab("/")
  start_new_sheet(other, "Area,Cars\nAsh,900 ±50")
  tab.click("Save figure")
  expect row(other, "Ash") == ["900 ±50"]
}
