import test_tabs { css, open_tab }
import ../steps { cell, save_neighborhood, start_combining }

with test_tabs

test "a card gives a figure's trust, its ranks and its arithmetic" {
  tab = open_tab("/")
  tab.click(cell("Fairground", 2))

  // 3.422 ÷ 1.645 ÷ 18.231.
  expect tab.texts(css(".trust")) == ["Steady: its standard error is 11.4% of the estimate."]
  expect tab.is_visible("Ranks 2nd to 3rd of 4 neighborhoods")
  tab.click("Show the arithmetic")
  expect tab.texts(css("dd"))
    == ["1449 ÷ 7948 × 100", "√(288.72² − (0.1823 × 531.43)²) ÷ 7948 × 100"]
  tab.click("Clear")
  tab.click(cell("Fairground", 6))
  tab.click("Show the arithmetic")
  expect tab.texts(css("dd")) == ["781 + 668", "√(241² + 159²)"]
}

test "a combined figure that's withheld names the area" {
  tab = open_tab("/")
  start_combining(tab, ["Fairground", "Tract 501"])
  save_neighborhood(tab, "South")
  tab.click(cell("South", 2))
  expect tab.texts(css(".trust"))
    == ["An estimate was withheld or left blank. That isn’t the same as zero. Look at Tract 501."]
}
