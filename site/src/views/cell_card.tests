import test_tabs { css, open_tab }
import ../paste/bureau { download, sex_by_age }
import ../rules/fixtures { transit }
import ../steps { cell, part, paste_table, save_neighborhood, save_sum, start_combining, start_sum }

with test_tabs

test "a card gives a figure's trust, its ranks and its arithmetic" {
  tab = open_tab("/")
  tab.click(cell("Fairground", 2))

  // 3.422 ÷ 1.645 ÷ 18.231.
  expect tab.texts(css(".trust")) == ["Steady: its standard error is 11.4% of the estimate."]
  expect tab.is_visible("Ranks 2nd to 3rd of 4 neighborhoods")
  tab.click("Show the arithmetic")
  expect tab.texts(css("dd"))
    == ["1449 ÷ 7948 × 100", "√(288.72² − (0.1823 × 531.43)²) ÷ 7948 × 100"]
  tab.click("Clear")
  tab.click(cell("Fairground", 6))
  tab.click("Show the arithmetic")
  expect tab.texts(css("dd")) == ["781 + 668", "√(241² + 159²)"]
}

test "a combined figure that's withheld names the area" {
  tab = open_tab("/")
  start_combining(tab, ["Fairground", "Tract 501"])
  save_neighborhood(tab, "South")
  tab.click(cell("South", 2))
  expect tab.texts(css(".trust"))
    == ["An estimate was withheld or left blank. That isn’t the same as zero. Look at Tract 501."]
}

test "a sum's card lists its parts, and points out those that are lacking" {
  set_time_limit(120s)
  tab = open_tab("/")
  paste_table(tab, transit)
  start_sum(tab, ["Ferry", "Bus", "Rail"])
  save_sum(tab, "Transit")
  tab.click(cell("Ash", 1))
  tab.click("Show the arithmetic")
  expect tab.texts(css(".parts li")) == ["Bus 0 ±12", "Rail 0 ±12", "Ferry 40 ±21"]
  expect tab.texts(css("dd")) == ["0 + 0 + 40", "√(12² + 12² + 21²)"]
  expect tab.count(css(".lacking")) == 0 and not tab.is_visible("Correct this figure")

  tab.click("Clear")
  for place in ["Birch", "Cedar"] { tab.click(cell(place, 1)) }
  expect tab.texts(css(".lacking")) == ["Bus withheld", "Bus 10 no margin"]
  expect tab.texts(css(".trust")).map(it => it.ends_with(" Of its parts, look at Bus."))
    == [true, true]

  start_combining(tab, ["Ash", "Cedar"])
  save_neighborhood(tab, "South")
  tab.click(cell("South", 1))
  expect tab.texts(css(".parts li")) == ["Bus 10 no margin", "Rail 20 ±16", "Ferry 70 ±26"]
  expect tab.has_text(css(".trust"), "Look at Cedar. Of its parts, look at Bus.")
}

test "a sum's card lists all of 46 parts" {
  set_time_limit(120s)
  tab = open_tab("/")
  tab.paste("Paste data", download(sex_by_age()))
  tab.click("Tick all")
  tab.click("Add to sheet")
  start_sum(tab, [])
  tab.click("Tick all")
  for subtotal in ["Total", "Male", "Female"] { tab.click(part(subtotal)) }
  save_sum(tab, "Everyone")
  tab.click(cell("Census Tract 1", 1))
  listed = tab.texts(css(".parts li"))
  expect listed.size == 46 and listed.last() == "Female: 85 years and over 10 ±5"
}
