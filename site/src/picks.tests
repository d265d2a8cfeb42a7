import test_tabs { css, open_tab, role }
import ./steps { cell, is_dimmed, paste_table, row, sentence, stamp }

with test_tabs

test "the page opens on a sentence, which can be swapped round and copied" {
  tab = open_tab("/")
  expect stamp(tab) == "Solid enough to print"
  expect sentence(tab)
    == "In 2019–2023, the poverty rate in Millrace (about 31.1%, ±4.0 points) was higher than that in Old Harbor (about 15.1%, ±3.2 points), according to census survey estimates."
  tab.click("Swap")
  expect sentence(tab)
    .contains("Old Harbor (about 15.1%, ±3.2 points) was lower than that in Millrace")
  tab.click("Copy")
  expect tab.copied() == sentence(tab)
}

test "every caution is shown, and goes with the sentence from either Copy button" {
  tab = open_tab("/")
  paste_table(tab, "Area,Homes\nAsh,100 ±60\nBirch,900 ±*****")
  tab.click(cell("Ash", 1))
  tab.click(cell("Birch", 1))
  shaky = "Ash (Homes) is shaky, so don’t lean on its exact number."
  exact = "Birch (Homes) has a margin of zero, so it’s tested as exact."
  expect stamp(tab) == "Passes, but check first"
  expect tab.texts(css(".cautions li")) == [shaky, exact]

  whole = "{sentence(tab)} [Check first: {shaky} {exact}]"
  tab.click("Copy")
  expect tab.copied() == whole
  tab.click("Keep")
  tab.click("Notebook (1)")
  expect tab.texts(css(".cautions li")) == [shaky, exact]
  tab.click("Copy all")
  expect (tab.copied() else "").starts_with("{whole}\n\nThese figures are survey estimates")
}

test "a stricter test takes back a rise, and is remembered" {
  tab = open_tab("/")
  tab.click(cell("Millrace", 3))
  expect sentence(tab).starts_with(
    "In Millrace, the poverty rate in 2019–2023 (about 31.1%, ±4.0 points) was higher than that in 2014–2018"
  )
  tab.click(role(:button, "99%"))
  expect stamp(tab) == "Too close to call" and not sentence(tab).contains("higher")
  expect tab.texts(css(".meter b")) == ["7.6 points", "8.6 points"]
  tab.reload()
  expect tab.attribute(role(:button, "99%"), "aria-pressed") == "true"
}

test "one pick marks the rest of its column, and picking it again drops it" {
  tab = open_tab("/")
  tab.click(cell("Tract 401", 8))
  expect tab.texts(css(".standing")).join("") == "▼▼▼≈≈≈▲▲≈≈"
  tab.click(cell("Tract 401", 8))
  expect tab.count(css(".standing")) == 0 and tab.is_visible("Pick two figures")
}

test "a withheld figure or a missing margin gives nothing to print" {
  tab = open_tab("/")
  for place in ["Tract 501", "Tract 403"] {
    tab.click(cell("Millrace", 2))
    tab.click(cell(place, 2))
    expect stamp(tab) == "Can’t be tested"
      and tab.is_disabled("Copy")
      and tab.count(css(".meter")) == 0
  }
}

test "the drawings are to scale" {
  tab = open_tab("/")
  tab.click(cell("Tract 101", 5))
  tab.click(cell("Tract 102", 5))

  expect tab.texts(css("figcaption.row b")) == ["● Tract 101", "● Tract 102"]

  // 4,120 ±388 and 3,655 ±341 span 3,314 to 4,508.
  expect tab.texts(css(".intervals text")) == ["3,314", "4,508"]
  expect tab.attribute(css(".first .band"), "x1") == "35%"
    and tab.attribute(css(".first circle"), "cx") == "67.5%"
  expect tab.attribute(css(".second .band"), "x2") == "57.1%"

  // The gap is 465, the hurdle is 516.6, and the scale ends at 1.06 × 808.9.
  expect tab.attribute(css(".gap"), "width") == "54.2%"
    and tab.attribute(css(".chosen line"), "x1") == "60.2%"
}

test "the level reaches the marks, the dimming and the meter" {
  tab = open_tab("/")
  tab.click(cell("Millrace", 3))

  // Against +7.6 ±5.5, Alder Heights is 8.2 below, and needs 6.1 at 90% or 9.6 at 99%.
  expect tab.texts(css(".standing"))[..3] == ["▼", "▼", "≈"]
  expect not is_dimmed(tab, "Millrace", 3) and tab.count(css(".gap.passes")) == 1
  tab.click(role(:button, "99%"))
  expect tab.texts(css(".standing"))[..3] == ["▼", "≈", "≈"]
  expect is_dimmed(tab, "Millrace", 3) and tab.count(css(".gap.passes")) == 0
}

test "bare years that may overlap are checked first, until their periods say 1-year" {
  tab = open_tab("/")
  paste_table(tab, "Area,Poor 2021,Poor 2023\nTract 1,500 ±90,800 ±100\nTract 2,90 ±9,200 ±20")
  tab.click(cell("Tract 1", 2))
  tab.click(cell("Tract 2", 2))
  expect stamp(tab) == "Solid enough to print"
  tab.click(cell("Tract 1", 1))
  tab.click(cell("Tract 1", 2))
  expect stamp(tab) == "Passes, but check first"
  expect tab.texts(css(".cautions li")) == [
    "A bare year may be the last of five, and then these survey periods overlap. If it’s a one-year survey, writing “1-year” in the period settles it.",
  ]

  tab.click("Poor, 2023")
  tab.click("Rename")
  tab.type("Period", "2023 1-year")
  tab.click("Save column")
  expect stamp(tab) == "Solid enough to print"
}

test "a value has as many decimals as its margin, in the grid, its card and its sentence" {
  tab = open_tab("/")
  paste_table(
    tab,
    "Area,Gini index,Rate\nAsh,0.4851 ±0.0012,12.34% ±0.02\nBirch,0.4649 ±0.0021,12.34% ±2\nCedar,0.4420 ±0.0310,N",
  )
  expect row(tab, "Ash") == ["0.485 ±0.001", "12.34% ±0.02 points"]
  expect row(tab, "Birch") == ["0.465 ±0.002", "12.3% ±2.0 points"]
  expect row(tab, "Cedar")[0] == "0.44 ±0.03"
  tab.click(cell("Ash", 1))
  tab.click(cell("Birch", 1))
  expect sentence(tab)
    .contains("Ash (about 0.485, ±0.001) was higher than that in Birch (about 0.465, ±0.002)")
  expect tab.texts(css(".amount")) == ["0.485 ±0.001", "0.465 ±0.002"]
  expect tab.texts(css(".meter b")) == ["0.020", "0.002"]
}

test "a survey's length is printed with a hyphen, and a range of years with an en dash" {
  tab = open_tab("/")
  paste_table(
    tab,
    "Area,Poor 2021 1-year,Poor 2023 1-year,Poor 2019-2023\nTract 1,500 ±90,800 ±100,600 ±50",
  )
  expect tab.texts(css(".column-header"))
    == ["Poor 2021 1-year", "Poor 2023 1-year", "Poor 2019–2023"]
  tab.click(cell("Tract 1", 1))
  tab.click(cell("Tract 1", 2))
  expect stamp(tab) == "Solid enough to print"
  expect sentence(tab).starts_with(
    "In Tract 1, the number of poor in 2021 1-year (about 500, ±90) was lower than that in 2023 1-year"
  )
}
