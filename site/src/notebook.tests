import test_tabs { css, open_tab, role }
import ./rules/fixtures { children }
import ./steps { cell, paste_table, save_sum, sentence, stamp, start_sum }

with test_tabs

test "kept sentences outlast a reload, and are tested again at a new level" {
  tab = open_tab("/")
  tab.click("Keep")
  tab.click(cell("Millrace", 3))
  tab.click("Keep")
  tab.reload()
  tab.click("Notebook (2)")
  expect stamp(tab) == "Solid enough to print|Solid enough to print"
  tab.click(role(:button, "99%"))
  expect stamp(tab) == "Solid enough to print|Too close to call"

  tab.click("Copy all")
  copied = tab.copied() else ""
  expect copied.starts_with(sentence(tab).replace("|", "\n\n"))
  expect copied.ends_with("at the 99% confidence level.")

  tab.click("Drop sentence 1")
  tab.click("Show sentence 1")
  expect stamp(tab) == "Too close to call"
  tab.click("Kept")
  tab.click("Notebook")
  expect tab.is_visible("Nothing kept yet")
}

test "removing a row doesn't take a kept sentence with it" {
  tab = open_tab("/")
  tab.click("Keep")
  tab.click("Select Millrace")
  tab.click("Remove ticked rows")
  expect tab.is_visible("Notebook (1)")
  expect tab.has_text(css(".toasts"), "A sentence in the notebook")
}

test "a kept sentence on two sums has its caution, and readers are told of the sums' margins" {
  set_time_limit(120s)
  tab = open_tab("/")
  paste_table(tab, children)
  start_sum(tab, ["Boys, 2014–2018", "Girls, 2014–2018"])
  save_sum(tab, "Children")
  start_sum(tab, ["Boys, 2019–2023", "Girls, 2019–2023", "Teens, 2019–2023"])
  save_sum(tab, "Children")
  for number in [2, 1] { tab.click(cell("Ash", number)) }
  tab.click("Keep")
  tab.reload()
  tab.click("Notebook (1)")
  expect stamp(tab) == "Passes, but check first"
  expect sentence(tab).starts_with(
    "In Ash, the number of children in 2019–2023 (about 700, ±125) was higher than that in 2014–2018 (about 300, ±50)"
  )
  expect tab.has_text(css(".cautions"), "These are different measures.")
  expect tab.has_text(
    css(".reader-note"),
    "combined areas, sums, shares and changes are approximate",
  )
}
