import test_tabs { css, open_tab, role }
import ./steps { cell, sentence, stamp }

with test_tabs

test "kept sentences outlast a reload, and are tested again at a new level" {
  tab = open_tab("/")
  tab.click("Keep")
  tab.click(cell("Millrace", 3))
  tab.click("Keep")
  tab.reload()
  tab.click("Notebook (2)")
  expect stamp(tab) == "Solid enough to print|Solid enough to print"
  tab.click(role(:button, "99%"))
  expect stamp(tab) == "Solid enough to print|Too close to call"

  tab.click("Copy all")
  copied = tab.copied() else ""
  expect copied.starts_with(sentence(tab).replace("|", "\n\n"))
  expect copied.ends_with("at the 99% confidence level.")

  tab.click("Drop sentence 1")
  tab.click("Show sentence 1")
  expect stamp(tab) == "Too close to call"
  tab.click("Kept")
  tab.click("Notebook")
  expect tab.is_visible("Nothing kept yet")
}

test "removing a row doesn't take a kept sentence with it" {
  tab = open_tab("/")
  tab.click("Keep")
  tab.click("Select Millrace")
  tab.click("Remove ticked rows")
  expect tab.is_visible("Notebook (1)")
  expect tab.has_text(css(".toasts"), "A sentence in the notebook")
}
