import test_tabs { BrowserTab, open_tab, role }
import ./steps { cell, paste_table, problem, save_neighborhood, start_combining, start_new_sheet }

with test_tabs

fn combine_all(tab: BrowserTab, name: Str) {
  start_combining(tab, ["Ash", "Birch"])
  save_neighborhood(tab, name)
}

test "a form saves only if another tab has left what it's about alone" {
  set_time_limit(120s)
  (openers, save) = each(
    (["Homes", "Rename"][..], "Save column"),
    (["Correct this figure"][..], "Save figure"),
    (["Change the 2 areas of North"][..], "Save neighborhood"),
  )
  tab = open_tab("/")
  paste_table(tab, "Area,Homes\nAsh,100 ±5\nBirch,200 ±5")
  combine_all(tab, "North")
  tab.click(cell("Ash", 1))
  other = open_tab("/")

  for opener in openers { tab.click(opener) }
  other.click(role(:button, "99%"))
  tab.click(save)
  expect not tab.is_visible(save)

  for opener in openers { tab.click(opener) }
  start_new_sheet(other, "Area,Cars\nAsh,900 ±50\nBirch,800 ±50")
  combine_all(other, "South")
  saved = other.stored(:local, "sheet")
  tab.click(save)
  expect other.stored(:local, "sheet") == saved
  expect tab.is_visible(save) and problem(tab).contains("another tab")
}
