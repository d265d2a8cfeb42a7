import test_tabs { css, open_tab }
import ../paste/pasted { Pasted }
import ../steps { paste_table, row }
import ./fixtures { cell_at }

const table_text = "Area,Homes\nDowntown,100 ±5\nDowntown/Midtown,200 ±30\nHarbor,300 ±40"

fn sheet_with_a_slash() -> Sheet {
  var sheet = Pasted.read(table_text).added_to(Sheet {})
  sheet.combine("Shore", [Area("Harbor"), Area("Downtown/Midtown")])
  (first, second) = (cell_at(sheet, "Downtown/Midtown", "Homes"), cell_at(sheet, "Shore", "Homes"))
  Sheet { ..sheet, kept: [Pair { first: first.id(), second: second.id() }] }
}

fn saved_earlier() -> Text {
  text = json.encode(sheet_with_a_slash())
  expect text.contains("/downtown;midtown/")
  text.replace("/downtown;midtown/", "/downtown/midtown/")
}

test "a sheet with an earlier key loads as if it were made today" {
  expect read_saved(each(saved_earlier(), json.encode(sheet_with_a_slash())))
    == sheet_with_a_slash()
}

test "such a sheet keeps its rows and its notebook, and a paste finds its row" with test_tabs {
  tab = open_tab("/")
  tab.store(:local, "sheet", saved_earlier())
  tab.reload()
  paste_table(tab, "Area,Cars\nDowntown/Midtown,70 ±9")
  expect tab.texts(css(".place")) == ["Shore", "Downtown", "Downtown/Midtown", "Harbor"]
  expect row(tab, "Downtown/Midtown") == ["200 ±30", "70 ±9"] and row(tab, "Shore")[0] == "500 ±50"
  expect tab.is_visible("Notebook (1)")
}
