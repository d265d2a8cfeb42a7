import test_tabs { css, open_tab }
import ../paste/pasted { Pasted }
import ../steps { add_share, paste_table, row }
import ./edits { relabeled }
import ./figure { Figure }
import ./fixtures { cell_at }

const table_text = "Area,Homes\nDowntown,100 ±5\nDowntown/Midtown,200 ±30\nHarbor,300 ±40"

fn sheet_with_a_slash() -> Sheet {
  var sheet = Pasted.read(table_text).added_to(Sheet {})
  sheet.combine("Shore", [Area("Harbor"), Area("Downtown/Midtown")])
  (first, second) = (cell_at(sheet, "Downtown/Midtown", "Homes"), cell_at(sheet, "Shore", "Homes"))
  Sheet { ..sheet, kept: [Pair { first: first.id(), second: second.id() }] }
}

fn saved_earlier() -> Text {
  text = json.encode(sheet_with_a_slash())
  expect text.contains("/downtown;midtown/")
  text.replace("/downtown;midtown/", "/downtown/midtown/")
}

test "a sheet with an earlier key loads as if it were made today" {
  expect read_saved(each(saved_earlier(), json.encode(sheet_with_a_slash())))
    == sheet_with_a_slash()
}

test "such a sheet keeps its rows and its notebook, and a paste finds its row" with test_tabs {
  tab = open_tab("/")
  tab.store(:local, "sheet", saved_earlier())
  tab.reload()
  paste_table(tab, "Area,Cars\nDowntown/Midtown,70 ±9")
  expect tab.texts(css(".place")) == ["Shore", "Downtown", "Downtown/Midtown", "Harbor"]
  expect row(tab, "Downtown/Midtown") == ["200 ±30", "70 ±9"] and row(tab, "Shore")[0] == "500 ±50"
  expect tab.is_visible("Notebook (1)")
}

test "a column that was saved with a dash in 1-year takes a paste, and a whole" with test_tabs {
  var saved = Pasted.read("Area,Poor\nAsh,500 ±90").added_to(Sheet {})
  saved.columns[0].period = "2023 1–year"
  tab = open_tab("/")
  tab.store(:local, "sheet", json.encode(saved))
  tab.reload()
  paste_table(tab, "Area,Poor 2023 1-year,Residents 2023 1-year\nAsh,800 ±100,2000 ±*****")
  expect tab.texts(css(".column-header")) == ["Poor 2023 1-year", "Residents 2023 1-year"]
  add_share(tab, "Poor, 2023 1-year", "Residents, 2023 1-year")
  expect row(tab, "Ash") == ["40.0% ±5.0 points", "800 ±100", "2,000 ±0"]
}

test "a column that was saved with no label takes its title, and keeps that once it's renamed" {
  saved = """
    \{"areas":[\{"name":"Ash","key":"/ash/"}],"next_id":1,"columns":[\{"id":0,"title":"Total",
    "period":"","unit":"count","source":\{"pasted":\{"/ash/":\{"known":\{"value":90,"margin":9}}}}}]}
    """
  opened = read_saved(saved) else panic("it opens")
  reopened = read_saved(json.encode(relabeled(opened, 0, "Residents", "", :count)))
  cell = cell_at(reopened else panic("it opens again"), "Ash", "Residents")
  expect cell.column.label == "Total" and cell.reading.figure == Figure(90.0, 9.0)
}
