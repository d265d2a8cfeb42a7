import test_tabs { BrowserTab, css, open_tab }
import ../paste/bureau { Format, download, line, on_screen, sex_by_age }
import ../steps {
  cell, paste_table, problem, row, save_neighborhood, sentence, stamp, start_combining,
}

with test_tabs

const renters = "Area\tRenters\tMOE\nAsh\t1,200\t90\nBirch\t(X)\t(X)\nCedar\t300\t"

test "a table pasted on the page is previewed, and then replaces the sample" {
  tab = open_tab("/")
  tab.paste("Paste data", renters)
  expect tab.texts(css(".summary")) == ["Found 3 places and 1 column."]
  expect tab.texts(css(".measures small"))
    == ["Margins from “MOE”. 1 with no estimate. 1 with no margin."]
  tab.click("Add to sheet")
  expect tab.is_visible("Pick two figures")
  tab.reload()
  expect tab.texts(css(".figure")) == ["1,200 ±90", "withheld", "300 no margin"]
}

test "a second year with the same headings warns, until it's given a period" {
  tab = open_tab("/")
  paste_table(tab, renters)
  tab.click("Paste data")
  tab.add_file(
    "later.csv",
    "text/csv",
    "Area,Renters,MOE,Cars\nCedar,350,40,1\nAsh,1300,80,2".bytes,
  )
  tab.drop_files(css(".paste-zone"), ["later.csv"])
  expect tab.has_text(css(".measures"), "Replaces 2 figures")
  tab.type("Period, for columns that have none", "2023")
  expect not tab.has_text(css(".measures"), "Replaces")
  tab.click("Use column 2")
  tab.click("Add to sheet")
  expect row(tab, "Ash") == ["1,200 ±90", "1,300 ±80"]
    and row(tab, "Birch") == ["withheld", "no data"]
}

test "a new sheet can be started, with a unit put right" {
  tab = open_tab("/")
  paste_table(tab, renters)
  tab.click("Paste data")
  tab.type("Table", "Area,Pay\nElm,90 ±50")
  tab.type("Unit of column 1", "dollars")
  tab.type("Table", "Area,Pay\nElm,900 ±50")
  tab.click("Start a new sheet with this table")
  tab.click("Add to sheet")
  expect tab.texts(css(".figure")) == ["$900 ±$50"]
}

test "a paste that's refused or canceled changes nothing" {
  tab = open_tab("/")
  paste_table(tab, "Ash,5,1\nBirch,6,2")
  expect tab.has_text(css(".alert"), "The first row has figures")
  tab.type("Table", renters)
  tab.click("Use column 1")
  tab.click("Add to sheet")
  expect problem(tab) == "Tick at least one column."
  tab.click("Cancel")
  expect tab.is_disabled("Undo") and row(tab, "Millrace").size == 8
}

test "a paste can be undone and redone, until another tab changes the sheet" {
  tab = open_tab("/")
  paste_table(tab, renters)
  tab.click("Undo")
  expect row(tab, "Millrace").size == 8
  tab.click("Redo")
  expect row(tab, "Ash") == ["1,200 ±90"]
  paste_table(open_tab("/"), "Area,Owners\nAsh,70 ±9")
  expect row(tab, "Ash") == ["1,200 ±90", "70 ±9"] and tab.is_disabled("Undo")
}

test "margins that are percentages of counts are left out, even if the unit was first misjudged" {
  tab = open_tab("/")
  tab.click("Paste data")
  tab.type("Table", "Area\tShare owners\tMOE\nAsh\t1,000\t15%\nBirch\t1,100\t12%")
  expect tab.texts(css(".measures small")) == ["Margins from “MOE”."]
  tab.type("Unit of column 1", "count")
  expect tab.texts(css(".measures small")) == [
    "Margins from “MOE”. 2 with no margin. Leaves out 2 margins in a different unit from the estimates.",
  ]
  tab.click("Add to sheet")
  expect tab.texts(css(".figure")) == ["1,000 no margin", "1,100 no margin"]
  tab.click(cell("Ash", 1))
  tab.click(cell("Birch", 1))
  expect stamp(tab) == "Can’t be tested"
}

test "a table of states and counties is named by its counties" {
  tab = open_tab("/")
  paste_table(
    tab,
    "State,County,Poor,MOE\nOhio,Lake County,20000,900\nIndiana,Porter County,15000,800",
  )
  expect tab.texts(css(".place")) == ["Lake County", "Porter County"]
  tab.click(cell("Lake County", 1))
  tab.click(cell("Porter County", 1))
  expect stamp(tab) == "Solid enough to print"
  expect sentence(tab).starts_with(
    "The number of poor in Lake County (about 20,000, ±900) was higher than that in Porter County"
  )
  paste_table(tab, "Area,Cars\n\"Lake County, Ohio\",70 ±9")
  expect tab.texts(css(".figure")) == ["20,000 ±900", "70 ±9", "15,000 ±800", "no data"]
}

const incomes = "NAME,B19013_001E,B19013_001M\nTract 1,52000,3000\nTract 2,61000,4000"

test "medians under a Bureau code wait for their unit, and then aren't added up" {
  tab = open_tab("/")
  paste_table(tab, incomes)
  expect problem(tab) == "Choose a unit for “B19013 001E”."
  expect tab.value("Unit of column 1") == "" and tab.is_disabled("Undo")
  tab.type("Unit of column 1", "dollars")
  tab.click("Add to sheet")
  start_combining(tab, ["Tract 1", "Tract 2"])
  save_neighborhood(tab, "Shore")
  expect tab.texts(css(".figure")) == ["can’t add", "$52,000 ±$3,000", "$61,000 ±$4,000"]
}

test "codes with the Bureau's labels under them are added with no question" {
  tab = open_tab("/")
  labels = "Geographic Area Name,Estimate!!Median income,Margin of Error!!Median income"
  paste_table(tab, incomes.replace("M\n", "M\n{labels}\n"))
  expect tab.texts(css(".figure")) == ["$52,000 ±$3,000", "$61,000 ±$4,000"]
}

test "one choice gives a unit to every column that has none, and only in that table" {
  tab = open_tab("/")
  tab.click("Paste data")
  tab.type("Table", "NAME,B19013_001E\nAsh,52000")
  tab.type("Unit, for columns that have none", "percent")
  tab.type("Table", "NAME,B25003_001E,B25003_003E,B25064_001E,Rate\nAsh,900,400,1200,12")
  tab.click("Add to sheet")
  expect problem(tab) == "Choose a unit for “B25003 001E”."
  tab.type("Unit of column 3", "dollars")
  tab.type("Unit, for columns that have none", "count")
  expect [1, 2, 3, 4].map(it => tab.value("Unit of column {it}"))
    == ["count", "count", "dollars", "percent"]
  tab.click("Add to sheet")
  expect row(tab, "Ash")
    == ["900 no margin", "400 no margin", "$1,200 no margin", "12.0% no margin"]
}

test "a column that isn't ticked needs no unit" {
  tab = open_tab("/")
  tab.click("Paste data")
  tab.type("Table", "NAME,B19013_001E,Homes\nAsh,52000,900 ±50")
  expect tab.texts(css(".measures small"))[0] == "A Census Bureau code doesn’t say its unit."
  tab.click("Use column 1")
  tab.click("Add to sheet")
  expect row(tab, "Ash") == ["900 ±50"]
}

test "a data profile's base row doesn't show its count as a percentage" {
  tab = open_tab("/")
  paste_table(tab, """
    "Label (Grouping)","Ash!!Estimate","Ash!!Margin of Error","Ash!!Percent","Ash!!Percent Margin of Error"
    "EMPLOYMENT STATUS","","","",""
    "Population 16 years and over","3,000","±250","3,000","(X)"
    "In labor force","1,900","±200","63.3%","±4.5"
    """)
  expect row(tab, "Ash") == ["3,000 ±250", "withheld", "1,900 ±200", "63.3% ±4.5 points"]
}

const stray_quotes =
  "Area\tPoor\tMOE\tNote\nOld Town\t1\t1\t\"\nMidtown\t2\t1\t\nFlats\t3\t1\t\"\nUptown\t4\t1\t"

test "stray quotation marks that would merge rows between tabs are refused, with their line" {
  tab = open_tab("/")
  paste_table(tab, stray_quotes)
  expect tab.texts(css(".alert")) == [
    "A quotation mark on line 2 opens a cell with a tab in it, which could swallow other rows. Take the mark or the tab out.",
  ]
  expect problem(tab) == "There’s no table to add yet." and tab.is_disabled("Undo")
}

test "between commas, the preview says which lines were read as one row" {
  tab = open_tab("/")
  tab.paste("Paste data", stray_quotes.replace("\t", ","))
  expect tab.texts(css(".alert")) == [
    "Quotation marks join lines into one row: 2 to 4. If those are separate rows, take the marks out.",
  ]
}

const tracts: List<Str> = ["Census Tract 1", "Census Tract 2"]

test "a line that's indented under Male is titled and printed as the males'" {
  lines = [
    line(0, "Total:", "4,000 ±300; 3,000 ±250"),
    line(1, "Male:", "2,000 ±200; 1,500 ±150"),
    line(2, "Under 5 years", "220 ±40; 90 ±30"),
    line(1, "Female:", "2,000 ±200; 1,500 ±150"),
    line(2, "Under 5 years", "80 ±30; 210 ±40"),
  ]
  tab = open_tab("/")
  for text in [on_screen(lines), download(lines)] {
    paste_table(tab, text)
    expect problem(tab) == ""
    expect tab.texts(css(".column-header"))
      == ["Total", "Male", "Male: Under 5 years", "Female", "Female: Under 5 years"]
    expect tracts.map(it => row(tab, it)) == [
      ["4,000 ±300", "2,000 ±200", "220 ±40", "2,000 ±200", "80 ±30"],
      ["3,000 ±250", "1,500 ±150", "90 ±30", "1,500 ±150", "210 ±40"],
    ]
  }

  for tract in tracts { tab.click(cell(tract, 3)) }
  expect sentence(tab).starts_with(
    "The number of male: Under 5 years in Census Tract 1 (about 220, ±40) was higher than that in"
  )
}

test "medians that are indented under a label with no figures aren't added up" {
  tab = open_tab("/")
  paste_table(tab, on_screen([
    line(0, "Median household income in the past 12 months --"),
    line(1, "Total:", "52,000 ±3,000; 61,000 ±4,000"),
    line(2, "Householder under 25 years", "30,000 ±3,000; 35,000 ±4,000"),
  ]))
  start_combining(tab, tracts)
  save_neighborhood(tab, "Shore")
  expect row(tab, "Shore") == ["can’t add", "can’t add"]
  expect row(tab, tracts[0]) == ["$52,000 ±$3,000", "$30,000 ±$3,000"]
}

// The numbers of the columns that the preview presumes no unit for.
fn asked_about(tab: BrowserTab) -> List<Int> {
  List
    .filled_by(tab.count(css(".measures li")), at => Int(at) + 1)
    .filter(number => tab.value("Unit of column {number}") == "")
}

fn add_as_counts(tab: BrowserTab) {
  tab.type("Unit, for columns that have none", "count")
  tab.click("Add to sheet")
}

test "households in brackets of rent burden wait for their unit, and then add up" {
  lines = [
    line(0, "Total:", "1,500 ±120; 1,200 ±90"),
    line(1, "30.0 to 34.9 percent", "120 ±30; 60 ±40"),
    line(1, "50.0 percent or more", "600 ±120; 200 ±50"),
  ]
  tab = open_tab("/")
  paste_table(tab, each(on_screen(lines), download(lines)))
  expect problem(tab) == "Choose a unit for “30.0 to 34.9 percent”." and tab.is_disabled("Undo")
  expect asked_about(tab) == [2, 3] and tab.value("Unit of column 1") == "count"
  expect tab.texts(css(".measures b"))
    == List.filled(2, "The percentage in its heading may only describe who’s counted.")
  add_as_counts(tab)
  start_combining(tab, tracts)
  save_neighborhood(tab, "Shore")
  expect row(tab, "Shore") == ["2,700 ±150", "180 ±50", "800 ±130"]
}

test "under a profile's heading about a percentage of income, only the Estimates are asked about" {
  tab = open_tab("/")
  paste_table(tab, """
    "Label (Grouping)","Ash!!Estimate","Ash!!Margin of Error","Ash!!Percent","Ash!!Percent Margin of Error"
    "GROSS RENT AS A PERCENTAGE OF HOUSEHOLD INCOME (GRAPI)","","","",""
    "    Occupied units paying rent","3,000","±250","3,000","(X)"
    "        35.0 percent or more","1,900","±200","63.3%","±4.5"
    """)
  expect asked_about(tab) == [1, 3]
  add_as_counts(tab)
  expect row(tab, "Ash") == ["3,000 ±250", "withheld", "1,900 ±200", "63.3% ±4.5 points"]
}

test "homes for rent aren't taken for dollars" {
  tab = open_tab("/")
  paste_table(tab, download([line(0, "Total:"), line(1, "For rent", "60 ±30; 20 ±16")]))
  expect asked_about(tab) == [1]
  expect tab.texts(css(".measures b"))
    == ["The word for money in its heading may only describe who’s counted."]
  add_as_counts(tab)
  start_combining(tab, tracts)
  save_neighborhood(tab, "Shore")
  expect row(tab, "Shore") == ["80 ±34"]
}

test "all of a long table's columns can be ticked at once, or none" {
  set_time_limit(120s)
  text = each(Format.all).of(sex_by_age())
  tab = open_tab("/")
  tab.paste("Paste data", text)
  tab.click("Tick none")
  tab.click("Add to sheet")
  expect problem(tab) == "Tick at least one column."
  tab.click("Use column 49")
  tab.click("Add to sheet")
  expect tab.texts(css(".column-header")) == ["Female: 85 years and over"]

  tab.click("Undo")
  tab.paste("Paste data", text)
  tab.click("Tick all")
  tab.click("Add to sheet")
  expect tab.count(css(".column-header")) == 49
}
