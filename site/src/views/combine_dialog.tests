import json
import test_tabs { css, open_tab, role, wait }
import ../paste/pasted { Pasted }
import ../rules/sheet { Neighborhood, Sheet }
import ../steps {
  cell, paste_table, problem, row, save_neighborhood, sentence, stamp, start_combining,
}

with test_tabs

test "a tract that's ticked along with its neighborhood is counted once" {
  tab = open_tab("/")
  start_combining(tab, ["Millrace", "Tract 101", "Tract 201"])
  expect tab.texts(css(".alert")) == ["In more than one ticked row, and counted once: Tract 101."]
  save_neighborhood(tab, "Riverside")

  // 4,120 + 3,655 + 4,870 + 3,310, and √(388² + 341² + 420² + 305²).
  expect row(tab, "Riverside")[4] == "15,955 ±732"
  expect tab.is_visible("Combine rows")
}

test "a tract that's ticked along with its county is left out" {
  tab = open_tab("/")
  paste_table(tab, "Area\tHomes\nTract 1; Lake\t100 ±5\nLake\t900 ±30\nPine\t500 ±40")
  start_combining(tab, ["Tract 1", "Lake", "Pine"])
  expect tab.texts(css(".alert")) == ["Inside another of these areas, and so left out: Tract 1."]
  save_neighborhood(tab, "Region")
  expect row(tab, "Region") == ["1,400 ±50"]
}

test "a tract isn't added to a county whose name leaves off the state" {
  tab = open_tab("/")
  paste_table(
    tab,
    "Area\tPeople\nCensus Tract 1; Lake County; Ohio\t800 ±9\nLake County\t20,000 ±9",
  )
  start_combining(tab, ["Census Tract 1", "Lake County"])
  save_neighborhood(tab, "Region")
  expect problem(tab).starts_with(
    "Going by their names, “Lake County” may include “Census Tract 1; Lake County; Ohio”."
  )
  expect row(tab, "Region") == []
}

test "a saved neighborhood that counts a tract twice still loads, and has no figure" {
  var sheet =
    Pasted.read("Area\tPeople\nTract 1; Lake; Ohio\t800 ±9\nTract 1\t800 ±9").added_to(Sheet {})
  sheet.neighborhoods.push(Neighborhood {
    id: 9,
    name: "Twice",
    members: Members.covering(sheet.areas),
  })

  tab = open_tab("/")
  tab.store(:local, "sheet", json.encode(sheet))
  tab.reload()
  expect tab.texts(css(".figure")) == ["may overlap", "800 ±9", "800 ±9"]
  tab.click(cell("Twice", 1))
  expect tab.has_text(css(".trust"), "Look at Tract 1; Lake; Ohio, Tract 1.")
}

test "one area, or no name, isn't a neighborhood" {
  tab = open_tab("/")
  start_combining(tab, ["Tract 101"])
  save_neighborhood(tab, "Alone")
  expect problem(tab) == "A neighborhood needs two or more separate areas."
  tab.click("Cancel")
  tab.click("Select Tract 102")
  tab.click("Combine 2 rows")
  tab.click("Save neighborhood")
  expect problem(tab) == "Give the neighborhood a name."
}

test "adding a withheld tract to a neighborhood takes back its sentence" {
  tab = open_tab("/")
  expect sentence(tab).contains("higher")
  tab.click("Change the 3 areas of Millrace")
  tab.type("Areas in it", "501")
  tab.click(role(:option, "Tract 501"))
  tab.click("Save neighborhood")
  expect row(tab, "Millrace")[1..4] == ["withheld", "withheld", "3,004 ±503"]
  expect stamp(tab) == "Can’t be tested" and not sentence(tab).contains("higher")
}

test "rows can be ticked across several searches" {
  tab = open_tab("/")
  for name in ["Tract 403", "Tract 101"] {
    tab.type("Find a place", name)
    tab.click("Select {name}")
  }

  tab.click("Combine 2 rows")
  save_neighborhood(tab, "Ends")
  expect row(tab, "Ends")[5] == "1,910 no margin"
}

test "a city and a county are combined only once the reporter vouches for them" {
  tab = open_tab("/")
  paste_table(tab, "Area\tHomes\nElm city, Ohio\t900 ±30\nLake County, Ohio\t500 ±40")
  start_combining(tab, ["Elm city", "Lake County"])
  save_neighborhood(tab, "Region")
  expect problem(tab).starts_with("Check that these areas don’t overlap")
  tab.click("I’ve checked that none of these overlap")
  tab.click("Save neighborhood")
  expect row(tab, "Region") == ["1,400 ±50"]
}

test "vouching doesn't carry over to an area that's added afterward" {
  tab = open_tab("/")
  paste_table(tab, "Area,Homes\nTract 1,100 ±5\nLake County,900 ±30\nElm city,500 ±40")
  start_combining(tab, ["Tract 1", "Lake County"])
  expect tab.texts(css(".alert"))
    == ["Lake County and Tract 1 may overlap, and their names don’t say."]
  tab.click("I’ve checked that none of these overlap")
  tab.type("Areas in it", "Elm")
  tab.click(role(:option, "Elm city"))
  save_neighborhood(tab, "Region")
  expect problem(tab).starts_with("Check that these areas don’t overlap")
}

const coded =
  "GEOID,Poor\n39085,20000 ±900\n39085200100,800 ±100\n39085200200,600 ±75\n39035101101,800 ±100"

test "a county's code isn't added to the code of its own tract, even if it's vouched for" {
  tab = open_tab("/")
  paste_table(tab, coded)
  start_combining(tab, ["39085", "39085200100"])
  save_neighborhood(tab, "Region")
  expect problem(tab).starts_with("Going by their names, “39085” may include “39085200100”.")
  tab.click("I’ve checked that none of these overlap")
  tab.click("Save neighborhood")
  expect problem(tab).starts_with("Going by their names") and row(tab, "Region") == []
}

test "codes of one length are added with no question, and others once they're vouched for" {
  tab = open_tab("/")
  paste_table(tab, coded)
  start_combining(tab, ["39085200100", "39085200200"])
  save_neighborhood(tab, "Shore")
  expect row(tab, "Shore") == ["1,400 ±125"]
  start_combining(tab, ["39085", "39035101101"])
  save_neighborhood(tab, "Region")
  expect problem(tab).starts_with("Check that these areas don’t overlap")
  tab.click("I’ve checked that none of these overlap")
  tab.click("Save neighborhood")
  expect row(tab, "Region") == ["20,800 ±906"]
}

test "a saved neighborhood of a county's code and its tract's has no figure" {
  var sheet = Pasted.read(coded).added_to(Sheet {})
  for id, (name, other) in [("Twice", 1), ("Apart", 3)] {
    members = Members.covering([sheet.areas[0], sheet.areas[other]])
    sheet.neighborhoods.push(Neighborhood { id: 9 + id, name, members })
  }

  tab = open_tab("/")
  tab.store(:local, "sheet", json.encode(sheet))
  tab.reload()
  expect row(tab, "Twice") == ["may overlap"] and row(tab, "Apart") == ["20,800 ±906"]
}
