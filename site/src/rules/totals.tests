// Rows that total up others. Each keeps its own figures, and none is taken for one more area.
import json
import test_tabs { BrowserTab, css, open_tab }
import ../paste/pasted { Pasted }
import ../steps {
  cell, paste_table, row, sentence, stamp, problem, save_neighborhood, start_combining,
}
import ./area { Area }
import ./fixtures { chart_lines }
import ./place { places_in }
import ./refusal { Refusal }
import ./rekey { read_saved }
import ./sheet { Sheet }

const city_table = "Area,Poor 2014-2018,MOE\nAsh,100,10\nCitywide,3000,140"

// That table as the page saved it while all totals had one key, with a sentence in the notebook.
const city_saved_earlier = """
  \{"areas":[\{"name":"Ash","key":"/ash/"},\{"name":"Citywide","key":""}],"next_id":1,
  "columns":[\{"id":0,"title":"Poor","label":"Poor","period":"2014–2018","unit":"count",
  "source":\{"pasted":\{"/ash/":\{"known":\{"value":100,"margin":10}},
  "":\{"known":\{"value":3000,"margin":140}}}}}],
  "kept":[\{"first":\{"place":\{"area":""},"column":0},
  "second":\{"place":\{"area":"/ash/"},"column":0}}]}
  """

fn paste_the_state_and_then_the_city(tab: BrowserTab) {
  tab.paste("Paste data", "Area,Poor 2019-2023,MOE\nAsh,120,10\nStatewide,900000,9000")
  expect tab.has_text(css(".summary"), "The sheet already has 1 of these places.")
  tab.click("Add to sheet")
  tab.reload()
  expect tab.texts(css(".place")) == ["Ash", "Citywide", "Statewide"]
  expect row(tab, "Citywide") == ["3,000 ±140", "no data"]
  expect row(tab, "Statewide") == ["no data", "900,000 ±9,000"]

  paste_table(tab, "Area,Poor 2019-2023,MOE\nCITYWIDE,3500,150")
  expect tab.texts(css(".place")) == ["Ash", "Citywide", "Statewide"]
  expect row(tab, "Citywide") == ["3,000 ±140", "3,500 ±150"]
  expect row(tab, "Statewide") == ["no data", "900,000 ±9,000"]
}

test "a state's figure doesn't land in the city's row" with test_tabs {
  tab = open_tab("/")
  paste_table(tab, city_table)
  paste_the_state_and_then_the_city(tab)
}

test "a total that was saved earlier keeps its own row and its sentence" with test_tabs {
  tab = open_tab("/")
  tab.store(:local, "sheet", city_saved_earlier)
  tab.reload()
  expect row(tab, "Citywide") == ["3,000 ±140"] and tab.is_visible("Notebook (1)")
  paste_the_state_and_then_the_city(tab)
  expect tab.is_visible("Notebook (1)")
}

const pairs_of_totals: List<(Text, Text)> = [
  ("Citywide", "Statewide"), ("City total", "County total"), ("Total", "Citywide"),
]

fn rates(one: Str, other: Str) -> Text {
  "Area,Poverty rate 2023,MOE\nAsh,30.0%,2.0\nBirch,10.0%,2.0\n{one},20.0%,1.0\n{other},13.0%,0.2"
}

test "two totals are ranked apart from the areas, and checked first" with test_tabs {
  (one, other) = each(pairs_of_totals)
  tab = open_tab("/")
  paste_table(tab, rates(one, other))
  tab.click("Ranks")
  expect tab.texts(css(".league h2")) == ["2 areas", "2 wider areas"]
  expect sentence(tab).contains("in Ash (about 30.0%, ±2.0 points) was the higher of the 2 areas")
  expect stamp(tab) == "Solid enough to print|Passes, but check first"

  tab.click("Compare")
  for name in [one, other] { tab.click(cell(name, 1)) }
  expect sentence(tab).contains("{one} (about 20.0%, ±1.0 points) was higher than that in {other}")
  expect stamp(tab) == "Passes, but check first"
}

test "a total can't be added to another total or to an area, vouched for or not" {
  (one, other) = each(pairs_of_totals)
  var sheet = Pasted.read(rates(one, other)).added_to(Sheet {})
  names: List<Str> = each([one, other], [other, one], ["Ash", one], [other, "Ash", "Birch", one])
  picked = names.map(name => Area(name))
  expect sheet.combine("Both", picked, is_vouched_for: each(false, true)) fails Refusal { .. }
}

test "the form doesn't say that a state is inside a city" with test_tabs {
  tab = open_tab("/")
  paste_table(tab, rates("Citywide", "Statewide"))
  start_combining(tab, ["Ash", "Citywide", "Statewide"])
  expect tab.texts(css(".alert")) == ["Inside another of these areas, and so left out: Ash."]
  save_neighborhood(tab, "Region")
  expect problem(tab) == "A neighborhood needs two or more separate areas."
}

test "two different rows for one total are refused" {
  expect Pasted.read(rates("Citywide", "CITYWIDE")) fails Refusal {
    reason: "There are two different rows for CITYWIDE. Give each place one row, with a name of its own.",
  }
}

// No two of these are the same place, though many are the whole of their own table.
const separate_names: List<Text> = [
  "Total", "Totals", "Grand total", "City total", "County total", "State total", "All", "Citywide",
  "Countywide", "Statewide", "Nationwide", "Overall", "United States", "All wards", "Sum", "Ash",
  "Ash total",
]

type Spelling = plain | shouted | spaced | with_colon

fn Spelling.of(self, name: Str) -> Text {
  match self {
    :plain => name
    :shouted => name.upper_ascii()
    :spaced => name.replace(" ", "\u{a0} ")
    :with_colon => "{name}:"
  }
}

test "every figure stays in the row of the name that it was pasted under" (
  tables: List<List<(u8, Spelling)>>,
) {
  // The model knows a place by its position in the list of names, and not by any key.
  var sheet = Sheet {}, order = Set<Int>(), values = Map<(Int, Size), F64>()
  for drawn in tables.filter(it => not it.is_empty()) {
    column = sheet.columns.size
    var text = "Area,Homes {2000 + column}"
    for (pick, spelling) in drawn {
      place = Int(pick) % separate_names.size
      if values.has((place, column)) { continue }

      order.add(place)
      values[(place, column)] = F64(values.size)
      text.add("\n{spelling.of(separate_names[place])},{values.size - 1}")
    }

    saved = json.encode(Pasted.read(text).added_to(sheet))
    sheet = read_saved(saved) else panic("a saved sheet opens")
  }

  places = places_in(sheet)
  expect places.size == order.size
  for at, place in order.keys() {
    for column in sheet.columns {
      expect places[at].figure(sheet, column.id).value() == values.get((place, column.id))
    }
  }
}

const residents = "Residents, 2023"

fn districts(last: Str) -> Text {
  "Area,Residents 2023,MOE\nDistrict 1,1000,50\nDistrict 2,2000,60\n{last},3000,70"
}

test "All districts isn't ranked with its districts, or added to them unasked" with test_tabs {
  tab = open_tab("/")
  paste_table(tab, districts("All districts"))
  tab.click("Ranks")
  expect sentence(tab).contains("in District 2 (about 2,000, ±60) was the higher of the 2 areas")
  expect stamp(tab) == "Solid enough to print"

  start_combining(tab, ["District 1", "District 2"])
  save_neighborhood(tab, "Both")
  expect row(tab, "Both") == ["3,000 ±78"]
  start_combining(tab, ["District 1", "District 2", "All districts"])
  save_neighborhood(tab, "Twice")
  expect problem(tab).starts_with("Check that these areas don’t overlap")
}

fn all_combined(take sheet: Sheet, is_vouched_for: Bool) -> Text? {
  sheet.combine("Region", copy sheet.areas, is_vouched_for: is_vouched_for) catch _ { return none }
  :known(total) = places_in(sheet)[0].figure(sheet, 0) else panic("every row has a figure")
  "{total.value.to_fixed(0)} ±{total.margin.to_fixed(0)}"
}

test "a name that says it's the whole is ranked apart, and added only if it's vouched for" {
  name = each("All towns", "All ZIP codes", "Entire city", "whole region", "Sum", "All Saints")
  sheet = Pasted.read(districts(name)).added_to(Sheet {})
  expect chart_lines(sheet, residents, :highest) == [
    "In 2023, the number of residents in District 2 (about 2,000, ±60) was the higher of the 2 areas, according to census survey estimates.",
    "",
  ]
  expect all_combined(sheet, false) is none and all_combined(sheet, true) == "6000 ±105"
}

test "a name that only begins with the same letters is an area" {
  name = each("Allentown", "Summit")
  sheet = Pasted.read(districts(name)).added_to(Sheet {})
  expect chart_lines(sheet, residents, :highest)[0]
    .contains("{name} (about 3,000, ±70) was the highest of the 3 areas")
  expect all_combined(sheet, false) == "6000 ±105"
}

test "All wards is refused, even if it's vouched for" {
  expect all_combined(Pasted.read(districts("All wards")).added_to(Sheet {}), true) is none
}

// What may follow All, Entire or Whole. Many of these would pass for a kind of area.
const wholes: List<Text> = [
  " districts", " city", " county", " ZIP codes", " block groups", " school districts", " of Ohio",
  " towns, Ohio", " (Lake County)", ": Ohio", " tracts; Lake County; Ohio", " wards total",
]

const area_names: List<Text> = [
  "District 1",
  "Elm city",
  "Pine County",
  "Pine County, Iowa",
  "ZIP 44060",
  "Block Group 2",
  "Iowa",
  "Elm School District",
  "Ash, Iowa",
  "Tract 1; Pine County; Iowa",
  "39085",
]

data Whole { opener: u8, rest: u8, spelling: Spelling }

fn Whole.name(self) -> Text {
  opener = ["All", "Entire", "whole", "Sum"][@opener % 4]
  @spelling.of(if opener == "Sum" { opener } else { opener + wholes[@rest % wholes.size] })
}

fn two_rows(one: Str, other: Str, is_reversed: Bool) -> Sheet {
  var lines = ["{one}\t900 ±9", "{other}\t100 ±9"]
  if is_reversed { lines.reverse() }
  Pasted.read("Area\tHomes\n{lines.join("\n")}").added_to(Sheet {})
}

test "the whole is never ranked with an area, or added to one unasked" (
  whole: Whole,
  is_reversed: Bool,
) {
  sheet = two_rows(whole.name(), each(area_names), is_reversed)
  expect chart_lines(sheet, "Homes", :highest) == ["", ""] and all_combined(sheet, false) is none
}

test "nor is it added unasked to another total, or called higher with no caution" (
  whole: Whole,
  other: Whole?,
  is_reversed: Bool,
) {
  name = other?.name() else "Eastside total"
  if Area(name).key == Area(whole.name()).key { return }

  sheet = two_rows(whole.name(), name, is_reversed)
  expect all_combined(sheet, false) is none

  // "All wards" can only be the whole table, so it's charted with "Total" instead.
  if sheet.areas.any(it => it.key == Area("All wards total").key) {
    expect chart_lines(sheet, "Homes", :highest) == ["", ""]
  } else {
    expect chart_lines(sheet, "Homes", :highest) is [only] and only.contains("[Check first:")
  }
}

fn ash_birch_and(total: Str) -> Text {
  "Area,Residents 2023,MOE\nAsh,1000,50\nBirch,2000,60\n{total},3000,70"
}

test "some totals leave the areas out of a neighborhood, and others refuse it" with test_tabs {
  set_time_limit(120s)
  (total, leaves_them_out) =
    each(("Total", true), ("United States", true), ("Overall", false), ("Nationwide", false))
  tab = open_tab("/")
  paste_table(tab, ash_birch_and(total))
  for name in [total, "Ash"] { tab.click(cell(name, 1)) }
  expect sentence(tab).contains("was higher than") and stamp(tab) == "Passes, but check first"
  expect tab.texts(css(".cautions li"))
    == ["{total} and Ash overlap, but the test treats them as independent."]

  start_combining(tab, ["Ash", "Birch", total])
  alerts = tab.texts(css(".alert"))
  save_neighborhood(tab, "Region")
  if leaves_them_out {
    expect alerts == ["Inside another of these areas, and so left out: Ash, Birch."]
    expect problem(tab) == "A neighborhood needs two or more separate areas."
  } else {
    expect alerts == ["Ash and {total} may overlap, and their names don’t say."]
    expect problem(tab)
      == "Going by their names, “{total}” may include “Ash”. Take one out, or paste them with names that tell them apart."
  }
}

test "the whole table's totals have one chart, and other totals another" {
  text = "{ash_birch_and("Total")}\nOverall,5000,70\nEastside total,900,20\nAll districts,4000,70"
  (start, source) = ("In 2023, the number of residents in", "according to census survey estimates.")
  expect chart_lines(Pasted.read(text).added_to(Sheet {}), residents, :highest) == [
    "{start} Birch (about 2,000, ±60) was the higher of the 2 areas, {source}",
    "{start} Overall (about 5,000, ±70) was the higher of the 2 wider areas, {source} [Check first: Overall and Total overlap, but the test treats them as independent.]",
    "{start} All districts (about 4,000, ±70) was the higher of the 2 wider areas, {source} [Check first: These are different kinds of area. If they overlap, they aren’t independent.]",
  ]
}
