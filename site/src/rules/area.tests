fn kept(names: [Str]) -> List<Text> {
  Members.covering(names.map(name => Area(name))).areas.map(area => area.name)
}

test "an area that's picked twice is kept once, however it's spelled" {
  expect kept(["Tract 7; Lake County", "Tract 8; Lake County", " tract  7, LAKE County"])
    == ["Tract 7; Lake County", "Tract 8; Lake County"]
}

test "an area inside another is left out, in either order" {
  (tract, county) = ("Tract 7; Lake County; Ohio", "Lake County, Ohio")
  expect kept([tract, county]) == [county] and kept([county, tract]) == [county]
  expect kept([tract, "Ohio", "United States"]) == ["United States"]
  expect kept(["Eastside", "Total:", "Westside"]) == ["Total:"]
}

test "a row for the whole table covers every other" {
  whole = each(
    "Total",
    "TOTALS",
    "Grand Total",
    "City total",
    "County total:",
    "All",
    "Citywide",
    "Countywide",
    "Statewide",
  )
  expect kept(["Eastside", whole, "Tract 7; Lake County; Ohio"]) == [whole]
}

test "spaces don't make a second row of a total or of the nation" {
  name = each("City total", "United States")
  expect Area(name.replace(" ", "  ")).key == Area(name).key
}

test "names that only look alike are different areas" {
  expect kept(["Tract 1", "Tract 10", "Virginia", "West Virginia"]).size == 4
  expect kept(["Lake County, Ohio", "Lake County, Indiana"]).size == 2
}

test "saved members that repeat an area don't load" {
  area = json.encode(Area("Tract 7"))
  expect json.try_decode<Members>("\{\"areas\":[{area}]}") is not none
  expect json.try_decode<Members>("\{\"areas\":[{area},{area}]}") is none
}

expect Area("Tract 7; Lake County; Ohio").short_name() == "Tract 7"
expect Area("Ward 1, All Saints Parish").short_name() == "Ward 1"

test "only a comma or a semicolon puts one area inside another" {
  mark = Char(each(u8(32)..127))
  (one, other) = (Area("East"), Area("West"))
  joined = Area("East{mark}West")
  expect not one.covers(joined) and other.covers(joined) == (mark is ',' | ';')
  expect not joined.overlaps(Area("West, East"))
}

fn standing(a: Str, b: Str) -> Str {
  areas = [Area(a), Area(b)]
  if overlapping_pair(areas) is not none { return "refused" }
  if doubtful_pair(areas) is none { "added" } else { "asked" }
}

test "what two codes show about an overlap" {
  (a, b, expected) = each(
    ("0500000US39085", "1400000US39085200100", "refused"),
    ("01001", "1400000US01001020100", "refused"),
    ("0100000US", "39085200100", "refused"),
    ("39085", "0500000US39085", "refused"),
    ("39085", "3908520010", "asked"),
    ("39", "39085", "asked"),
    ("101", "1011", "asked"),
    ("860Z200US44060", "39085200100", "asked"),
    ("39085", "0500000US39035", "added"),
    ("BUS12", "BUS123", "added"),
    ("Ward 3", "Ward 31", "added"),
    ("Downtown", "Ward 3", "added"),
  )
  expect standing(a, b) == expected and standing(b, a) == expected
}
