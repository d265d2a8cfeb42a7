fn overlap(a: Str, b: Str) -> Bool { find_overlap([Name(a), Name(b)]) is not none }

const tract = "Census Tract 1; Lake County; Ohio"

test "a name that leaves parts off, or writes them another way, still shows an overlap" {
  other = each(
    "Lake County",
    "Census Tract 1",
    "Tract 1",
    "Tract 0001.00",
    "Ohio",
    "Lake County, OH",
    "Tract 1, Lake County",
    "Tract 1, Ohio",
    "Tract 1 (Lake County)",
    "Tract 1 in Lake County",
    "Lake County - Tract 1",
    "Lake County: Tract 1",
    "Block Group 2; Census Tract 1",
    "LAKE\u{a0}COUNTY*",
    "Lake County total",
    "Total, Lake County",
    "Ohio, United States",
  )
  expect overlap(tract, other) and overlap(other, tract)
}

test "a row for everything overlaps any other" {
  whole = each(
    "Total",
    "Grand total",
    "County  total:",
    "State total",
    "Subtotal",
    "Overall",
    "All tracts",
    "Total population",
    "Countywide",
    "U.S.",
    "(Total)",
  )
  expect overlap(whole, "Eastside") and overlap("Eastside", whole)
}

test "names that differ where they both say something don't overlap" {
  other = each(
    "Pine County",
    "Indiana",
    "Lake County, Indiana",
    "Lake County, IN",
    "Tract 10",
    "Tract 1.01",
    "Tract 1; Pine County",
    "Tract 1; Lake County; Indiana",
    "Tract 2; Lake County; Ohio",
    "Salt Lake County",
    "Ohio County, West Virginia",
    "Grand County total",
    "All Saints",
    "Grand",
    "Block Group 1; Tract 2; Lake County",
  )
  expect not overlap(tract, other) and not overlap(other, tract)
  expect not overlap("Virginia", "West Virginia") and not overlap("Washington", "Eastside")
  expect not overlap("Downtown (north)", "Downtown (south)")
}

fn are_in_doubt(a: Str, b: Str) -> Bool { find_doubt([Name(a), Name(b)]) is not none }

test "areas that may cross or nest, where the names don't say, are in doubt" {
  (a, b) = each(
    ("Tract 1", "Lake County"),
    ("Block 1001; Tract 1", "Block Group 1; Tract 1"),
    ("Lake County", "Ohio"),
    ("Elm city, Ohio", "Lake County, Ohio"),
    ("Kansas City", "johnson county"),
    ("Elm township", "Elm village"),
    ("ZCTA5 44060", "Tract 1; Lake County; Ohio"),
    ("Congressional District 1", "Elm School District"),
    ("State House District 4", "State Senate District 2"),
    ("Lake", "Tract 1; Lake County"),
    ("Springfield", "Springfield city, Ohio"),
  )
  expect are_in_doubt(a, b) and are_in_doubt(b, a)
}

test "areas of one kind, or that say where they are, aren't in doubt" {
  (a, b) = each(
    ("Tract 1", "Tract 2"),
    ("Tract 1; Pine County", "Lake County"),
    ("Elm city, Indiana", "Ohio"),
    ("Elm city", "Oak village"),
    ("Lake County School District", "Elm School District"),
    ("Eastside", "Westside"),
  )
  expect not are_in_doubt(a, b) and not are_in_doubt(b, a)
}
