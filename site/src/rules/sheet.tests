import ./column { Step, Unit }
import ./place { places_in }

fn sheet_without_figures() -> Sheet {
  var sheet = Sheet { areas: ["A; Lake", "B; Lake", "B; Pine", "Lake"].map(name => Area(name)) }
  headings: [(Str, Str, Unit)] = [
    ("Renters", "2018", :count), ("Renters", "2023", :count), ("Homes", "2023", :count),
    ("Rent", "2023", :dollars),
  ]
  for (title, period, unit) in headings {
    id = sheet.new_id()
    sheet.columns.push(Column { id, title, period, unit, source: :pasted(Map()) })
  }

  sheet
}

test "rows get the shortest name that's theirs alone, and a tier" {
  var sheet = sheet_without_figures()
  sheet.combine(" North ", [Area("A; Lake"), Area("B; Pine")])
  places = places_in(sheet)
  expect places.map(it => it.name) == ["North", "A", "B; Lake", "B; Pine", "Lake"]
  expect places.map(it => it.tier) == [:neighborhood, :area, :area, :area, :wider(:unknown(1))]
  expect places.map(it => it.overlaps(places[0])) == [true, true, false, true, true]
}

test "a county or a total isn't ranked against its tracts, however short its name" {
  pasted = ["Tract 1; Lake; Ohio", "Tract 2; Lake; Ohio", "Lake", "Overall", "Tract 3"]
  expect places_in(Sheet { areas: pasted.map(name => Area(name)) }).map(it => it.tier.noun())
    == ["area", "area", "wider area", "wider area", "area"]
}

test "a neighborhood needs two separate areas and a name of its own" {
  var sheet = sheet_without_figures()
  pair = [Area("A; Lake"), Area("B; Lake")]
  expect sheet.combine("North", [Area("A; Lake"), Area("Lake")]) fails Refusal {
    reason: "A neighborhood needs two or more separate areas.",
  }

  expect sheet.combine(" ", pair) fails Refusal { reason: "Give the neighborhood a name." }
  sheet.combine("North", pair)
  expect sheet.combine(each("north", "a"), pair) fails Refusal {
    reason: "Another row has that name.",
  }

  sheet.combine("NORTH", pair, replacing: 4)
  expect sheet.neighborhoods.map(it => it.name) == ["NORTH"]
}

test "areas whose names show an overlap aren't combined, though their keys differ" {
  var sheet = Sheet {}
  (tract, other) = ("Census Tract 1; Lake County; Ohio", each("Lake County", "Census Tract 1"))
  picked = [Area(tract), Area("Tract 2"), Area(other)]
  expect sheet.combine("Both", picked, is_vouched_for: true) fails Refusal { .. }
  expect sheet.neighborhoods.is_empty()
}

test "a formula's column gets a title, a period and a unit" {
  var sheet = sheet_without_figures()
  sheet.add_column("", Formula { step: :share, first: 1, second: 2 })
  sheet.add_column("", Formula { step: :change, first: 0, second: 1 })
  expect sheet.columns[4..].map(it => it.heading())
    == ["Share of renters, 2023", "Change in renters, 2018 to 2023"]
  expect sheet.columns[4..].map(it => it.unit) == [:percent, :count]
}

fn objection_to(step: Step, first: Size, second: Size, title: Str = "") -> Text {
  _ = sheet_without_figures().plan_column(title, Formula { step, first, second }) catch e {
    return e.reason
  }

  ""
}

test "a formula that makes no sense is refused" {
  expect objection_to(:share, 1, 1) == "Choose two different columns."
  expect objection_to(:share, 3, 2) == "A share needs two counts."
  expect objection_to(:share, 2, 3) == "A share needs two counts."
  expect objection_to(:share, 0, 2) == "The part and the whole have to be from the same period."
  expect objection_to(:change, 0, 3) == "Those columns are in different units."
  expect objection_to(:change, 1, 0) == "The earlier column has the later period. Swap them."
  expect objection_to(:share, 1, 2, title: "rent") == "Another column has that name."
}

test "a change can't go into another formula, since it shares its figures with its ends" {
  var sheet = sheet_without_figures()
  sheet.add_column("", Formula { step: :change, first: 0, second: 1 })
  (first, second) = each((4, 1), (0, 4))
  expect sheet.plan_column("Again", Formula { step: :change, first, second }) fails Refusal {
    reason: "A change can’t go into another formula.",
  }
}

test "areas whose names can't show that they're separate aren't added without a question" {
  (one, other) = each(
    ("Cleveland", "Cuyahoga County"),
    ("Ward 3", "Tract 1"),
    ("Lake Co.", "Lake County"),
    ("Midwest Region", "Ohio"),
    ("Cleveland, OH Metro Area", "Cuyahoga County, Ohio"),
    ("Kansas City, MO-KS Metro Area", "Overland Park city, Kansas"),
    ("Hempstead town, Nassau County, New York", "Levittown CDP, New York"),
    ("Lake County, Ill.", "Tract 1; Lake County; Illinois"),
    ("Elm city (part), Lake County", "Elm city, Ohio"),
    ("Tract 1; Lake", "Tract 1; Ohio"),
    ("St. Louis County", "Saint Louis County"),
    ("Doña Ana County", "Dona Ana County"),
    ("Eastside total", "Ash"),
    ("Total, Eastside", "Ash"),
    ("All residents", "Ash"),
  )
  var sheet = Sheet {}
  expect sheet.combine("Both", [Area(one), Area(other)]) fails Refusal { .. }
}

test "a slash in a name doesn't put one area inside another" {
  var sheet = Sheet { areas: ["Downtown", "Downtown/Midtown", "Harbor"].map(name => Area(name)) }
  expect places_in(sheet).all(it => it.tier == :area)
  sheet.combine("Center", copy sheet.areas, is_vouched_for: true)
  expect sheet.neighborhoods[0].members.areas.size == 3
}

test "an area that's named after two others may hold either" {
  (joint, single) = (each("Downtown/Midtown", "Downtown & Midtown"), each("Downtown", "Midtown"))
  var sheet = Sheet {}
  expect sheet.combine("Center", [joint, single, "Harbor"].map(it => Area(it))) fails Refusal { .. }
}
