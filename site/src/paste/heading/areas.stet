// Headings that say which place a row is for.
import ./words { mentions, words_of }

// The last three columns answer different questions, so a heading can have any without the others.
// - `is_an_area`: A first column with this heading is never passed over for the second without
//   asking the reporter, even if it holds only numbers.
// - `rules_out_figures`: Census files put it beside their figures, so its numbers are never read as
//   estimates, and words in the next column may be the names. Numbers under "Ward" are read.
// - `label`: Those that have one name a place together, in this order, from the smallest area
//   outward. It goes before a bare number, as in "Tract 101; Lake County".
table KnownHeading | plain: Str     | is_an_area: Bool | rules_out_figures: Bool | label: Str? {
  block_group      | "block group"  | true             | true                    | "Block group"
  tract            | "tract"        | true             | true                    | "Tract"
  place            | "place"        | true             | true                    | "Place"
  city             | "city"         | true             | false                   | "City"
  county           | "county"       | true             | true                    | "County"
  state            | "state"        | true             | true                    | "State"
  zip              | "zip"          | true             | true                    | none
  zcta             | "zcta"         | true             | true                    | none
  parish           | "parish"       | true             | false                   | none
  census_tract     | "census tract" | true             | false                   | none
  block            | "block"        | true             | false                   | none
  town             | "town"         | true             | false                   | none
  township         | "township"     | true             | false                   | none
  village          | "village"      | true             | false                   | none
  borough          | "borough"      | true             | false                   | none
  zip_code         | "zip code"     | true             | false                   | none
  ward             | "ward"         | true             | false                   | none
  district         | "district"     | true             | false                   | none
  precinct         | "precinct"     | true             | false                   | none
  neighborhood     | "neighborhood" | true             | false                   | none
  region           | "region"       | true             | false                   | none
  area             | "area"         | true             | false                   | none
  id               | "id"           | false            | true                    | none
  geoid            | "geoid"        | false            | true                    | none
  geo_id           | "geo id"       | false            | true                    | none
  ucgid            | "ucgid"        | false            | true                    | none
  fips             | "fips"         | false            | true                    | none
  geography        | "geography"    | false            | true                    | none
  year             | "year"         | false            | true                    | none
}

// "BLOCK_GROUP" reads as "block group".
fn known(heading: Str) -> KnownHeading? {
  plain = words_of(heading).join(" ")
  KnownHeading.all.first_where(it => it.plain == plain)
}

pub fn is_for_names(heading: Str) -> Bool {
  words_of(heading).join(" ") is "name" | "geographic area name"
}

pub fn is_a_kind_of_area(heading: Str) -> Bool { known(heading)?.is_an_area else false }

// An annotation may look like a number too.
pub fn rules_out_figures(heading: Str) -> Bool {
  (known(heading)?.rules_out_figures else false) or mentions(heading, ["annotation"])
}

// A column that can name a place together with others.
pub data NamePart { column: Size, label: Text }

// They run from the smallest area to the largest.
pub fn name_parts_in(headings: [Text]) -> List<NamePart> {
  found = headings.map(it => known(it))
  var parts = List<NamePart>()
  for area in KnownHeading.all {
    label = area.label else continue
    for column, heading in found {
      if heading == area { parts.push(NamePart { column, label }) }
    }
  }

  parts
}
