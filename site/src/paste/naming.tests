// first_column.tests has the tables that the reporter is asked about.
import ../rules/figure { Figure }
import ../rules/place { places_in }
import ../rules/sheet { Sheet }
import ./fixtures { figures_of, refusal_of }
import ./pasted { Pasted }

fn names_in(text: Str) -> List<Text> { Pasted.read(text).areas.map(it => it.name) }

test "columns for areas of several sizes name a place together" {
  lakes = Pasted.read("County,State,Poor\nLake County,Ohio,1\nLake County,Indiana,2")
  expect places_in(lakes.added_to(Sheet {})).map(it => it.name)
    == ["Lake County; Ohio", "Lake County; Indiana"]
  expect lakes.unused == []
  expect names_in("County,Tract,Poor\nLake County,101,1") == ["Tract 101; Lake County"]
  expect names_in("state,county,Poor\n39,085,1") == ["County 085; State 39"]
  expect names_in("State,County,Poor\nOhio,0500000US39085,1") == ["County 0500000US39085; Ohio"]
  expect names_in("GEOID,City,State,Poor\n3916000,Cleveland,Ohio,1") == ["Cleveland; Ohio"]
  expect refusal_of("State,County,Poor\n,,1") == "One row has figures but no name."
}

test "names that come from any other column, or from the only such one, stand alone" {
  expect names_in("State,County,Name,Poor\nOhio,Lake County,Mentor,1") == ["Mentor"]
  expect names_in("Area,State,County,Poor\nShore,Ohio,Lake County,1") == ["Shore"]
  expect names_in("GEOID,State,County,Poor\n39085,Ohio,Lake County,1") == ["39085"]
  expect names_in("Tract,Poor\n101,1") == ["101"]
}

// From the smallest to the largest.
table Extent  | heading: Str  | example: Str     | number: Str {
  block_group | "Block group" | "Block Group 2"  | "2"
  tract       | "Tract"       | "Census Tract 7" | "7.01"
  place       | "Place"       | "Shore CDP"      | "49056"
  city        | "City"        | "Mentor"         | "12"
  county      | "County"      | "Lake County"    | "085"
  state       | "State"       | "Ohio"           | "39"
}

type Filling = named | numbered | blank

test "a row's name has every area that its table puts it in, smallest first" (
  drawn: List<(Extent, Filling)>,
  is_shouted: Bool,
  figures_at: u8,
) {
  var seen = Set<Extent>()
  standing = drawn.filter(it => seen.add(it.0))
  if standing.size < 2 or standing.all(it => it.1 == :blank) { return }

  var columns = standing.map(
    ((extent, filling)) => (
      if is_shouted { extent.heading.upper_ascii() } else { Text(extent.heading) },
      Text(match filling {
        :named => extent.example
        :numbered => extent.number
        :blank => ""
      }),
    )
  )
  columns.insert(1 + Int(figures_at) % columns.size, ("Poor", "500 ±40"))
  text = "{columns.map(it => it.0).join(",")}\n{columns.map(it => it.1).join(",")}"

  var parts = List<Text>()
  for extent in Extent.all {
    if standing.has((extent, :named)) { parts.push(extent.example) }
    if standing.has((extent, :numbered)) { parts.push("{extent.heading} {extent.number}") }
  }

  expect names_in(text) == [parts.join("; ")]
  expect figures_of(text) == [[Figure(500.0, 40.0)]] and Pasted.read(text).unused == []
}
