// A made-up country with a map, which says who really lives where. Its counties and tracts reuse
// their names, as real ones do, and its rows are named in all the ways that people shorten them.
import ../paste/pasted { Pasted }
import ./area { Area }
import ./place { places_in }
import ./refusal { Refusal }
import ./sheet { Sheet }

// A state, a county, a tract or a block group, as the turns taken to reach it from the top.
type Path = List<Bool> where 1 <= it.size <= 4

data Spelling { is_short: Bool, is_shouted: Bool, has_commas: Bool }
data Row { path: Path, spelling: Spelling, left_off: [Bool; 3] }
type Rows = List<Row> where it.size <= 5

// Block group n of the 16 has 2ⁿ people. So an area's population is also the set of its groups.
fn people_in(path: [Bool]) -> Int {
  if path.size < 4 { return people_in(path + [false]) + people_in(path + [true]) }

  var number = 0
  for turn in path { number = 2 * number + Int(turn) }
  1 << number
}

fn part_of_name(depth: Int, turn: Bool, is_short: Bool) -> Text {
  match depth {
    0 if is_short => if turn { "OH" } else { "IN" }
    0 => if turn { "Ohio" } else { "Indiana" }
    1 => if turn { "Lake County" } else { "Salt Lake County" }
    2 if is_short => if turn { "Tract 0001.00" } else { "Tract 0010.00" }
    2 => if turn { "Census Tract 1" } else { "Census Tract 10" }
    else => if turn { "Block Group 1" } else { "Block Group 2" }
  }
}

fn Row.names_depth(self, depth: Int) -> Bool { depth == @path.size - 1 or not @left_off[depth] }

fn Row.name(self) -> Text {
  var parts = List<Text>()
  for depth, turn in reverse @path {
    if @names_depth(depth) { parts.push(part_of_name(depth, turn, @spelling.is_short)) }
  }

  name = parts.join(if @spelling.has_commas { "," } else { ";  " })
  if @spelling.is_shouted { name.upper_ascii() } else { name }
}

// A sheet has one row for a name, so a later row with the same name is dropped.
fn distinct(rows: [Row]) -> List<Row> {
  var keys = Set<Text>()
  rows.filter(row => keys.add(Area(row.name()).key))
}

// The population of all the rows combined, and the rows that were counted. It's none if refused.
fn combined(rows: [Row], is_vouched_for: Bool) -> (F64?, List<Row>)? {
  if rows.is_empty() { return none }

  lines = rows.map(row => "{row.name()}\t{people_in(row.path)} ±1")
  var sheet = Pasted.read("Area\tPeople\n{lines.join("\n")}").added_to(Sheet {})
  sheet.combine("Region", copy sheet.areas, is_vouched_for: is_vouched_for) catch _ { return none }
  region = places_in(sheet)[0]
  counted = rows.filter(row => region.members.areas.has(Area(row.name())))
  (region.figure(sheet, 0).value(), counted)
}

fn people_in_any(rows: [Row]) -> F64 {
  var groups = 0
  for row in rows { groups |= people_in(row.path) }
  F64(groups)
}

test "however rows are named, nobody is counted twice unless the reporter vouches" (rows: Rows) {
  if combined(distinct(rows), false) is some((total, counted)) {
    expect total == people_in_any(counted)
  }
}

test "vouching doesn't add a row to one that its name puts it in" (inner: Row, outer: Row) {
  for depth in 0..inner.path.size {
    if not inner.names_depth(depth) { continue }

    around = Row { ..outer, path: inner.path[..=depth] }
    expect combined(distinct([inner, around]), true) is none
    expect combined(distinct([around, inner]), true) is none
  }
}

test "rows with their full names are combined, and everyone in them is counted" (
  paths: List<Path>,
  spelling: Spelling,
) {
  rows = distinct(paths.map(path => Row { path, spelling, left_off: [false; 3] }))
  is_one_area = rows.is_empty() or rows.any(row => F64(people_in(row.path)) == people_in_any(rows))
  match combined(rows, false) {
    some((total, _)) => expect total == people_in_any(rows)
    none => expect is_one_area
  }
}

// Each of these could stand for an area of any size, for all that the page can tell.
const nicknames: List<Text> = ["Shore", "Shore Co.", "OH-IN Metro Area", "Shore total", "Ward 3"]

test "rows that share people aren't added unasked, though one has words that the page can't read" (
  loose: Row,
  other: Row,
  nickname_at: [u8?; 4],
) {
  if people_in(loose.path) & people_in(other.path) == 0 { return }

  var parts = List<Text>()
  for depth, turn in reverse loose.path {
    if not loose.names_depth(depth) { continue }

    nickname = nickname_at[depth].map(it => nicknames[it % nicknames.size])
    parts.push(nickname else part_of_name(depth, turn, loose.spelling.is_short))
  }

  var sheet = Sheet {}
  expect sheet.combine("Region", [Area(parts.join(", ")), Area(other.name())]) fails Refusal { .. }
}

test "rows are ranked together just when they're the same kind of area" (drawn: Rows) {
  rows = distinct(drawn)
  places = places_in(Sheet { areas: rows.map(row => Area(row.name())) })
  for one, row in rows {
    for other, rival in rows {
      expect (places[one].tier == places[other].tier) == (row.path.size == rival.path.size)
    }
  }
}

test "with a column for each size of area, every row keeps its people, and is counted once" (
  paths: List<Path>,
  is_reversed: Bool,
) {
  spelling = Spelling { is_short: false, is_shouted: false, has_commas: false }
  rows = distinct(paths.map(path => Row { path, spelling, left_off: [false; 3] }))
  if rows.is_empty() { return }

  var text = if is_reversed {
    "Block group,Tract,County,State"
  } else {
    "State,County,Tract,Block group"
  }

  text.add(",People")
  for row in rows {
    var cells =
      List.filled_by(4, at => row.path.get(at).map(it => part_of_name(at, it, false)) else "")
    if is_reversed { cells.reverse() }
    text.add("\n{cells.join(",")},{people_in(row.path)} ±1")
  }

  var sheet = Pasted.read(text).added_to(Sheet {})
  expect sheet.areas.map(area => area.key) == rows.map(row => Area(row.name()).key)
  expect places_in(sheet).map(it => it.figure(sheet, 0).value() else -1.0)
    == rows.map(row => F64(people_in(row.path)))

  if rows.any(row => F64(people_in(row.path)) == people_in_any(rows)) { return }

  sheet.combine("Region", copy sheet.areas)
  expect places_in(sheet)[0].figure(sheet, 0).value() == people_in_any(rows)
}

// The Bureau's digits for each turn, and what it puts before a code of each depth.
const digits: List<List<Text>> = [["01", "39"], ["001", "085"], ["020100", "200100"], ["1", "2"]]
const levels: List<Text> = ["0400000US", "0500000US", "1400000US", "1500000US"]

data Coded { path: Path, has_level: Bool }
type CodedRows = List<Coded> where 2 <= it.size <= 4

fn Coded.name(self) -> Text {
  var name: Text = if @has_level { levels[@path.size - 1] } else { "" }
  for depth, turn in @path { name.add(digits[depth][Int(turn)]) }
  name
}

test "rows that are named by codes are refused, asked about or added, as the map says" (
  drawn: CodedRows,
) {
  var seen = Set<Text>()
  rows = drawn.filter(row => seen.add(row.name()))
  if rows.size < 2 { return }

  var is_any_shared = false, is_plainly_shared = false
  for at, row in rows {
    for other in rows[..at].filter(it => people_in(it.path) & people_in(row.path) != 0) {
      is_any_shared = true
      if row.path == other.path or max(row.path.size, other.path.size) > 2 {
        is_plainly_shared = true
      }
    }
  }

  is_vouched_for = each(false, true)
  areas = rows.map(row => Area(row.name()))
  var sheet = Sheet { areas }
  _ = sheet.combine("Region", areas, is_vouched_for: is_vouched_for) catch _ {}
  is_added = not sheet.neighborhoods.is_empty()
  if is_added {
    expect sheet.neighborhoods[0].members.areas.size == rows.size
  }

  if is_vouched_for {
    expect is_added == not is_plainly_shared
  } else {
    expect is_added == (not is_any_shared and rows.all(it => it.path.size == rows[0].path.size))
  }
}
