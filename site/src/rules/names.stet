// What two areas' names show about an overlap. A key only matches a name that's written out to the
// same state, so this also takes names that leave parts off, or write them another way.
import text_search
import unicode
import ./kind { Kind }
import ./states

// One area in a name, such as the "lake county" in "Tract 7; Lake County; Ohio".
pub data Part { text: Text, kind: Kind? }

// The area itself comes first, and then those around it. The whole table's row has no parts.
pub fn parts_of(name: Str) -> List<Part> {
  plain = with_commas(name)
  var parts = read_parts(plain)
  own = parts.first() else return []
  words = plain.replace(",", " ").words().list().map(plain_word)

  // "Entire city" isn't one more city, but "Lake County total" is still that county.
  if words is ["all" | "entire" | "whole", ..] or own.text == "sum" {
    parts[0].kind = :whole
  } else if own.kind is none and words.any(word => total_words.has(word)) {
    parts[0].kind = :subtotal
  }

  parts
}

// In lower case, with a comma for whatever sets its parts apart.
fn with_commas(name: Str) -> Text {
  var plain = text_search.fold(unicode.name_key(name)).replace("\u{a0}", " ")
  for mark in [";", ":", "(", ")", " - ", " – ", " in "] { plain = plain.replace(mark, ",") }
  plain
}

fn read_parts(plain: Str) -> List<Part> { plain.split(',').list().filter_map(read_part) }

const total_words: List<Text> = ["total", "totals", "subtotal", "overall", "combined"]

const names_for_everything: List<Text> = [
  "", "citywide", "countywide", "statewide", "nationwide", "united states", "us", "usa", "all",
  "all areas", "all places", "all tracts", "all counties", "all wards", "all neighborhoods",
  "all residents", "all people", "all households",
]

// "Grand total" is everything, but "Grand" is a county in Colorado.
const kinds_of_total: List<Text> = ["grand", "city", "town", "county", "state", "population"]

fn read_part(text: Str) -> Part? {
  words = text.words().list().map(plain_word).filter(it => not it.is_empty() and it != "census")
  telling = words.filter(it => not total_words.has(it))
  joined = telling.join(" ")
  if names_for_everything.has(joined) { return none }
  if telling.size < words.size and kinds_of_total.has(joined) { return none }

  Part { text: states.full_name(joined) else joined, kind: Kind.of(telling) }
}

// Drops the dots and stars of "St. Paul*", and the padding of tract "0101.00".
fn plain_word(word: Str) -> Text {
  if word == "saint" { return "st" }

  (whole, fraction) = word.cut('.')
  number = whole.to_int() else return word.replace(".", "").replace("*", "")
  if fraction is some(decimals) and decimals is not "" | "00" {
    "{number}.{decimals}"
  } else {
    "{number}"
  }
}

// Whether the rest of a name has nothing but the areas around its own, such as a county and a
// state.
pub fn says_only_where(rest: Str, own: Str) -> Bool {
  own_kind = read_part(own.lower_ascii())?.kind
  read_parts(with_commas(rest)).all(
    part => part.kind is some(kind) and kind.nests() and not (own_kind?.holds(kind) else false)
  )
}

// Whether `narrow` could be the area that `wide` names, or inside it. That's when it mentions that
// area, and the two don't put it in different places.
pub fn may_cover(wide: [Part], narrow: [Part]) -> Bool {
  claim if result {
    wide.is_empty() or narrow.any(part => part.text == wide[0].text)
  }

  if wide.is_empty() { return true }
  for at, part in narrow {
    if part.text == wide[0].text and not contradict(wide[1..], narrow[at + 1..]) { return true }
  }

  false
}

// "Lake County" contradicts "Pine County", but not "Ohio", and not a name that leaves it off.
fn contradict(a: [Part], b: [Part]) -> Bool {
  a.any(one => not b.has(one) and b.any(other => are_rivals(one, other) and not a.has(other)))
}

// "Washington" may be no state, so it's taken to be the same kind of area as a bare "Lake".
fn are_rivals(a: Part, b: Part) -> Bool { (a.kind else Kind.state) == (b.kind else Kind.state) }

pub spec fn are_apart(names: [List<Part>]) -> Bool {
  every wide in 0..names.size {
    every narrow in 0..names.size { wide == narrow or not may_cover(names[wide], names[narrow]) }
  }
}

// The positions of a name and of one that it may cover. A neighborhood can have thousands of areas,
// so each is only tried against those that it mentions.
pub fn find_overlap(names: [List<Part>]) -> (Size, Size)? {
  claim (result is none) == are_apart(names)
  claim if result is some((wide, narrow)) { wide < names.size and narrow < names.size }

  if names.size < 2 { return none }
  if names.find_where(it => it.is_empty()) is some(whole) {
    return (whole, if whole == 0 { 1 } else { 0 })
  }

  positions = positions_by_first_part(names)
  for narrow, name in names {
    invariant every done in 0..narrow {
      every wide in 0..names.size { wide == done or not may_cover(names[wide], names[done]) }
    }

    for at, part in name {
      invariant every wide in 0..names.size {
        if wide != narrow and name[..at].any(it => it.text == names[wide][0].text) {
          not may_cover(names[wide], name)
        }
      }

      namesakes = positions.get(part.text) else continue
      if namesakes.first_where(it => it != narrow and may_cover(names[it], name)) is some(wide) {
        return (wide, narrow)
      }
    }
  }

  none
}

fn positions_by_first_part(names: [List<Part>]) -> Map<Text, List<Size>> {
  claim every at, name in names {
    name.is_empty() or (result.get(name[0].text) is some(found) and found.has(at))
  }

  claim every _, found in result { found.all(at => at < names.size) }

  var positions = Map<Text, List<Size>>()
  for at, name in names {
    if name.first() is some(first) { positions.get_or_insert(first.text, []).push(at) }
  }

  positions
}

// The positions of two names that show no overlap, but leave one likely enough to ask about.
pub fn find_doubt(names: [List<Part>]) -> (Size, Size)? {
  find_crossing(names) else find_unlike(names) else find_joined(names)
}

// The same, for names that say what kinds of area they are.
pub fn find_crossing(names: [List<Part>]) -> (Size, Size)? {
  for kind in Kind.all {
    one = names.find_where(it => it.first()?.kind == kind) else continue
    if names.find_where(it => may_meet(kind, it)) is some(other) { return (one, other) }
  }

  find_two_wholes(names) else find_namesakes(names)
}

// Two areas of one kind are separate, but "All districts" and "Entire city" may be the same people.
fn find_two_wholes(names: [List<Part>]) -> (Size, Size)? {
  one = try names.find_where(it => it.first()?.kind == Kind.whole)
  other = try names.find_last_where(it => it.first()?.kind == Kind.whole)
  if one == other { none } else { (one, other) }
}

// A tract is clear of a county if it names a county of its own. A city never is.
fn may_meet(kind: Kind, name: [Part]) -> Bool {
  own = name.first()?.kind else return false
  if own == kind or own.holds(kind) { return false }
  not (kind.holds(own) and name.any(part => part.kind == kind))
}

// "Lake" may be short for the "Lake County" in another name.
fn find_namesakes(names: [List<Part>]) -> (Size, Size)? {
  var by_short_form = Map<Text, Size>()
  for at, name in names {
    for part in name.filter(it => it.kind is :county | :township | :municipality) {
      by_short_form[part.text.cut_last(' ').0] = at
    }
  }

  for at, name in names {
    first = name.first() else continue
    if first.kind is none and by_short_form.get(first.text) is some(other) and other != at {
      return (at, other)
    }
  }

  none
}

// Two names that differ only show that their areas are separate if they're written the same way.
// "Cleveland" differs from "Cuyahoga County", and "Lake County, Ill." from "Lake County, Illinois".
fn find_unlike(names: [List<Part>]) -> (Size, Size)? {
  var forms = Map<List<Kind?>, Size>()
  for at, name in names {
    form = name.map(it => it.kind)
    if forms.has(form) { continue }

    for seen, other in forms {
      if not lies_in(form, seen) and not lies_in(seen, form) { return (other, at) }
    }

    forms[form] = at
  }

  none
}

// Whether a name of the `inner` form says which area of the `outer` form it's in.
fn lies_in(inner: [Kind?], outer: [Kind?]) -> Bool {
  ([some(narrow), ..], [some(wide), ..]) = (inner, outer) else return false
  wide.holds(narrow) and inner.size > outer.size and inner[inner.size - outer.size..] == outer
}

// "Downtown/Midtown" may hold "Midtown", or share it with "Midtown & Harbor".
fn find_joined(names: [List<Part>]) -> (Size, Size)? {
  var joined_in = Map<Text, Size>()
  for at, name in names {
    pieces = pieces_of(name)
    if pieces.size < 2 { continue }
    for piece in pieces { joined_in[piece] = at }
  }

  for at, name in names {
    for piece in pieces_of(name) {
      if joined_in.get(piece) is some(other) and other != at { return (other, at) }
    }
  }

  none
}

fn pieces_of(name: [Part]) -> List<Text> {
  own = name.first() else return []
  own.text.replace("&", "/").replace(" and ", "/").split('/').list().map(it => Text(it.trim()))
}
