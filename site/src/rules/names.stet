// What two areas' names show about an overlap. A key only matches a name that's written out to the
// same state, so this also takes names that leave parts off, or write them another way.
import text_search
import unicode
import ./kind { Kind }
import ./states
import ./total { Total }

// One area in a name, such as the "lake county" in "Tract 7; Lake County; Ohio".
pub data Part { text: Text, kind: Kind? }

// Its own part comes first, and then the areas around it. A total's own part has no kind.
pub type Name { pub readonly total: Total?, pub readonly parts: List<Part> }
  claim @total == :whole_table or not @parts.is_empty()

pub fn Name.new(written: Str) -> Name {
  plain = with_commas(written)
  var parts = read_parts(plain)
  sort = Total.of(plain.replace(",", " ").words().list().map(plain_word), parts.first())
  if sort is not none and edit parts.first() is some(own) { own.kind = none }

  Name { total: sort, parts }
}

pub fn Name.kind(self) -> Kind? { @parts.first()?.kind }

// Whether it would lie wholly in some area of that kind.
fn Name.fits_in(self, outer: Kind) -> Bool {
  if @total is some(sort) { return sort.fits_in(outer) }
  outer.holds(@kind() else return false)
}

// In lower case, with a comma for whatever sets its parts apart.
fn with_commas(name: Str) -> Text {
  var plain = text_search.fold(unicode.name_key(name)).replace("\u{a0}", " ")
  for mark in [";", ":", "(", ")", " - ", " – ", " in "] { plain = plain.replace(mark, ",") }
  plain
}

fn read_parts(plain: Str) -> List<Part> { plain.split(',').list().filter_map(read_part) }

fn read_part(text: Str) -> Part? {
  words = text.words().list().map(plain_word).filter(it => not it.is_empty() and it != "census")
  telling = words.filter(it => not total.is_a_word_for_total(it))
  joined = telling.join(" ")
  if total.means_the_whole_table(joined, telling.size < words.size) { return none }

  Part { text: states.full_name(joined) else joined, kind: Kind.of(telling) }
}

// Drops the dots and stars of "St. Paul*", and the padding of tract "0101.00".
fn plain_word(word: Str) -> Text {
  if word == "saint" { return "st" }

  (whole, fraction) = word.cut('.')
  number = whole.to_int() else return word.replace(".", "").replace("*", "")
  if fraction is some(decimals) and decimals is not "" | "00" {
    "{number}.{decimals}"
  } else {
    "{number}"
  }
}

// Whether the rest of a name has nothing but the areas around its own, such as a county and a
// state.
pub fn says_only_where(rest: Str, own: Str) -> Bool {
  own_kind = read_part(own.lower_ascii())?.kind
  read_parts(with_commas(rest)).all(
    part => part.kind is some(kind) and kind.nests() and not (own_kind?.holds(kind) else false)
  )
}

// Whether `narrow` could be the area that `wide` names, or inside it. That's when it mentions that
// area, and the two don't put it in different places.
pub fn may_cover(wide: Name, narrow: Name) -> Bool {
  claim if wide.total == :whole_table { result }
  claim if result {
    wide.total == :whole_table or narrow.parts.any(part => part.text == wide.parts[0].text)
  }

  if wide.total == :whole_table { return true }
  for at, part in narrow.parts {
    if part.text == wide.parts[0].text and not contradict(wide.parts[1..], narrow.parts[at + 1..]) {
      return true
    }
  }

  false
}

// "Lake County" contradicts "Pine County", but not "Ohio", and not a name that leaves it off.
fn contradict(a: [Part], b: [Part]) -> Bool {
  a.any(one => not b.has(one) and b.any(other => are_rivals(one, other) and not a.has(other)))
}

// "Washington" may be no state, so it's taken to be the same kind of area as a bare "Lake".
fn are_rivals(a: Part, b: Part) -> Bool { (a.kind else Kind.state) == (b.kind else Kind.state) }

pub spec fn are_apart(names: [Name]) -> Bool {
  every wide in 0..names.size {
    every narrow in 0..names.size { wide == narrow or not may_cover(names[wide], names[narrow]) }
  }
}

// The positions of a name and of one that it may cover. A neighborhood can have thousands of areas,
// so each is only tried against those that it mentions.
pub fn find_overlap(names: [Name]) -> (Size, Size)? {
  claim (result is none) == are_apart(names)
  claim if result is some((wide, narrow)) { wide < names.size and narrow < names.size }

  if names.size < 2 { return none }
  if names.find_where(it => it.total == :whole_table) is some(whole) {
    return (whole, if whole == 0 { 1 } else { 0 })
  }

  positions = positions_by_first_part(names)
  for narrow, name in names {
    invariant every done in 0..narrow {
      every wide in 0..names.size { wide == done or not may_cover(names[wide], names[done]) }
    }

    for at, part in name.parts {
      invariant every wide in 0..names.size {
        if wide != narrow and name.parts[..at].any(it => it.text == names[wide].parts[0].text) {
          not may_cover(names[wide], name)
        }
      }

      namesakes = positions.get(part.text) else continue
      if namesakes.first_where(it => it != narrow and may_cover(names[it], name)) is some(wide) {
        return (wide, narrow)
      }
    }
  }

  none
}

fn positions_by_first_part(names: [Name]) -> Map<Text, List<Size>> {
  claim every at, name in names {
    name.parts.is_empty() or (result.get(name.parts[0].text) is some(found) and found.has(at))
  }

  claim every _, found in result { found.all(at => at < names.size) }

  var positions = Map<Text, List<Size>>()
  for at, name in names {
    if name.parts.first() is some(first) { positions.get_or_insert(first.text, []).push(at) }
  }

  positions
}

// The positions of two names that show no overlap, but leave one likely enough to ask about.
pub fn find_doubt(names: [Name]) -> (Size, Size)? {
  find_crossing(names) else find_unlike(names) else find_joined(names)
}

// The same, for names that say what kinds of area they are.
pub fn find_crossing(names: [Name]) -> (Size, Size)? {
  for kind in Kind.all {
    one = names.find_where(it => it.kind() == kind) else continue
    if names.find_where(it => may_meet(kind, it)) is some(other) { return (one, other) }
  }

  total.find_crossing(names.map(it => it.total)) else find_namesakes(names)
}

// A tract is clear of a county if it names a county of its own. A city never is.
fn may_meet(kind: Kind, name: Name) -> Bool {
  is_in_question = match name.total {
    some(sort) => sort.can_be_vouched_for()
    none => name.kind() is some(own) and own != kind and not own.holds(kind)
  }

  is_in_question and not (name.fits_in(kind) and name.parts.any(part => part.kind == kind))
}

// "Lake" may be short for the "Lake County" in another name.
fn find_namesakes(names: [Name]) -> (Size, Size)? {
  var by_short_form = Map<Text, Size>()
  for at, name in names {
    for part in name.parts.filter(it => it.kind is :county | :township | :municipality) {
      by_short_form[part.text.cut_last(' ').0] = at
    }
  }

  for at, name in names {
    if name.total is not none or name.kind() is not none { continue }
    if by_short_form.get(name.parts[0].text) is some(other) and other != at { return (at, other) }
  }

  none
}

// Two names that differ only show that their areas are separate if they're written the same way.
// "Cleveland" differs from "Cuyahoga County", and "Lake County, Ill." from "Lake County, Illinois".
fn find_unlike(names: [Name]) -> (Size, Size)? {
  var forms = Map<(Total?, List<Kind?>), Size>()
  for at, name in names {
    form = (name.total, kinds_in(name.parts))
    if forms.has(form) { continue }

    for _, other in forms {
      if not lies_in(name, names[other]) and not lies_in(names[other], name) { return (other, at) }
    }

    forms[form] = at
  }

  none
}

// Whether `inner` says which area it's in, among those whose names are written as `outer` is.
fn lies_in(inner: Name, outer: Name) -> Bool {
  inner.fits_in(outer.kind() else return false)
    and kinds_in(inner.parts[1..]).ends_with(kinds_in(outer.parts))
}

fn kinds_in(parts: [Part]) -> List<Kind?> { parts.map(it => it.kind) }

// "Downtown/Midtown" may hold "Midtown", or share it with "Midtown & Harbor".
fn find_joined(names: [Name]) -> (Size, Size)? {
  var joined_in = Map<Text, Size>()
  for at, name in names {
    pieces = pieces_of(name)
    if pieces.size < 2 { continue }
    for piece in pieces { joined_in[piece] = at }
  }

  for at, name in names {
    for piece in pieces_of(name) {
      if joined_in.get(piece) is some(other) and other != at { return (other, at) }
    }
  }

  none
}

fn pieces_of(name: Name) -> List<Text> {
  own = name.parts.first() else return []
  own.text.replace("&", "/").replace(" and ", "/").split('/').list().map(it => Text(it.trim()))
}
