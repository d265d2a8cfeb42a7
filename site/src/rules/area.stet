// Areas, and groups of them in which nobody is counted twice.
import json { Json }
import unicode
import ./codes
import ./names { Name }
import ./total

// The key is the name's parts from the widest inward, as in "/ohio/lake county/tract 7/". So two
// spellings of an area have one key, and its key begins the key of every area inside it. Some
// totals have keys of their own, which total.stet gives.
pub data Area { name: Text, key: Text }
pub Area is Json

pub fn Area.new(name: Str) -> Area { Area { name: unicode.trim(name), key: key_for(name) } }

fn key_for(name: Str) -> Text {
  plain = unicode.name_key(name).replace("\u{a0}", " ").replace(";", ",").replace(":", "")

  // A "/" inside a part would read as nesting. No ";" is left, so that can stand for it.
  parts = plain.replace("/", ";").split(',').list().map(part => part.words().list().join(" "))
  if parts is [only] and total.covering_key(only) is some(key) { return key }
  "/{parts.reversed().join("/")}/"
}

pub fn Area.is_a_plain_total(self) -> Bool { total.is_plain_key(@key) }

// "Tract 7" for "Tract 7; Lake County; Ohio". The Bureau's semicolons always lead outward, but a
// comma may be part of the name, as in "Cleveland, OH Metro Area".
pub fn Area.short_name(self) -> Str {
  first = @name.cut(';').0.trim()
  (own, some(rest)) = first.cut(',') else return first
  if names.says_only_where(rest, own) { own.trim() } else { first }
}

// An area covers itself too, and two plain totals cover each other, so that they can't be added.
pub fn Area.covers(self, other: Area) -> Bool { @is_a_plain_total() or @encloses(other) }

fn Area.encloses(self, other: Area) -> Bool { other.key.starts_with(@key) }

pub fn Area.overlaps(self, other: Area) -> Bool { @covers(other) or other.covers(self) }

// The areas that a combined row adds up. None is there twice, and none lies inside another.
pub type Members { pub readonly areas: List<Area> }
  // allow(slow-guard): It's tested once, as a saved sheet loads, and a neighborhood is small.
  claim every later in 0..@areas.size {
    every earlier in 0..later { not @areas[earlier].overlaps(@areas[later]) }
  }

pub Members is Json

// Covers all that was picked and nothing else. Of a county and its tract, only the county stays.
pub fn Members.covering(picked: [Area]) -> Members {
  claim every area in picked {
    any member in result.areas { member.covers(area) }
  }

  claim every member in result.areas { picked.has(member) }

  if picked.first_where(it => it.is_a_plain_total()) is some(whole) {
    return Members { areas: [whole] }
  }

  // A wider area has a shorter key, so it comes before any that it covers. This tries every pair,
  // so it doesn't ask again whether one is a total.
  var areas = List<Area>()
  ordered = picked.sorted_by(area => area.key.size)
  for at, area in ordered {
    invariant every kept in areas {
      picked.has(kept)
        and every later in at..ordered.size { kept.key.size <= ordered[later].key.size }
    }

    if not areas.any(kept => kept.encloses(area)) { areas.push(area) }
  }

  Members { areas }
}

// The harm that the type rules out: one household's block being added in by two members.
pub proof fn nobody_is_counted_twice(members: Members, block: Area, first: Size, second: Size) {
  require first < second < members.areas.size
  claim not (members.areas[first].covers(block) and members.areas[second].covers(block))
}

pub spec fn have_separate_names(areas: [Area]) -> Bool {
  names.are_apart(areas.map(area => Name(area.name)))
    and codes.are_apart(areas.map(area => codes.code_of(area.name)))
}

// An area, and one that its name shows may be the same or inside it, though their keys don't.
pub fn overlapping_pair(areas: [Area]) -> (Area, Area)? {
  claim (result is none) == have_separate_names(areas)

  if areas.size < 2 { return none }

  by_words = names.find_overlap(areas.map(area => Name(area.name)))
  (wide, narrow) = by_words else try codes.find_overlap(areas.map(area => codes.code_of(area.name)))
  (areas[wide], areas[narrow])
}

// Two areas whose names don't show that they're separate, which the reporter has to vouch for.
pub fn doubtful_pair(areas: [Area]) -> (Area, Area)? {
  by_words = names.find_doubt(areas.map(area => Name(area.name)))
  (one, other) = by_words else try codes.find_doubt(areas.map(area => codes.code_of(area.name)))
  (areas[one], areas[other])
}

// Whether some are of kinds that may well overlap, such as a city and a county.
pub fn may_cross(areas: [Area]) -> Bool {
  names.find_crossing(areas.map(area => Name(area.name))) is not none
}
