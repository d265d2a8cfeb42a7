// Rows that total up others: which sorts there are, the names that show each, and what each means
// for adding and for ranking.
import ./kind { Kind }
import ./names { Part }

pub type Total =
  // "Total", "Overall", "All wards" or "United States" can only mean everything in its table. It
  // may cover any other row, so it's never added to one, whatever the reporter vouches for.
  | whole_table
  // "All districts", "Entire city" or "Sum" may mean that too, but "All Saints" doesn't. It's added
  // to another row only if she vouches.
  | likely_whole
  // "Eastside total" is some of the rows. It's added to an area only if she vouches, unless it
  // names its state and the area is another state. It's added to "Westside total" with no question.
  | subtotal

// No total is ranked with the areas. Those that give the same answer here share a chart.
pub fn Total.ranked_as(self) -> Total {
  if self == :likely_whole { :subtotal } else { self }
}

pub fn Total.can_be_vouched_for(self) -> Bool { self != :whole_table }

// Whether it can be taken to lie inside one area of this kind, as "Eastside total, Ohio" does.
pub fn Total.fits_in(self, outer: Kind) -> Bool { self == :subtotal and outer == :state }

// The positions of two totals that she has to vouch for. "All districts" may be the same people as
// "Entire city", or include "Eastside total".
pub fn find_crossing(totals: [Total?]) -> (Size, Size)? {
  whole = try totals.find(:likely_whole)
  if totals.find(:subtotal) is some(part) { return (part, whole) }

  last = try totals.find_last(:likely_whole)
  if last == whole { none } else { (whole, last) }
}

// `words` are all of a name's, and `own` is the first area that it mentions, if there is one.
pub fn Total.of(words: [Text], own: read Part?) -> Total? {
  area = own else return :whole_table

  // "Entire city" isn't one more city, but "Lake County total" is still that county.
  if words is ["all" | "entire" | "whole", ..] or area.text == "sum" { return :likely_whole }
  if area.kind is none and words.any(it => is_a_word_for_total(it)) { :subtotal } else { none }
}

pub fn is_a_word_for_total(word: Str) -> Bool {
  word is "total" | "totals" | "subtotal" | "overall" | "combined"
}

// Whether a part of a name mentions no area. `rest` is what's left of it without its words for a
// total. "Grand total" mentions none, but "Grand" is a county in Colorado.
pub fn means_the_whole_table(rest: Text, says_total: Bool) -> Bool {
  rest.is_empty()
    or plain_names.has(rest)
    or other_names.has(rest)
    or (says_total and rest is "grand" | "city" | "town" | "county" | "state" | "population")
}

// Both lists mean the whole table, and differ only in how a neighborhood is refused. A plain name,
// or the nation's, has a key that covers other rows, so the form leaves those out. Any other name
// has an ordinary key, so the form says that it may include them. Keys are saved, so to move a name
// from one list to the other would change the sheets that have it.
const plain_names: List<Text> = [
  "total", "totals", "grand total", "city total", "county total", "all", "citywide", "countywide",
  "statewide",
]

const other_names: List<Text> = [
  nation, "us", "usa", "nationwide", "all areas", "all places", "all tracts", "all counties",
  "all wards", "all neighborhoods", "all residents", "all people", "all households",
]

const nation = "united states"

// An area's key starts with "/", so that alone is the nation's. A plain total could be any area's,
// so its key is just its name, which also keeps "Citywide" and "Statewide" in rows of their own.
pub fn covering_key(name: Text) -> Text? {
  if plain_names.has(name) { name } else if name == nation { "/" } else { none }
}

// An earlier version of the page saved every plain total with an empty key.
pub fn is_plain_key(key: Text) -> Bool { key.is_empty() or key[0] != '/' }
