// The kinds of area that a name can show, and which of them nest.
import ./states

pub type Kind =
  | state
  | county
  | tract
  | block_group
  | block
  | township
  | municipality
  | zip_code
  | congressional_district
  | senate_district
  | house_district
  | school_district

// `words` are in lower case.
pub fn Kind.of(words: [Text]) -> Kind? {
  if words.has("block") {
    return if words.has("group") { :block_group } else { :block }
  }

  if words.has("tract") { return :tract }
  if words.has("zcta5") or words.has("zcta") or words.has("zip") { return :zip_code }
  if words.has("congressional") { return :congressional_district }
  if words.has("senate") { return :senate_district }
  if words.has("house") and words.has("district") { return :house_district }
  if words.has("school") { return :school_district }
  if words is [.., "township"] { return :township }
  if words is [.., "city" | "town" | "village" | "borough" | "cdp"] { return :municipality }
  if words.has("county") or words.has("parish") { return :county }
  if states.full_name(words.join(" ")) is none { none } else { :state }
}

// Whether it's one of the Bureau's own areas, each of which lies wholly in one of the kind above.
pub fn Kind.nests(self) -> Bool { self is :state | :county | :tract | :block_group | :block }

// Tracts nest in counties, but a city, a ZIP code or a district can cut across both.
pub fn Kind.holds(self, inner: Kind) -> Bool {
  match self {
    :state => inner is not :state | :zip_code
    :county => inner is :tract | :block_group | :block
    :tract => inner is :block_group | :block
    :block_group => inner == :block
    else => false
  }
}
