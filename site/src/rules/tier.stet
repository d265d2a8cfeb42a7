// Which places are ranked against each other.
import ./area { Area }
import ./kind { Kind }
import ./names { Name }
import ./total { Total }

// A place is ranked only within its tier. Areas share one, apart from totals and those of a sort
// that has other rows inside it. So a county is ranked with the counties, whether or not its own
// tracts are there.
pub type Tier = neighborhood | area | wider(Sort)

// Where a name doesn't give its kind, the number of its parts tells a state from a county.
pub type Sort = known(Kind) | unknown(parts: Size) | total(Total)

pub fn Tier.noun(self) -> Str {
  match self {
    :neighborhood => "neighborhood"
    :area => "area"
    :wider(_) => "wider area"
  }
}

pub fn tiers_of(areas: [Area]) -> List<Tier> {
  read_names = areas.map(area => Name(area.name))
  sorts = read_names.map(name => sort_of(name))
  present = Set.of(sorts)

  var wider = Set.of(Total.all.map(it => Sort.total(it)))
  for outer in Kind.all {
    if Kind.all.any(inner => inner.nests() and outer.holds(inner) and present.has(:known(inner))) {
      wider.add(:known(outer))
    }
  }

  // "New York" is a state beside "Elm city, Ohio", but may be a city beside "Oklahoma City".
  if read_names.any(name => name.parts.size > 1 and name.parts.last()?.kind == Kind.state) {
    wider.add(:known(:state))
  }

  around = keys_with_rows_inside(areas)
  for at, area in areas {
    if around.has(area.key) { wider.add(sorts[at]) }
  }

  sorts.map(sort => if wider.has(sort) { Tier.wider(sort) } else { Tier.area })
}

fn sort_of(name: Name) -> Sort {
  if name.total is some(sort) { return :total(sort.ranked_as()) }

  // "Washington, DC" isn't a state.
  kind = name.kind() else return :unknown(name.parts.size)
  if kind == :state and name.parts.size > 1 { :unknown(name.parts.size) } else { :known(kind) }
}

fn keys_with_rows_inside(areas: [Area]) -> Set<Text> {
  keys = areas.map(area => area.key).sorted()
  var around = Set<Text>()
  for at, key in keys {
    // Once the keys are sorted, the ones inside an area come straight after its own.
    if keys.get(at + 1) is some(next) and next.starts_with(key) { around.add(key) }

    // The key of "Lake" doesn't begin that of "Tract 7; Lake; Ohio".
    for part in key.cut_last('/').0.cut_last('/').0.split('/') { around.add("/{part}/") }
  }

  around
}
