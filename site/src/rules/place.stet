// A place is a row of the sheet: a pasted area, or a neighborhood made of several.
import json { Json }
import ./area { Area, Members }
import ./column
import ./figure { Figure }
import ./sheet { Sheet }

pub type PlaceId = area(Text) | neighborhood(Size)
pub PlaceId is Json

pub fn PlaceId.text(self) -> Text {
  match self {
    :area(key) => "area {key}"
    :neighborhood(id) => "neighborhood {id}"
  }
}

// A place is ranked only within its tier, so never against its own parts. A `wider` area has other
// rows inside it, and its depth tells a state from a county.
pub type Tier = neighborhood | area | wider(depth: Int)

pub fn Tier.noun(self) -> Str {
  match self {
    :neighborhood => "neighborhood"
    :area => "area"
    :wider(_) => "wider area"
  }
}

pub data Place { key id: PlaceId, name: Text, tier: Tier, members: Members }

pub fn Place.figure(self, sheet: Sheet, column_id: Size) -> Figure {
  column.figure_for(sheet.columns, column_id, @members)
}

pub fn Place.overlaps(self, other: Place) -> Bool {
  @members.areas.any(mine => other.members.areas.any(theirs => mine.overlaps(theirs)))
}

// The neighborhoods, and then the areas. An area goes by its short name, unless another has it too.
pub fn places_in(sheet: Sheet) -> List<Place> {
  var places = sheet.neighborhoods.map(it => Place {
    id: :neighborhood(it.id),
    name: it.name,
    tier: :neighborhood,
    members: it.members,
  })

  var uses = Map<Text, Int>()
  for area in sheet.areas { uses.get_or_insert(area.short_name(), 0) += 1 }

  wider = wider_keys(sheet.areas)
  for area in sheet.areas {
    places.push(Place {
      id: :area(area.key),
      name: if uses.get(area.short_name()) == 1 { area.short_name() } else { area.name },
      tier: if wider.has(area.key) { :wider(area.key.bytes.count(it => it == '/')) } else { :area },
      members: Members.covering([area]),
    })
  }

  places
}

// Once the keys are sorted, the ones inside an area come straight after its own.
fn wider_keys(areas: [Area]) -> Set<Text> {
  keys = areas.map(area => area.key).sorted()
  var wider = Set<Text>()
  for at, key in keys {
    if keys.get(at + 1) is some(next) and next.starts_with(key) { wider.add(key) }
  }

  wider
}
