// A place is a row of the sheet: a pasted area, or a neighborhood made of several.
import json { Json }
import unicode
import ./area { Area, Members, have_separate_names, overlapping_pair }
import ./column
import ./figure { Figure }
import ./sheet { Sheet }
import ./tier { Tier, tiers_of }

pub type PlaceId = area(Text) | neighborhood(Size)
pub PlaceId is Json

pub fn PlaceId.text(self) -> Text {
  match self {
    :area(key) => "area {key}"
    :neighborhood(id) => "neighborhood {id}"
  }
}

// A neighborhood with a `clash` can't be made, but a sheet that was saved earlier may have one.
pub type Place {
  pub readonly key id: PlaceId,
  pub readonly name: Text,
  pub readonly tier: Tier,
  pub readonly members: Members,
  pub readonly clash: (Area, Area)?,
}
  claim (@clash is none) == have_separate_names(@members.areas)

fn Place.new(id: PlaceId, name: Str, tier: Tier, members: Members) -> Place {
  Place { id, name, tier, members, clash: overlapping_pair(members.areas) }
}

pub fn Place.figure(self, sheet: Sheet, column_id: Size) -> Figure {
  claim if have_separate_names(@members.areas) {
    identical(result, column.figure_for(sheet.columns, column_id, @members))
  } else {
    not result.has_value()
  }

  if @clash is not none { return :missing(:overlapping) }
  column.figure_for(sheet.columns, column_id, @members)
}

pub fn Place.overlaps(self, other: Place) -> Bool {
  @members.areas.any(mine => other.members.areas.any(theirs => mine.overlaps(theirs)))
    or overlapping_pair(@members.areas + other.members.areas) is not none
}

// The neighborhoods, and then the areas. An area goes by its short name, unless another row has it.
pub fn places_in(sheet: Sheet) -> List<Place> {
  var places =
    sheet.neighborhoods.map(it => Place(:neighborhood(it.id), it.name, :neighborhood, it.members))

  short_names = sheet.areas.map(area => Text(area.short_name()))
  var uses = Map<Text, Int>()
  for name in short_names + sheet.neighborhoods.map(it => it.name) {
    uses.get_or_insert(unicode.name_key(name), 0) += 1
  }

  tiers = tiers_of(sheet.areas)
  for at, area in sheet.areas {
    places.push(
      Place(
        :area(area.key),
        if uses.get(unicode.name_key(short_names[at])) == 1 { short_names[at] } else { area.name },
        tiers[at],
        Members.covering([area]),
      )
    )
  }

  places
}
