import ../paste/pasted { Pasted }
import ./league { leagues }
import ./sheet { is_same_name }

const own_names: List<Text> = ["North", "north", "Tract 1", "Elm city"]

// The first three only say where an area is. The rest are part of what it's called.
const endings: List<Text> = [
  "", ", Ohio", ", Lake County, OH", ", OH Metro Area", ", 2 and 3", ", East",
]

type Action = paste(own: u8, ending: u8) | combine(own: u8)

test "every row has a name of its own, which leaves off only where it is" (actions: List<Action>) {
  var sheet = Pasted.read("Area,Homes\nAsh,1\nBirch,2").added_to(Sheet {})
  for action in actions {
    match action {
      :paste(own, ending) => {
        name = own_names[own % own_names.size] + endings[ending % endings.size]
        sheet = Pasted.read("Area\tHomes\n{name}\t1").added_to(sheet) catch _ { continue }
      }
      :combine(own) => sheet.combine(own_names[own % own_names.size], [
        Area("Ash"), Area("Birch"),
      ]) catch _ {
        continue
      }
    }
  }

  places = places_in(sheet)
  for place in places {
    expect places.count(other => is_same_name(other.name, place.name)) == 1
    if place.members.areas is [area] {
      expect endings[..3].any(ending => area.name == place.name + ending)
    }
  }
}

fn ranked_together(pasted: [Str]) -> List<Text> {
  sheet = Sheet { areas: pasted.map(name => Area(name)) }
  places = places_in(sheet)
  leagues(sheet, places, 0).map(league => league.positions.map(at => places[at].name).join(" + "))
}

test "a state or a county is ranked with its own kind, whichever has rows inside it" {
  expect ranked_together(["Ohio", "Indiana", "Iowa", "Lake County, Ohio"])
    == ["Ohio + Indiana + Iowa", "Lake County"]
  expect ranked_together(["Lake County, OH", "Pine County, OH", "Tract 1; Lake County; Ohio"])
    == ["Lake County + Pine County", "Tract 1"]
  expect ranked_together(["Ohio", "Overall", "Lake County", "Tract 1", "Eastside total"])
    == ["Ohio", "Overall", "Lake County", "Tract 1", "Eastside total"]
  expect ranked_together(["West Town", "Logan Square", "All Saints"])
    == ["West Town + Logan Square", "All Saints"]
  expect ranked_together(["Lake", "Pine", "Tract 1; Lake"]) == ["Lake + Pine", "Tract 1"]
  expect ranked_together(["Ohio", "Elm city, Indiana"]) == ["Ohio", "Elm city"]
}

test "a list of like places is ranked whole, though their names look like other kinds" {
  pasted: List<Str> = each(
    ["New York", "Chicago", "Oklahoma City", "Washington"],
    ["New York, NY", "Yonkers, NY", "Washington, DC", "Seattle, Washington"],
    ["Lake County, Ohio", "Baltimore city, Maryland", "District of Columbia, District of Columbia"],
    ["West Town", "Logan Square", "Allentown"],
  )
  expect ranked_together(pasted).size == 1
}
