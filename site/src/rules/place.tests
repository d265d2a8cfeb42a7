import ../paste/pasted { Pasted }
import ./sheet { is_same_name }

const own_names: List<Text> = ["North", "north", "Tract 1", "Elm city"]

// The first three only say where an area is. The rest are part of what it's called.
const endings: List<Text> = [
  "", ", Ohio", ", Lake County, OH", ", OH Metro Area", ", 2 and 3", ", East",
]

type Action = paste(own: u8, ending: u8) | combine(own: u8)

test "every row has a name of its own, which leaves off only where it is" (actions: List<Action>) {
  var sheet = Pasted.read("Area,Homes\nAsh,1\nBirch,2").added_to(Sheet {})
  for action in actions {
    match action {
      :paste(own, ending) => {
        name = own_names[own % own_names.size] + endings[ending % endings.size]
        sheet = Pasted.read("Area\tHomes\n{name}\t1").added_to(sheet) catch _ { continue }
      }
      :combine(own) => sheet.combine(own_names[own % own_names.size], [
        Area("Ash"), Area("Birch"),
      ]) catch _ {
        continue
      }
    }
  }

  places = places_in(sheet)
  for place in places {
    expect places.count(other => is_same_name(other.name, place.name)) == 1
    if place.members.areas is [area] {
      expect endings[..3].any(ending => area.name == place.name + ending)
    }
  }
}
