// The states, in lower case, with their postal codes.
const states: List<(Text, Text)> = [
  ("al", "alabama"),
  ("ak", "alaska"),
  ("az", "arizona"),
  ("ar", "arkansas"),
  ("ca", "california"),
  ("co", "colorado"),
  ("ct", "connecticut"),
  ("de", "delaware"),
  ("dc", "district of columbia"),
  ("fl", "florida"),
  ("ga", "georgia"),
  ("hi", "hawaii"),
  ("id", "idaho"),
  ("il", "illinois"),
  ("in", "indiana"),
  ("ia", "iowa"),
  ("ks", "kansas"),
  ("ky", "kentucky"),
  ("la", "louisiana"),
  ("me", "maine"),
  ("md", "maryland"),
  ("ma", "massachusetts"),
  ("mi", "michigan"),
  ("mn", "minnesota"),
  ("ms", "mississippi"),
  ("mo", "missouri"),
  ("mt", "montana"),
  ("ne", "nebraska"),
  ("nv", "nevada"),
  ("nh", "new hampshire"),
  ("nj", "new jersey"),
  ("nm", "new mexico"),
  ("ny", "new york"),
  ("nc", "north carolina"),
  ("nd", "north dakota"),
  ("oh", "ohio"),
  ("ok", "oklahoma"),
  ("or", "oregon"),
  ("pa", "pennsylvania"),
  ("pr", "puerto rico"),
  ("ri", "rhode island"),
  ("sc", "south carolina"),
  ("sd", "south dakota"),
  ("tn", "tennessee"),
  ("tx", "texas"),
  ("ut", "utah"),
  ("vt", "vermont"),
  ("va", "virginia"),
  ("wa", "washington"),
  ("wv", "west virginia"),
  ("wi", "wisconsin"),
  ("wy", "wyoming"),
]

const full_names = Map.of(states + states.map(((_, name)) => (name, name)), it => it)

// Gives "ohio" for "oh", and for "ohio".
pub fn full_name(name_or_code: Str) -> Text? { full_names.get(name_or_code) }
