// What the Census Bureau's codes for areas show about an overlap. A state has 2 digits, its
// counties add 3, their tracts add 6, and so on.

// A shorter code may be a city's or a ZIP code, which can begin with another's digits by chance.
const tract_digits = 11

// The "39085" of "39085" or of "0500000US39085". The nation's "0100000US" has an empty code.
pub fn code_of(name: Str) -> Text? {
  if not name.is_empty() and is_digits(name) { return name }

  upper = name.upper_ascii()
  (level, some(code)) = upper.cut_text("US") else return none
  if is_level(level) and is_digits(code) { code } else { none }
}

// Such as "0500000", or the "860Z200" of a ZIP code.
fn is_level(text: Str) -> Bool {
  text.size >= 3
    and is_digits(text.first_bytes(3))
    and text.bytes.all(it => it is '0'..='9' | 'A'..='Z')
}

fn is_digits(text: Str) -> Bool { text.bytes.all(it => it.is_digit()) }

// No code is there twice, and none as long as a tract's begins with another.
pub spec fn are_apart(codes: [Text?]) -> Bool {
  every wide in 0..codes.size {
    every narrow in 0..codes.size {
      if wide != narrow and codes[wide] is some(outer) and codes[narrow] is some(inner) {
        inner != outer and not (inner.size >= tract_digits and inner.starts_with(outer))
      }
    }
  }
}

// The positions of a code, and of one that's the same or inside it.
pub fn find_overlap(codes: [Text?]) -> (Size, Size)? {
  claim (result is none) == are_apart(codes)
  claim if result is some((wide, narrow)) { wide < codes.size and narrow < codes.size }

  var positions = Map<Text, Size>()
  for at, entry in codes {
    invariant every code, position in positions { position < at and codes[position] == code }
    invariant every done in 0..at {
      if codes[done] is some(code) { positions.get(code) == done }
    }

    code = entry else continue
    if positions.get(code) is some(earlier) { return (earlier, at) }
    positions[code] = at
  }

  for narrow, entry in codes {
    invariant every done in 0..narrow {
      if codes[done] is some(inner) and inner.size >= tract_digits {
        every outer, _ in positions { outer == inner or not inner.starts_with(outer) }
      }
    }

    code = entry else continue
    if code.size < tract_digits { continue }
    for size in 0..code.size {
      invariant every outer, _ in positions { outer.size >= size or not code.starts_with(outer) }

      if positions.get(code[..size]) is some(wide) { return (wide, narrow) }
    }
  }

  none
}

// The positions of two codes of different lengths, which are for different kinds of area.
pub fn find_doubt(codes: [Text?]) -> (Size, Size)? {
  one = try codes.find_where(it => it is not none)
  (one, try codes.find_where(it => it is some(code) and code.size != codes[one]?.size))
}
