// A column's period is free text, such as "2019–2023". This finds the years in it.
pub data Years { first: Int, last: Int }

// A range gets an en dash and a survey's length a hyphen, whichever was written. Periods are
// compared as text, so a column's always comes through here.
pub fn tidy(period: Str) -> Text {
  pieces = period.trim().replace("–", "-").split('-').list().map(it => Text(it))
  var tidied = copy pieces[0]
  for at in 1..pieces.size {
    tidied.add("{if make_a_length(pieces[at - 1], pieces[at]) { "-" } else { "–" }}{pieces[at]}")
  }

  tidied
}

// The two sides of "5-year" do, but not those of "Year 2019–Year 2023".
fn make_a_length(before: Str, after: Str) -> Bool {
  words_of(after) is ["year" | "years" | "yr" | "month", ..]
    and words_of(before).last() is some(count)
    and year(count) is none
}

pub fn year(word: Str) -> Int? {
  number = try word.to_int()
  if word.size == 4 and 1900 <= number < 2100 { number } else { none }
}

// A bare year has no range or length to say how long its survey ran, and may be the last of five.
const longest_survey = 5

pub fn years(period: Str, bare_length: Int = 1) -> Years? {
  words = words_of(period)
  var found = List<Int>(), lengths = List<Int>()
  for at, word in words {
    next = words.get(at + 1) else ""
    if year(word) is some(number) {
      found.push(number)
      if short_year(next, number) is some(end) { found.push(end) }
    } else if next is "year" | "years" | "yr" and years_in(word) is some(stated) {
      lengths.push(stated)
    }
  }

  // The Bureau names a survey by its last year, as in "2023 ACS 5-Year Estimates".
  last = try found.max()
  length = lengths.max() else if found.size == 1 { bare_length } else { 1 }
  Years { first: min(try found.min(), last - length + 1), last }
}

table years_in(word: Str) -> Int? {
  "5" or "five"  => 5
  "3" or "three" => 3
  "1" or "one"   => 1
  else           => none
}

// Whether it only says which survey a year is from, as "1-year" and "ACS 5-Year Estimates" do.
pub fn is_a_survey(text: Str) -> Bool {
  words_of(text).filter(word => word is not "acs" | "estimates") is [length, "year" | "yr"]
    and years_in(length) is not none
}

// Whether `full` names its survey, as "2023 5-year" does, and could be what `other` stands for.
pub fn may_spell_out(full: Str, other: Str) -> Bool {
  if not is_a_survey(full.cut(' ').1 else "") { return false }
  other.is_empty() or [years(other), years(other, bare_length: longest_survey)].has(years(full))
}

// The "02" of "1998–02" is 2002, but the "06" of "2023–06" is a month.
fn short_year(word: Str, start: Int) -> Int? {
  if word.size != 2 { return none }

  ahead = ((try word.to_int()) - start).floor_mod(100)
  if ahead < 50 { start + ahead } else { none }
}

// The runs of digits and the runs of letters.
fn words_of(period: Str) -> List<Text> {
  var spaced = "", was_digit = false
  for byte in period.lower_ascii().bytes {
    if byte.is_digit() != was_digit { spaced.push(' ') }
    spaced.push(if byte is '0'..='9' | 'a'..='z' { byte } else { ' ' })
    was_digit = byte.is_digit()
  }

  spaced.words().list().map(word => Text(word))
}

// Whether two different periods have a year in common, and so some of the same households.
pub fn overlap(a: Str, b: Str, bare_length: Int = 1) -> Bool {
  (some(one), some(other)) = (years(a, bare_length), years(b, bare_length)) else return false
  one != other and one.first <= other.last and other.first <= one.last
}

// Whether they would if each bare year were the last of five.
pub fn may_overlap(a: Str, b: Str) -> Bool { overlap(a, b, bare_length: longest_survey) }

pub fn is_after(a: Str, b: Str) -> Bool {
  years(a) is some(one) and years(b) is some(other) and one.last > other.last
}

expect years("ACS 2019-23") == Years { first: 2019, last: 2023 } and years("Spring") is none
expect overlap("2015–2019", "2019–2023") and not overlap("2014–2018", "2019–2023")
expect not overlap("2023", "2023")
expect is_after("2023", "2014–2018") and not is_after("2018", "2023") and not is_after("", "2023")
