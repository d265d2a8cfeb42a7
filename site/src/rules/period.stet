// A column's period is free text, such as "2019–2023". This finds the years in it.
pub data Years { first: Int, last: Int }

pub fn tidy(period: Str) -> Text { period.trim().replace("-", "–") }

pub fn year(word: Str) -> Int? {
  number = try word.to_int()
  if word.size == 4 and 1900 <= number < 2100 { number } else { none }
}

pub fn years(period: Str) -> Years? {
  words = words_of(period)
  var found = List<Int>(), length = 1
  for at, word in words {
    next = words.get(at + 1) else ""
    if year(word) is some(number) {
      found.push(number)
      if short_year(next, number) is some(end) { found.push(end) }
    } else if next is "year" | "years" | "yr" {
      length = max(length, years_in(word))
    }
  }

  // The Bureau names a survey by its last year, as in "2023 ACS 5-Year Estimates".
  last = try found.max()
  Years { first: min(try found.min(), last - length + 1), last }
}

table years_in(word: Str) -> Int {
  "5" or "five"  => 5
  "3" or "three" => 3
  else           => 1
}

// The "02" of "1998–02" is 2002, but the "06" of "2023–06" is a month.
fn short_year(word: Str, start: Int) -> Int? {
  if word.size != 2 { return none }

  ahead = ((try word.to_int()) - start).floor_mod(100)
  if ahead < 50 { start + ahead } else { none }
}

// The runs of digits and the runs of letters.
fn words_of(period: Str) -> List<Text> {
  var spaced = "", was_digit = false
  for byte in period.lower_ascii().bytes {
    if byte.is_digit() != was_digit { spaced.push(' ') }
    spaced.push(if byte is '0'..='9' | 'a'..='z' { byte } else { ' ' })
    was_digit = byte.is_digit()
  }

  spaced.words().list().map(word => Text(word))
}

// Whether two different periods have a year in common, and so some of the same households.
pub fn overlap(a: Str, b: Str) -> Bool {
  (some(one), some(other)) = (years(a), years(b)) else return false
  one != other and one.first <= other.last and other.first <= one.last
}

pub fn is_after(a: Str, b: Str) -> Bool {
  years(a) is some(one) and years(b) is some(other) and one.last > other.last
}

expect years("ACS 2019-23") == Years { first: 2019, last: 2023 } and years("Spring") is none
expect overlap("2015–2019", "2019–2023") and not overlap("2014–2018", "2019–2023")
expect not overlap("2023", "2023")
expect is_after("2023", "2014–2018") and not is_after("2018", "2023") and not is_after("", "2023")
