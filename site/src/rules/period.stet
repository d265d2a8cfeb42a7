// A column's period is free text, such as "2019–2023". This finds the years in it.
pub data Years { first: Int, last: Int }

pub fn tidy(period: Str) -> Text { period.trim().replace("-", "–") }

pub fn year(word: Str) -> Int? {
  number = try word.to_int()
  if word.size == 4 and 1900 <= number < 2100 { number } else { none }
}

pub fn years(period: Str) -> Years? {
  spaced = period.replace("–", " ").replace("-", " ").replace("/", " ")
  var found = List<Int>()
  for word in spaced.words() {
    if year(word) is some(number) {
      found.push(number)
    } else if word.size == 2 and found.last() is some(start) and word.to_int() is some(short) {
      found.push(start / 100 * 100 + short)
    }
  }

  Years { first: try found.min(), last: try found.max() }
}

// Whether two different periods have a year in common, and so some of the same households.
pub fn overlap(a: Str, b: Str) -> Bool {
  (some(one), some(other)) = (years(a), years(b)) else return false
  one != other and one.first <= other.last and other.first <= one.last
}

pub fn is_after(a: Str, b: Str) -> Bool {
  years(a) is some(one) and years(b) is some(other) and one.last > other.last
}

expect years("ACS 2019-23") == Years { first: 2019, last: 2023 } and years("Spring") is none
expect overlap("2015–2019", "2019–2023") and not overlap("2014–2018", "2019–2023")
expect not overlap("2023", "2023")
expect is_after("2023", "2014–2018") and not is_after("2018", "2023") and not is_after("", "2023")
