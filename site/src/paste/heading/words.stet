// The words of a column's heading, which the other files here go by. What they make of it is a
// guess, which the reporter sees in the preview.
import unicode
import ../../rules/period

pub fn words_of(heading: Str) -> List<Text> {
  var spaced =
    heading.lower_ascii().replace("±", " moe ").replace("+/-", " moe ").replace("%", " percent ")
  for mark in ["!", "_", ",", ":", ".", "(", ")"] { spaced = spaced.replace(mark, " ") }
  spaced.words().list().map(word => Text(word))
}

pub fn mentions(heading: Str, words: [Text]) -> Bool {
  words_of(heading).any(word => words.has(word))
}

// The Bureau's headings are paths, such as "Estimate!!Total:!!Renter occupied".
pub fn is_a_path(heading: Str) -> Bool { heading.contains("!!") }

pub fn count_digits(word: Text) -> Int { word.bytes.count(it => it.is_digit()) }

pub const margin_words: List<Text> = ["moe", "margin", "margins"]
const filler_words: List<Text> = ["of", "error", "estimate", "est"]

// What an estimate's heading has in common with its margin's.
pub fn stem(heading: Str) -> Text {
  words_of(heading)
    .filter(word => not margin_words.has(word) and not filler_words.has(word))
    .join(" ")
}

pub fn is_percent(word: Str) -> Bool { word is "percent" | "percentage" | "pct" }

// Neither "MOE (90%)" nor "Below 150 percent of poverty" says that its figures are percentages.
pub fn says_percent(heading: Str) -> Bool {
  var follows_number = false
  for word in words_of(heading) {
    if is_percent(word) and not follows_number { return true }
    follows_number = word.to_int() is not none and period.year(word) is none
  }

  false
}

// "Under 18 (%)" has one. "Below 150 percent of poverty" and "Rent as a percentage of income" may
// only describe who's counted.
pub fn has_own_percent(heading: Str) -> Bool {
  for phrase in unicode.split_where(heading, it => it is '!' | ':' | ',' | '(' | ')') {
    words = words_of(phrase)
    for at, word in words {
      if is_percent(word) and not may_describe(words[..at], word, words[at + 1..]) { return true }
    }
  }

  false
}

fn may_describe(before: [Text], percent: Str, after: [Text]) -> Bool {
  if before is [.., "as", "a"] and after is ["of", ..] { return true }
  percent != "percentage" and before.last() is some(word) and is_an_amount(word)
}

// Such as "50", "20-24" or "30+", but not a year.
fn is_an_amount(word: Text) -> Bool {
  count_digits(word) > 0
    and not word.bytes.any(it => it is 'a'..='z')
    and period.years(word) is none
}
