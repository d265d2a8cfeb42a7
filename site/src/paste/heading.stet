// What a column's heading says about it. These are guesses, which the reporter sees and can change.
import unicode
import ../rules/column { Unit }
import ../rules/period
import ../rules/written { Mark }
import ./entry

const margin_words: List<Text> = ["moe", "margin", "margins"]
const filler_words: List<Text> = ["of", "error", "estimate", "est"]

const code_headings: List<Text> = [
  "id", "geoid", "geo id", "ucgid", "fips", "geography", "state", "county", "tract", "block group",
  "place", "zip", "zcta", "year",
]

const area_headings: List<Text> = [
  "state", "county", "parish", "tract", "census tract", "block group", "block", "place", "city",
  "town", "township", "village", "borough", "zip", "zip code", "zcta", "ward", "district",
  "precinct", "neighborhood", "region", "area",
]

fn words_of(heading: Str) -> List<Text> {
  var spaced =
    heading.lower_ascii().replace("±", " moe ").replace("+/-", " moe ").replace("%", " percent ")
  for mark in ["!", "_", ",", ":", ".", "(", ")"] { spaced = spaced.replace(mark, " ") }
  spaced.words().list().map(word => Text(word))
}

fn mentions(heading: Str, words: [Text]) -> Bool { words_of(heading).any(word => words.has(word)) }

pub fn is_for_names(heading: Str) -> Bool {
  words_of(heading).join(" ") is "name" | "geographic area name"
}

// "BLOCK_GROUP" reads as "Block group".
pub fn reads_as(heading: Str, label: Str) -> Bool { words_of(heading) == words_of(label) }

pub fn is_a_kind_of_area(heading: Str) -> Bool { area_headings.has(words_of(heading).join(" ")) }

// Codes and annotations may look like numbers, but aren't estimates.
pub fn is_for_codes(heading: Str) -> Bool {
  code_headings.has(words_of(heading).join(" ")) or mentions(heading, ["annotation"])
}

// The Bureau's variables come in pairs, such as B17001_002E and B17001_002M.
pub fn is_for_margins(heading: Str, all: [Text]) -> Bool {
  mentions(heading, margin_words) or (variable_for(heading) is some(variable) and all.has(variable))
}

pub fn variable_for(margin_heading: Str) -> Text? { "{try margin_heading.strip_suffix("M")}E" }

const relative_phrases: List<Text> = [
  "relative moe",
  "relative margin",
  "percent of estimate",
  "percent of the estimate",
]

// Margins can be percentages with no sign on them, under a heading such as "MOE (%)".
pub fn mark_for_margins(heading: Str, estimates_heading: Str) -> Mark {
  if is_relative(heading, estimates_heading) { return :relative }

  // "Rent as a percentage of income" says percent, but may be a count.
  if has_own_percent(heading) and not has_own_percent(estimates_heading) { return :percent }
  if says_percent(heading) and not says_percent(estimates_heading) { :percent } else { :bare }
}

// "Other relative MOE" is only the margin of "Other relative".
fn is_relative(heading: Str, estimates_heading: Str) -> Bool {
  plain = words_of(heading).join(" ")
  relative_phrases.any(phrase => plain.contains(phrase))
    and stem(heading) != stem(estimates_heading)
}

// Neither "MOE (90%)" nor "Below 150 percent of poverty" does.
fn says_percent(heading: Str) -> Bool {
  var follows_number = false
  for word in words_of(heading) {
    if is_percent(word) and not follows_number { return true }
    follows_number = word.to_int() is not none and period.year(word) is none
  }

  false
}

// "Under 18 (%)" has one. "Below 150 percent of poverty" and "Rent as a percentage of income" may
// only describe who's counted.
fn has_own_percent(heading: Str) -> Bool {
  for phrase in unicode.split_where(heading, it => it is '!' | ':' | ',' | '(' | ')') {
    words = words_of(phrase)
    for at, word in words {
      if is_percent(word) and not may_describe(words[..at], word, words[at + 1..]) { return true }
    }
  }

  false
}

fn may_describe(before: [Text], percent: Str, after: [Text]) -> Bool {
  if before is [.., "as", "a"] and after is ["of", ..] { return true }
  percent != "percentage" and before.last() is some(word) and is_an_amount(word)
}

// Such as "50", "20-24" or "30+", but not a year.
fn is_an_amount(word: Text) -> Bool {
  count_digits(word) > 0
    and not word.bytes.any(it => it is 'a'..='z')
    and period.years(word) is none
}

// What an estimate's heading has in common with its margin's.
pub fn stem(heading: Str) -> Text {
  words_of(heading)
    .filter(word => not margin_words.has(word) and not filler_words.has(word))
    .join(" ")
}

// The words that say what's counted, which leaves out years, levels and percent signs.
pub fn subject(heading: Str) -> List<Text> {
  words_of(stem(heading)).filter(word => not is_percent(word) and not word[0].is_digit())
}

// For a Percent column, the stem of its Estimate's heading. DP03_0001PE goes with DP03_0001E.
pub fn stem_of_its_estimate(heading: Str) -> Text? {
  if is_only_a_code(heading) { return stem("{try heading.strip_suffix("PE")}E") }
  if not says_percent(heading) { return none }

  var words = words_of(stem(heading))
  _ = words.remove(try words.find_where(word => is_percent(word)))
  words.join(" ")
}

fn is_percent(word: Str) -> Bool { word is "percent" | "percentage" | "pct" }

// Gives ("Renters", "2019–2023") for "Renters (2019-2023)" and the like.
pub fn title_and_period(heading: Str) -> (Text, Text) {
  label = plain_label(heading).replace("_", " ")

  // The years in a label such as "Built 2000 to 2009" aren't the survey's.
  if is_a_path(heading) or label.cut_last(' ').0.ends_with(" to") { return (label, "") }

  var words = label.words().list()
  if words.size > 1 { words.retain(word => word.lower_ascii() != "estimate") }

  var when = ""
  if closing_period(words) is some((at, found)) {
    when = found
    words.truncate(at)
  } else if words.first() is some(first) and as_period(first) is some(found) {
    when = found
    _ = words.remove(0)
  }

  title = words.join(" ")
  (if title.is_empty() { "Estimate" } else { title.strip_suffix(",") else title }, when)
}

// Its title, with any colons that the title drops from a heading such as "Male: Under 5 years
// 2023". They're all that shows which group it's in.
pub fn label_of(heading: Str) -> Text {
  title = title_and_period(heading).0
  if is_a_path(heading) or not heading.has(':') { return title }

  levels =
    heading.split(':').list().map(it => title_and_period(it).0).filter(it => it != "Estimate")
  if levels.is_empty() { title } else { levels.join(": ") }
}

// The period that a heading ends with, such as "2023" or "2023 ACS 5-year", and where it starts.
fn closing_period(words: [Str]) -> (Size, Text)? {
  if as_period(try words.last()) is some(found) { return (words.size - 1, found) }

  for at, word in words {
    found = as_period(word.strip_suffix(",") else word) else continue
    survey = words[at + 1..].join(" ").replace("(", "").replace(")", "")
    if period.is_a_survey(survey) and words[..at].last() != "to" { return (at, "{found} {survey}") }
  }

  none
}

// A year that's run into a word, as in "Pop2020", is left in the title.
fn as_period(word: Str) -> Text? {
  bare = period.tidy(word.replace("(", "").replace(")", ""))
  pieces = bare.replace("–", " ").replace("/", " ").words().list().map(it => period.year(it))
  if pieces.all(it => it is none) { none } else { bare }
}

// The Bureau's headings are paths, such as "Estimate!!Total:!!Renter occupied".
fn is_a_path(heading: Str) -> Bool { heading.contains("!!") }

fn plain_label(heading: Str) -> Text {
  levels = heading.split_text("!!")
    .list()
    .map(level => level.replace(":", ""))
    .filter(level => level != "Estimate")
  telling = levels.filter(level => level != "Total")
  (if telling.is_empty() { levels } else { telling }).join(": ")
}

const average_words: List<Text> = ["median", "mean", "average", "avg", "capita"]
const ratio_words: List<Text> = ["rate", "share"]

// Only a count is ever added up, so any sign that a column isn't one is enough.
pub fn guess_unit(heading: Str, cells: [Text]) -> Unit {
  is_average = mentions(heading, average_words + ["index"])
  is_money = mentions(heading, ["income", "earnings", "rent", "value", "dollars", "cost", "costs"])
  if marked_unit(cells) is some(unit) { return unit }
  if mentions(heading, ratio_words + ["percent", "percentage", "pct"]) { return :percent }
  if is_average {
    return if is_money { :dollars } else { :number }
  }

  if is_money and words_of(title_and_period(heading).0).size <= 2 { return :dollars }
  if cells.any(has_fraction) { :number } else { :count }
}

fn marked_unit(cells: [Text]) -> Unit? {
  if cells.any(cell => cell.contains("$")) { return :dollars }
  if cells.any(cell => entry.estimate_mark(cell) == :percent) { :percent } else { none }
}

pub table Doubt | reason: Str {
  code          | "A Census Bureau code doesn’t say its unit."
  percent_words | "The percentage in its heading may only describe who’s counted."
  money_word    | "The word for money in its heading may only describe who’s counted."
}

// Why a guess can't be presumed. A sign or a fraction in a cell leaves no doubt.
pub fn doubt_about(guess: Unit, heading: Str, cells: [Text]) -> Doubt? {
  if mentions(heading, average_words + ratio_words) { return none }

  doubt: Doubt = match guess {
    :count if is_only_a_code(heading) => :code
    :percent if not has_own_percent(heading) => :percent_words
    :dollars if is_a_path(heading) => :money_word
    else => return none
  }

  if marked_unit(cells) is none and not cells.any(has_fraction) { doubt } else { none }
}

// The letters that the Bureau's tables start with, as in B19013, S1901 and DP03.
const table_letters: List<Text> = ["b", "c", "k", "s", "cp", "dp", "h", "p", "hct", "pct"]

// A table and a line have at least this many between them, as in P1_001N.
const fewest_code_digits = 4

// Such as "B19013_001E" or "S1901_C01_012E 2023", with no label beside it.
fn is_only_a_code(heading: Str) -> Bool {
  words = words_of(stem(title_and_period(heading).0)).filter(word => word != "acs")
  words.any(starts_as_a_table)
    and words.all(word => count_digits(word) > 0)
    and words.sum(count_digits) >= fewest_code_digits
}

fn starts_as_a_table(word: Text) -> Bool {
  word.bytes.find_where(it => it.is_digit()) is some(at) and table_letters.has(word[..at])
}

fn count_digits(word: Text) -> Int { word.bytes.count(it => it.is_digit()) }

fn has_fraction(cell: Text) -> Bool {
  entry.read_figure(cell, "").value() is some(value) and value != value.round()
}
