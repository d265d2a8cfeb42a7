// The title and the period that a heading gives its column.
import ../../rules/period
import ./words { is_a_path }

// Gives ("Renters", "2019–2023") for "Renters (2019-2023)" and the like.
pub fn title_and_period(heading: Str) -> (Text, Text) {
  plain = plain_title(heading).replace("_", " ")

  // The years in a title such as "Built 2000 to 2009" aren't the survey's.
  if is_a_path(heading) or plain.cut_last(' ').0.ends_with(" to") { return (plain, "") }

  var words = plain.words().list()
  if words.size > 1 { words.retain(word => word.lower_ascii() != "estimate") }

  var when = ""
  if closing_period(words) is some((at, found)) {
    when = found
    words.truncate(at)
  } else if words.first() is some(first) and as_period(first) is some(found) {
    when = found
    _ = words.remove(0)
  }

  title = words.join(" ")
  (if title.is_empty() { "Estimate" } else { title.strip_suffix(",") else title }, when)
}

// The period that a heading ends with, such as "2023" or "2023 ACS 5-year", and where it starts.
fn closing_period(words: [Str]) -> (Size, Text)? {
  if as_period(try words.last()) is some(found) { return (words.size - 1, found) }

  for at, word in words {
    found = as_period(word.strip_suffix(",") else word) else continue
    survey = words[at + 1..].join(" ").replace("(", "").replace(")", "")
    if period.is_a_survey(survey) and words[..at].last() != "to" { return (at, "{found} {survey}") }
  }

  none
}

// A year that's run into a word, as in "Pop2020", is left in the title.
fn as_period(word: Str) -> Text? {
  bare = period.tidy(word.replace("(", "").replace(")", ""))
  pieces = bare.replace("–", " ").replace("/", " ").words().list().map(it => period.year(it))
  if pieces.all(it => it is none) { none } else { bare }
}

fn plain_title(heading: Str) -> Text {
  levels = heading.split_text("!!")
    .list()
    .map(level => level.replace(":", ""))
    .filter(level => level != "Estimate")
  telling = levels.filter(level => level != "Total")
  (if telling.is_empty() { levels } else { telling }).join(": ")
}
