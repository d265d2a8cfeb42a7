// The unit that a heading and its cells suggest, and when that's too doubtful to presume.
import ../../rules/column { Unit }
import ../entry
import ./titles { title_and_period }
import ./variables { is_only_a_code }
import ./words { has_own_percent, is_a_path, is_percent, mentions, words_of }

const average_words: List<Text> = ["median", "mean", "average", "avg", "capita"]
const ratio_words: List<Text> = ["rate", "share"]
const money_words: List<Text> = ["income", "earnings", "rent", "value", "dollars", "cost", "costs"]

// Only a count is ever added up, so any sign that a column isn't one is enough.
pub fn guess_unit(heading: Str, cells: [Text]) -> Unit {
  if marked_unit(cells) is some(unit) { return unit }
  if words_of(heading).any(word => is_percent(word) or ratio_words.has(word)) { return :percent }

  is_money = mentions(heading, money_words)
  if mentions(heading, average_words + ["index"]) {
    return if is_money { :dollars } else { :number }
  }

  if is_money and words_of(title_and_period(heading).0).size <= 2 { return :dollars }
  if cells.any(has_fraction) { :number } else { :count }
}

fn marked_unit(cells: [Text]) -> Unit? {
  if cells.any(cell => cell.contains("$")) { return :dollars }
  if cells.any(cell => entry.estimate_mark(cell) == :percent) { :percent } else { none }
}

pub table Doubt | reason: Str {
  code          | "A Census Bureau code doesn’t say its unit."
  percent_words | "The percentage in its heading may only describe who’s counted."
  money_word    | "The word for money in its heading may only describe who’s counted."
}

// Why a guess can't be presumed. A sign or a fraction in a cell leaves no doubt.
pub fn doubt_about(guess: Unit, heading: Str, cells: [Text]) -> Doubt? {
  if mentions(heading, average_words + ratio_words) { return none }

  doubt: Doubt = match guess {
    :count if is_only_a_code(heading) => :code
    :percent if not has_own_percent(heading) => :percent_words
    :dollars if is_a_path(heading) => :money_word
    else => return none
  }

  if marked_unit(cells) is none and not cells.any(has_fraction) { doubt } else { none }
}

fn has_fraction(cell: Text) -> Bool {
  entry.read_figure(cell, "").value() is some(value) and value != value.round()
}
