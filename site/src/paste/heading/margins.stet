// Which headings are for margins, what unit those are in, and which columns belong together.
import ../../rules/written { Mark }
import ./variables { is_only_a_code, variable_for }
import ./words { has_own_percent, is_percent, margin_words, mentions, says_percent, stem, words_of }

// `all` has the table's headings, since a code is a margin's only if its estimate's is among them.
pub fn is_for_margins(heading: Str, all: [Text]) -> Bool {
  mentions(heading, margin_words) or (variable_for(heading) is some(variable) and all.has(variable))
}

const relative_phrases: List<Text> = [
  "relative moe",
  "relative margin",
  "percent of estimate",
  "percent of the estimate",
]

// Margins can be percentages with no sign on them, under a heading such as "MOE (%)".
pub fn mark_for_margins(heading: Str, estimates_heading: Str) -> Mark {
  if is_relative(heading, estimates_heading) { return :relative }

  // "Rent as a percentage of income" says percent, but may be a count.
  if has_own_percent(heading) and not has_own_percent(estimates_heading) { return :percent }
  if says_percent(heading) and not says_percent(estimates_heading) { :percent } else { :bare }
}

// "Other relative MOE" is only the margin of "Other relative".
fn is_relative(heading: Str, estimates_heading: Str) -> Bool {
  plain = words_of(heading).join(" ")
  relative_phrases.any(phrase => plain.contains(phrase))
    and stem(heading) != stem(estimates_heading)
}

// The words that say what's counted, which leaves out years, levels and percent signs.
pub fn subject(heading: Str) -> List<Text> {
  words_of(stem(heading)).filter(word => not is_percent(word) and not word[0].is_digit())
}

// For a Percent column, the stem of its Estimate's heading. DP03_0001PE goes with DP03_0001E.
pub fn stem_of_its_estimate(heading: Str) -> Text? {
  if is_only_a_code(heading) { return stem("{try heading.strip_suffix("PE")}E") }
  if not says_percent(heading) { return none }

  var words = words_of(stem(heading))
  _ = words.remove(try words.find_where(word => is_percent(word)))
  words.join(" ")
}
