// Headings that are the Census Bureau's codes for its variables, such as B19013_001E.
import ./titles { title_and_period }
import ./words { count_digits, stem, words_of }

// The Bureau's variables come in pairs, such as B17001_002E and B17001_002M.
pub fn variable_for(margin_heading: Str) -> Text? { "{try margin_heading.strip_suffix("M")}E" }

// The letters that the Bureau's tables start with, as in B19013, S1901 and DP03.
const table_letters: List<Text> = ["b", "c", "k", "s", "cp", "dp", "h", "p", "hct", "pct"]

// A table and a line have at least this many between them, as in P1_001N.
const fewest_code_digits = 4

// Such as "B19013_001E" or "S1901_C01_012E 2023", with no label beside it.
pub fn is_only_a_code(heading: Str) -> Bool {
  words = words_of(stem(title_and_period(heading).0)).filter(word => word != "acs")
  words.any(starts_as_a_table)
    and words.all(word => count_digits(word) > 0)
    and words.sum(count_digits) >= fewest_code_digits
}

fn starts_as_a_table(word: Text) -> Bool {
  word.bytes.find_where(it => it.is_digit()) is some(at) and table_letters.has(word[..at])
}
