// Reads one estimate and its margin, as the Census Bureau and spreadsheets write them.
import ../rules/column { Unit }
import ../rules/figure { Figure, Gap }
import ../rules/refusal { Refusal }
import ../rules/written { Mark, Written }

// The Bureau's API sends these in place of a number that it doesn't have.
const withheld_codes: List<F64> = [
  -222222222.0, -333333333.0, -555555555.0, -666666666.0, -888888888.0, -999999999.0,
]

// These mark a count that's fixed to an official total. Its margin isn't missing: it has no
// sampling error, and the Bureau says to use zero.
const controlled_mark = "*****"
const controlled_code = -555555555.0

// What the Bureau writes where a figure doesn't apply, and what its API sends for that.
pub const not_applicable_mark = "(X)"
const not_applicable_code = -888888888.0

// This keeps every sum and quotient finite, and is more than a spreadsheet ever writes.
const most_digits = 24

// `from_heading` is what the heading over the margins says that they are.
pub fn read_written(estimate: Str, margin: Str, from_heading: Mark = :bare) -> Written {
  (value_text, margin_text) = split(estimate, margin)
  margin_mark = if from_heading == :bare { mark_of(margin_text) } else { from_heading }
  Written(read_numbers(value_text, margin_text), mark_of(value_text), margin_mark)
}

pub fn read_figure(estimate: Str, margin: Str, unit: Unit = :count) -> Figure {
  read_written(estimate, margin).in_unit(unit)
}

// Someone who is typing can mend a slip, so here one is refused and not left as a gap.
pub fn read_typed(estimate: Str, margin: Str) -> Written {
  if read_figure(estimate, margin) == :missing(:unreadable) {
    fail Refusal("The estimate has to be a number, or blank.")
  }

  if not margin.is_blank() and read_margin(margin) is none {
    fail Refusal("The margin has to be a number that isn’t negative, or blank.")
  }

  read_written(estimate, margin)
}

pub fn has_its_margin(cell: Str) -> Bool {
  (cell.contains("±") or cell.contains("+/-")) and read_figure(cell, "").has_margin()
}

// On a data profile's base rows, the Bureau repeats the count under Percent, with no margin.
pub fn repeats_count(percent: Str, margin: Str, count: Str) -> Bool {
  is_not_applicable = margin.upper_ascii().ends_with(not_applicable_mark)
    or read_number(margin) == not_applicable_code
  is_not_applicable
    and not percent.has('%')
    and read_number(percent) is some(value)
    and read_figure(count, "").value() == value
}

pub fn are_words(cells: [Text]) -> Bool {
  not cells.any(cell => read_figure(cell, "").has_value())
    and cells.any(cell => read_figure(cell, "") == :missing(:unreadable))
}

pub fn estimate_mark(cell: Str) -> Mark { mark_of(split(cell, "").0) }

// The margin may be in the estimate's own text instead, as in "1,204 ±87".
fn split(estimate: Str, margin: Str) -> (Text, Text) {
  plain = estimate.replace("+/-", "±").replace("\u{a0}", " ")
  (before, after) = plain.cut_text("±")
  (
    if after is none { before.trim() } else { without_suffix(before.trim(), "(") },
    without_suffix((after else margin).trim(), ")"),
  )
}

fn mark_of(text: Str) -> Mark {
  if text.has('%') { :percent } else if text.has('$') { :dollars } else { :bare }
}

fn read_numbers(estimate: Str, margin: Str) -> Figure {
  value = read_number(estimate) else return :missing(gap_for(estimate))
  if withheld_codes.has(value) { return :missing(:withheld) }

  Figure(value, read_margin(margin))
}

fn read_margin(text: Str) -> F64? {
  signed = text.replace("+/-", "±").replace("\u{a0}", " ")
  plain = (signed.trim().strip_prefix("±") else signed[..]).trim()
  if plain == controlled_mark { return 0.0 }

  number = try read_number(plain)
  if number == controlled_code { return 0.0 }
  if number >= 0.0 { number } else { none }
}

fn gap_for(text: Str) -> Gap {
  if text.lower_ascii() is "" | "-" | "–" | "—" | "." | "n" | "na" | "n/a" | "#n/a" | "null" | "(x)"
      | "(d)" | "(s)" | "*" | "**" | "***" | "withheld" | "suppressed" {
    return :withheld
  }

  // A median beyond the survey's scale is written as "250,000+" or "2,500-".
  bound = text.strip_suffix("+") else text.strip_suffix("-") else return :unreadable
  if read_number(bound) is none { :unreadable } else { :off_scale }
}

pub fn read_number(text: Str) -> F64? {
  plain = without_suffix(text.trim(), "%").replace("−", "-")
  unsigned = plain.strip_prefix("-") else plain.strip_prefix("+") else plain[..]
  digits = unsigned.strip_prefix("$") else unsigned
  (whole, fraction) = digits.cut('.')
  if digits.size > most_digits or not is_grouped(whole) or not is_digits(fraction else "") {
    return none
  }

  if not digits.bytes.any(it => it.is_digit()) { return none }

  size = try "0{whole.replace(",", "")}.{fraction else ""}0".to_float()
  if plain.starts_with("-") { 0.0 - size } else { size }
}

// Commas have to mark thousands, so that a decimal comma, as in "12,5", isn't read as 125.
fn is_grouped(whole: Str) -> Bool {
  (first, rest) = whole.cut(',')
  groups = rest else return is_digits(first)
  is_digits(first)
    and 1 <= first.size <= 3
    and first != "0"
    and groups.split(',').list().all(group => group.size == 3 and is_digits(group))
}

fn is_digits(text: Str) -> Bool { text.bytes.all(it => it.is_digit()) }

fn without_suffix(text: Str, suffix: Str) -> Str { (text.strip_suffix(suffix) else text).trim() }
