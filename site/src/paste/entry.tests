test "numbers are read as people write them" {
  expect read_figure(" 1,204 ", each("87", "±87", "+/-87", "± 87")) == Figure(1204.0, 87.0)
  expect read_figure(each("1,204 ±87", "1204+/-87", "1,204 (±87)"), "") == Figure(1204.0, 87.0)
  expect read_figure("$52,100", "±$4,000") == Figure(52_100.0, 4000.0)
  expect read_figure("−.5%", "±1.25%") == Figure(-0.5, 1.25)
  expect read_figure("0", "13") == Figure(0.0, 13.0)
}

// What the Bureau, its API and spreadsheets write where there's no number.
const marks_for_nothing: List<Text> = [
  "", " ", "-", "–", "—", ".", "N", "NA", "n/a", "#N/A", "null", "NULL", "(X)", "(D)", "(S)", "*",
  "**", "***", "withheld", "Suppressed", "-222222222", "-333333333", "-666666666", "-999,999,999",
  "-888888888.0",
]

test "no mark for a withheld estimate is read as a number" {
  for mark in marks_for_nothing + ["-555555555"] {
    expect read_figure(mark, "12") == :missing(:withheld)
    expect read_figure("{mark} ±12", "") == :missing(:withheld)
  }
}

test "no mark for a missing margin is read as a number" {
  for mark in marks_for_nothing + ["±", "-4", "wide", "None", "NaN", "****", "%", "$"] {
    expect read_figure("50", mark) == :no_margin(50.0)
    expect read_figure("50 ±{mark}", "") == :no_margin(50.0)
  }
}

test "a controlled count has a margin of zero" {
  expect read_figure("50", each("*****", "±*****", "-555555555")) == Figure(50.0, 0.0)
}

test "a median that's off the scale has no value" {
  expect read_figure(each("250,000+", "2,500-"), "***") == :missing(:off_scale)
}

test "what could be misread isn't guessed at" {
  text =
    each("12,5", "0,125", "1.204,5", "1e5", "NaN", "12 people", "$", "%", "1.2.3", "9".repeat(400))
  expect read_figure(text, "1") == :missing(:unreadable)
}

test "a value comes only from digits" (estimate: Text, margin: Text) {
  if read_figure(estimate, margin).has_value() { expect estimate.bytes.any(it => it.is_digit()) }
}

test "a margin comes only from digits, or from the mark for a controlled count" (margin: Text) {
  if read_figure("50", margin).has_margin() {
    expect margin.bytes.any(it => it.is_digit()) or margin.contains("*****")
  }
}

test "whole numbers read back" (value: u32, margin: u32) {
  text = "{Int(value).with_commas()} ±{margin}"
  expect read_figure(text, "") == Figure(F64(value), F64(margin))
}

type Sign = plain | percent | dollars

fn signed(number: u16, sign: Sign) -> Text {
  match sign {
    :plain => "{number}"
    :percent => "{number}%"
    :dollars => "${number}"
  }
}

test "a margin is used only if it's in its estimate's unit" (
  value: u16,
  value_sign: Sign,
  margin: u16,
  margin_sign: Sign,
  unit: Unit,
) {
  (first, second) = (signed(value, value_sign), signed(margin, margin_sign))
  (estimate_text, margin_text) =
    each((first, second), (first, "±{second}"), ("{first} (+/-{second})", ""))
  meant: Sign = match (value_sign, unit) {
    (:plain, :percent) => :percent
    (:plain, :dollars) => :dollars
    else => value_sign
  }

  is_used = margin_sign == :plain or margin_sign == meant
  expect read_figure(estimate_text, margin_text, unit)
    == Figure(F64(value), if is_used { F64(margin) } else { none })
}
