// Margins of 30 and 40 make a joint margin of 50, which is 59.6 at 95% and 78.3 at 99%.
fn verdicts_for_gap(gap: F64) -> List<Verdict> {
  Level.all.map(level => judge(Figure(1000.0 + gap, 30.0), Figure(1000.0, 40.0), level))
}

test "a stricter level needs a wider gap" {
  expect verdicts_for_gap(50.0) == [:too_close, :too_close, :too_close]
  expect verdicts_for_gap(51.0) == [:higher, :too_close, :too_close]
  expect verdicts_for_gap(59.0) == [:higher, :too_close, :too_close]
  expect verdicts_for_gap(60.0) == [:higher, :higher, :too_close]
  expect verdicts_for_gap(-78.0) == [:lower, :lower, :too_close]
  expect verdicts_for_gap(-79.0) == [:lower, :lower, :lower]
}

test "rounding doesn't push a tie over the line" {
  expect 8.3 - 7.8 > 0.5
  expect judge(Figure(8.3, 0.3), Figure(7.8, 0.4), :ninety) == :too_close
}

test "exact counts differ by any amount" {
  expect judge(Figure(330_000_001.0, 0.0), Figure(330_000_000.0, 0.0), :ninety_nine) == :higher
  expect judge(Figure(7.0, 0.0), Figure(7.0, 0.0), :ninety) == :too_close
}

test "no gap is wide enough without both margins" {
  unknown = each(Figure(1.0, none), Figure.missing(:withheld))
  expect judge(Figure(9000.0, 1.0), unknown, :ninety) == :untestable
}

test "agrees with a z-test in whole numbers" (a: u8, a_margin: u8, b: u8, b_margin: u8) {
  (level, z_thousandths) =
    each((Level.ninety, 1645), (Level.ninety_five, 1960), (Level.ninety_nine, 2576))
  gap = 2 * (Int(a) - b)
  variance = Int(a_margin) * a_margin + Int(b_margin) * b_margin
  passes = (gap * 1645).pow(2) > z_thousandths.pow(2) * variance
  expected: Verdict = if not passes { :too_close } else if gap > 0 { :higher } else { :lower }
  first = Figure(2.0 * F64(a), F64(a_margin))
  expect judge(first, Figure(2.0 * F64(b), F64(b_margin)), level) == expected
}
