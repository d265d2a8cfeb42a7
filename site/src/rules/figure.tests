fn is_about(figure: Figure, value: F64, margin: F64) -> Bool {
  :known(estimate) = figure else return false
  (estimate.value - value).abs() < 0.005 and (estimate.margin - margin).abs() < 0.005
}

const withheld = Figure.missing(:withheld)

test "a total adds the estimates, and the squares of their margins" {
  parts = [Figure(100.0, 30.0), Figure(250.0, 40.0), Figure(0.0, 120.0)]
  expect total(parts) == Figure(350.0, 130.0)
}

test "a share takes the whole's margin off the part's" {
  // √(50² − 0.2² × 150²) = 40, out of 1,000.
  expect is_about(share(Figure(200.0, 50.0), Figure(1000.0, 150.0)), 20.0, 4.0)
}

test "a share turns to the ratio formula when nothing is left under the root" {
  // √(30² + 0.5² × 80²) = 50, out of 1,000.
  expect is_about(share(Figure(500.0, 30.0), Figure(1000.0, 80.0)), 50.0, 5.0)
  expect is_about(share(Figure(80.0, 20.0), Figure(80.0, 20.0)), 100.0, 35.355)
}

test "rounding doesn't make a neighborhood's share of 100% exact" {
  // √(31² + 47²) isn't a whole number, and 351 times it over 351 is a hair less than it.
  everyone = total([Figure(101.0, 31.0), Figure(250.0, 47.0)])
  expect is_about(share(everyone, everyone), 100.0, 22.685)
}

test "a share needs a whole that could hold the part" {
  expect share(Figure(0.0, 12.0), Figure(0.0, 12.0)) == :missing(:no_base)
  expect share(Figure(11.0, 2.0), Figure(10.0, 2.0)) == :missing(:not_a_part)
  expect share(Figure(-1.0, 2.0), Figure(10.0, 2.0)) == :missing(:not_a_part)
}

test "a change runs from the earlier figure to the later" {
  expect change(Figure(500.0, 30.0), Figure(420.0, 40.0)) == Figure(-80.0, 50.0)

  // √(40² + 1.5² × 20²) = 50, out of 200.
  expect is_about(percent_change(Figure(200.0, 20.0), Figure(300.0, 40.0)), 50.0, 25.0)
  expect percent_change(Figure(0.0, 12.0), Figure(30.0, 9.0)) == :missing(:no_base)
}

test "whatever rests on a withheld estimate is withheld" {
  other = Figure(100.0, 10.0)
  (a, b) = each((withheld, other), (other, withheld))
  expect [total([a, b]), share(a, b), change(a, b), percent_change(a, b)] == [withheld; 4]
}

test "whatever rests on a missing margin has a value and no margin" {
  (bare, other) = (Figure(50.0, none), Figure(200.0, 10.0))
  expect total([bare, other]) == :no_margin(250.0)
  expect share(bare, other) == :no_margin(25.0)
  expect change(bare, other) == :no_margin(150.0)
  expect percent_change(other, bare) == :no_margin(-75.0)
}

// These work out each variance in whole numbers, as a fraction, with no rounding and no roots.
data Count { value: u16, margin: u8 }

fn Count.figure(self) -> Figure { Figure(F64(@value), F64(@margin)) }
fn Count.variance(self) -> i128 { i128(@margin) * @margin }

fn has_variance(figure: Figure, top: i128, base: i128) -> Bool {
  expected = F64(top) / F64(base)
  figure.margin() is some(margin)
    and margin >= 0.0
    and (margin * margin).is_near(expected, 1e-6 * expected)
}

test "the variances of a total's parts add up, as do a change's ends" (counts: List<Count>) {
  var variance: i128 = 0
  for count in counts { variance += count.variance() }
  summed = total(counts.map(it => it.figure()))
  expect summed.value() == F64(counts.sum(it => Int(it.value)))
    and has_variance(summed, variance, 1)
  if counts is [a, b, ..] {
    moved = change(a.figure(), b.figure())
    expect moved.value() == F64(Int(b.value) - a.value)
    expect has_variance(moved, a.variance() + b.variance(), 1)
  }
}

test "a percent change has the variance of a ratio" (earlier: Count, later: Count) {
  if earlier.value == 0 { return }

  (x, y) = (i128(later.value), i128(earlier.value))
  top = later.variance() * y * y + earlier.variance() * x * x
  expect has_variance(percent_change(earlier.figure(), later.figure()), 10_000 * top, y * y * y * y)
}

test "a neighborhood's share has the variance of a proportion, or else of a ratio" (
  areas: [(Count, Count); 2],
  is_everyone: Bool,
) {
  parts = areas.map(it => it.0)
  wholes = if is_everyone { parts } else { areas.map(it => it.1) }
  (x, y) = (i128(parts[0].value) + parts[1].value, i128(wholes[0].value) + wholes[1].value)
  if x > y or y == 0 { return }

  own = (parts[0].variance() + parts[1].variance()) * y * y
  carried = (wholes[0].variance() + wholes[1].variance()) * x * x
  top = if own > carried { own - carried } else { own + carried }
  result = share(total(parts.map(it => it.figure())), total(wholes.map(it => it.figure())))
  expect has_variance(result, 10_000 * top, y * y * y * y)
}
