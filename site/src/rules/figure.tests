fn is_about(figure: Figure, value: F64, margin: F64) -> Bool {
  :known(estimate) = figure else return false
  (estimate.value - value).abs() < 0.005 and (estimate.margin - margin).abs() < 0.005
}

const withheld = Figure.missing(:withheld)

test "a total adds the estimates, and the squares of their margins" {
  parts = [Figure(100.0, 30.0), Figure(250.0, 40.0), Figure(0.0, 120.0)]
  expect total(parts) == Figure(350.0, 130.0)
}

test "a share takes the whole's margin off the part's" {
  // √(50² − 0.2² × 150²) = 40, out of 1,000.
  expect is_about(share(Figure(200.0, 50.0), Figure(1000.0, 150.0)), 20.0, 4.0)
}

test "a share turns to the ratio formula when nothing is left under the root" {
  // √(30² + 0.5² × 80²) = 50, out of 1,000.
  expect is_about(share(Figure(500.0, 30.0), Figure(1000.0, 80.0)), 50.0, 5.0)
  expect is_about(share(Figure(80.0, 20.0), Figure(80.0, 20.0)), 100.0, 35.355)
}

test "rounding doesn't make a neighborhood's share of 100% exact" {
  // √(31² + 47²) isn't a whole number, and 351 times it over 351 is a hair less than it.
  everyone = total([Figure(101.0, 31.0), Figure(250.0, 47.0)])
  expect is_about(share(everyone, everyone), 100.0, 22.685)
}

test "a share needs a whole that could hold the part" {
  expect share(Figure(0.0, 12.0), Figure(0.0, 12.0)) == :missing(:no_base)
  expect share(Figure(11.0, 2.0), Figure(10.0, 2.0)) == :missing(:not_a_part)
  expect share(Figure(-1.0, 2.0), Figure(10.0, 2.0)) == :missing(:not_a_part)
}

test "a change runs from the earlier figure to the later" {
  expect change(Figure(500.0, 30.0), Figure(420.0, 40.0)) == Figure(-80.0, 50.0)

  // √(40² + 1.5² × 20²) = 50, out of 200.
  expect is_about(percent_change(Figure(200.0, 20.0), Figure(300.0, 40.0)), 50.0, 25.0)
  expect percent_change(Figure(0.0, 12.0), Figure(30.0, 9.0)) == :missing(:no_base)
}

test "whatever rests on a withheld estimate is withheld" {
  other = Figure(100.0, 10.0)
  (a, b) = each((withheld, other), (other, withheld))
  expect [total([a, b]), share(a, b), change(a, b), percent_change(a, b)] == [withheld; 4]
}

test "whatever rests on a missing margin has a value and no margin" {
  (bare, other) = (Figure(50.0, none), Figure(200.0, 10.0))
  expect total([bare, other]) == :no_margin(250.0)
  expect share(bare, other) == :no_margin(25.0)
  expect change(bare, other) == :no_margin(150.0)
  expect percent_change(other, bare) == :no_margin(-75.0)
}
