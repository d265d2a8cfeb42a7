test "only what looks like a count is taken for one" {
  expect guess_unit("Income in the past 12 months below poverty level", ["412"]) == :count
  expect guess_unit(each("Median gross rent", "Household income 2023"), ["1,412"]) == :dollars
  expect guess_unit("Poverty rate", ["12"]) == :percent and guess_unit("Poor", ["12%"]) == :percent
  expect guess_unit("Median age", ["41"]) == :number and guess_unit("Size", ["2.4"]) == :number
  expect guess_unit("Size", ["3", "2.4", "N"]) == :number
}
