test "a period is taken from either end of a heading" {
  heading = each(
    "Renters (2019-2023)",
    "Renters, 2019–2023",
    "2019-2023 Renters",
    "Renters_2019-2023_estimate",
  )
  expect title_and_period(heading) == ("Renters", "2019–2023")
  expect title_and_period("Built 2000 to 2009") == ("Built 2000 to 2009", "")
  expect title_and_period("2018") == ("Estimate", "2018")
  expect title_and_period("Built 1990 or later") == ("Built 1990 or later", "")
}

test "the Bureau's paths are shortened" {
  expect title_and_period("Estimate!!Total:").0 == "Total"
  expect title_and_period("Estimate!!Total:!!Male:!!Under 5 years").0 == "Male: Under 5 years"
}

test "a margin's heading has its estimate's stem" {
  expect stem("Margin of Error!!Total:!!Renter") == stem("Estimate!!Total:!!Renter")
  expect stem("pov_moe_2018") == stem("Pov 2018") and stem("pov_moe_2018") != stem("Pov 2023")
  expect is_for_margins("B01_001M", ["B01_001E"]) and not is_for_margins("STEM", ["Jobs"])
}

test "only what looks like a count is taken for one" {
  expect guess_unit("Income in the past 12 months below poverty level", ["412"]) == :count
  expect guess_unit(each("Median gross rent", "Household income 2023"), ["1,412"]) == :dollars
  expect guess_unit("Poverty rate", ["12"]) == :percent and guess_unit("Poor", ["12%"]) == :percent
  expect guess_unit("Median age", ["41"]) == :number and guess_unit("Size", ["2.4"]) == :number
  expect guess_unit("Size", ["3", "2.4", "N"]) == :number
}

test title_and_period {
  "Poor 2023 1-year"              => ("Poor", "2023 1-year")
  "Poor_2023_ACS_5-year_estimate" => ("Poor", "2023 ACS 5-year")
  "Poor, 2019-2023 (five-year)"   => ("Poor", "2019–2023 five-year")
  "Built 2010 or later 2023, 5yr" => ("Built 2010 or later", "2023 5yr")
  "Poor 2019 to 2023 5-year"      => ("Poor 2019 to 2023 5-year", "")
  "Moved since 2020 with 4-year"  => ("Moved since 2020 with 4-year", "")
  "Children 2023 under 5 years"   => ("Children 2023 under 5 years", "")
}

test label_of {
  "Estimate!!Total:!!Male:!!Under 5 years" => "Male: Under 5 years"
  "Renters (2019-2023)"                    => "Renters"
  "Male: Under 5 years, 2019–2023"         => "Male: Under 5 years"
  "Male:Under 5 years"                     => "Male: Under 5 years"
  "Male:"                                  => "Male"
  "Estimate: Total: 2023"                  => "Total"
  "Estimate: 2023"                         => "Estimate"
}
