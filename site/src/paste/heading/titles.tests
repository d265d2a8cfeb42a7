test "a period is taken from either end of a heading" {
  heading = each(
    "Renters (2019-2023)",
    "Renters, 2019–2023",
    "2019-2023 Renters",
    "Renters_2019-2023_estimate",
  )
  expect title_and_period(heading) == ("Renters", "2019–2023")
  expect title_and_period("Built 2000 to 2009") == ("Built 2000 to 2009", "")
  expect title_and_period("2018") == ("Estimate", "2018")
  expect title_and_period("Built 1990 or later") == ("Built 1990 or later", "")
}

test "the Bureau's paths are shortened" {
  expect title_and_period("Estimate!!Total:").0 == "Total"
  expect title_and_period("Estimate!!Total:!!Male:!!Under 5 years").0 == "Male: Under 5 years"
}

test title_and_period {
  "Poor 2023 1-year"              => ("Poor", "2023 1-year")
  "Poor_2023_ACS_5-year_estimate" => ("Poor", "2023 ACS 5-year")
  "Poor, 2019-2023 (five-year)"   => ("Poor", "2019–2023 five-year")
  "Built 2010 or later 2023, 5yr" => ("Built 2010 or later", "2023 5yr")
  "Poor 2019 to 2023 5-year"      => ("Poor 2019 to 2023 5-year", "")
  "Moved since 2020 with 4-year"  => ("Moved since 2020 with 4-year", "")
  "Children 2023 under 5 years"   => ("Children 2023 under 5 years", "")
}
