fn five_years_to(last: Int) -> Text {
  first = last - 4
  dash = each("-", "–", "—", " - ", "/")
  each(
    "{first}{dash}{last}",
    "{first}{dash}{(last % 100).zero_pad(2)}",
    "{first} to {last}",
    "{first}{dash}{last} 5-year",
    "{last} ACS 5-Year Estimates",
    "5yr {last}",
    "{last}, five-year",
  )
}

test "five years are read as five years, however they're written" {
  last = each(2002, 2010, 2023)
  (before, after) =
    each(("", ""), ("ACS (", ")"), ("", ","), ("ACS", ":"), ("", ", past 12 months"))
  written = "{before}{five_years_to(last)}{after}"
  expect years(each(written, tidy(written))) == Years { first: last - 4, last }
}

test "one year is read as one year" {
  expect years(
    each("2023", "2023 ACS 1-year", "(2023)", "2023-06", "2023, past 12 months", "FY2023")
  ) == Years { first: 2023, last: 2023 }
}

test tidy {
  " 2019-2023 "                => "2019–2023"
  "2019-2023-5-year"           => "2019–2023–5-year"
  "2021 1–year to 2023 1–year" => "2021 1-year to 2023 1-year"
  "2023 60-month"              => "2023 60-month"
  "Year 2019-Year 2023"        => "Year 2019–Year 2023"
  "-"                          => "–"
  ""                           => ""
}
