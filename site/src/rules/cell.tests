import ./fixtures { cell_at, small_sheet }

test "trust goes by the standard error's size beside the estimate" {
  // The limits are margins of 1.645 × 150 = 246.75 and 1.645 × 300 = 493.5.
  trusts = [0.0, 246.0, 247.0, 493.0, 494.0].map(margin => trust_in(Figure(1000.0, margin)))
  expect trusts == [:steady, :steady, :rough, :rough, :shaky]
  expect trust_in(Figure(0.0, 13.0)) == :shaky
}

test "a percent change isn't called a fall unless its two ends differ" {
  // −60% ±26 looks clear, but 100 ±60 and 40 ±10 are 60 apart, and the test needs 60.8.
  reading = cell_at(small_sheet(), "Birch", "Growth").reading
  expect (reading.value_text(), reading.margin_text()) == ("−60.0%", "±26.0 points")
  expect reading.trend == :too_close and reading.is_dimmed()
  expect cell_at(small_sheet(), "Ash", "Growth").reading.trend == :higher
}

test "a combined cell names the areas that hold it back" {
  sheet = small_sheet()
  expect cell_at(sheet, "South", each("Poverty rate", "Residents")).areas_lacking(sheet)
    == ["Dogwood"]
  expect cell_at(sheet, "North", each("Poverty rate", "Median rent")).areas_lacking(sheet) == []
}

test "a change is trusted no more than its weaker end" {
  // Birch goes from 100 ±60, which is shaky, to 40 ±10, which is rough.
  expect cell_at(small_sheet(), "Birch", "Growth").reading.trust == :shaky
}
