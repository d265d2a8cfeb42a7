test "a margin's heading has its estimate's stem" {
  expect stem("Margin of Error!!Total:!!Renter") == stem("Estimate!!Total:!!Renter")
  expect stem("pov_moe_2018") == stem("Pov 2018") and stem("pov_moe_2018") != stem("Pov 2023")
  expect is_for_margins("B01_001M", ["B01_001E"]) and not is_for_margins("STEM", ["Jobs"])
}
