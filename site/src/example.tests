// The example in README.md, step by step.
import test_tabs { open_tab }
import ./steps {
  add_share, cell, paste_table, row, save_neighborhood, sentence, stamp, start_combining,
}

const poverty = """
  Area,People in poverty 2019-2023,MOE,Residents 2019-2023,MOE
  Ash,400,60,2000,120
  Birch,500,80,1000,90
  Cedar,300,50,3000,150
  Dale,200,40,2000,100
  """

test "two neighborhoods' poverty rates are compared" with test_tabs {
  set_time_limit(120s)
  tab = open_tab("/")
  paste_table(tab, poverty)

  start_combining(tab, ["Ash", "Birch"])
  save_neighborhood(tab, "East")
  start_combining(tab, ["Cedar", "Dale"])
  save_neighborhood(tab, "West")
  expect row(tab, "East") == ["900 ±100", "3,000 ±150"]

  add_share(tab, "People in poverty, 2019–2023", "Residents, 2019–2023", name: "Poverty rate")

  for name in ["East", "West"] { tab.click(cell(name, 1)) }
  expect stamp(tab) == "Solid enough to print"
  expect sentence(tab)
    == "In 2019–2023, the poverty rate in East (about 30.0%, ±3.0 points) was higher than that in West (about 10.0%, ±1.2 points), according to census survey estimates."
}
