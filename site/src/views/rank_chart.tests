import test_tabs { BrowserTab, css, open_tab, role }
import ../rules/fixtures { four_areas }
import ../steps {
  add_change, add_share, cell, paste_table, save_neighborhood, sentence, stamp, start_combining,
}

with test_tabs

test "neighborhoods are ranked among themselves, by the picked column" {
  tab = open_tab("/")
  tab.click("Ranks")
  expect tab.texts(css(".league h2")) == ["4 neighborhoods", "12 areas"]
  expect tab.texts(css(".rank .name"))[..4]
    == ["Millrace 31.1%", "Fairground 18.2%", "Old Harbor 15.1%", "Alder Heights 5.4%"]
  expect tab.texts(css(".rank .range"))[..4] == ["1st", "2nd to 3rd", "2nd to 3rd", "4th"]
  bar = css("[data-ranked='Old Harbor'] .bar")
  expect tab.attribute(bar, "x") == "25%" and tab.attribute(bar, "width") == "50%"

  tab.type(css(".story select"), "Poverty rate, 2014–2018")
  expect tab.texts(css(".rank .range"))[..4] == ["1st to 2nd", "1st to 2nd", "3rd", "4th"]
  tab.click(cell("Millrace", 3))
  expect stamp(tab) == "Solid enough to print"
}

test "a withheld place could be anywhere, a total isn't a rival, and the level counts" {
  tab = open_tab("/")
  paste_table(tab, "Area,Homes\nAsh,100 ±30\nBirch,N\nCedar,155 ±40\nTotal,900 ±9")
  tab.click("Ranks")
  expect tab.texts(css(".rank .name")) == ["Cedar 155", "Ash 100", "Birch withheld", "Total 900"]
  expect tab.texts(css(".rank .range")) == ["1st to 2nd", "2nd to 3rd", "1st to 3rd", "1st"]
  tab.click(role(:button, "95%"))
  expect tab.texts(css(".rank .range"))[..2] == ["1st to 3rd", "1st to 3rd"]
}

const source = ", according to census survey estimates."

const ash_is_highest = "In 2019–2023, the poverty rate in Ash (about 30.0%, ±2.8 points) was the highest of the 4 areas{source}"

const dale_is_lowest = "In 2019–2023, the poverty rate in Dale (about 5.0%, ±1.0 points) was the lowest of the 4 areas{source}"

fn rank_by_poverty_rate(tab: BrowserTab) {
  paste_table(tab, four_areas)
  add_share(tab, "People in poverty, 2019–2023", "Residents, 2019–2023", name: "Poverty rate")
  tab.click("Ranks")
}

test "a chart's sentence is copied, and follows the switch and the column" {
  tab = open_tab("/")
  rank_by_poverty_rate(tab)
  expect sentence(tab) == ash_is_highest and stamp(tab) == "Solid enough to print"
  expect tab.attribute(role(:button, "Highest"), "aria-pressed") == "true"
  tab.click("Copy")
  expect tab.copied() == ash_is_highest

  tab.click("Lowest")
  tab.click("Copy")
  expect sentence(tab) == dale_is_lowest and tab.copied() == dale_is_lowest
  expect tab.texts(css(".rank .name")) == ["Ash 30.0%", "Birch 20.0%", "Cedar 15.0%", "Dale 5.0%"]

  tab.type(css(".story select"), "Median household income, 2019–2023")
  expect sentence(tab).contains("income in Ash (about $38,000, ±$3,000) was the lowest of the 4")
}

test "each chart of two or more has its own sentence, and one switch turns them all" {
  set_time_limit(120s)
  tab = open_tab("/")
  rank_by_poverty_rate(tab)
  start_combining(tab, ["Ash", "Birch"])
  save_neighborhood(tab, "East")
  expect tab.texts(css(".league h2")) == ["1 neighborhood", "4 areas"]
  expect sentence(tab) == ash_is_highest

  start_combining(tab, ["Cedar", "Dale"])
  save_neighborhood(tab, "West")
  expect sentence(tab)
    == "In 2019–2023, the poverty rate in East (about 25.5%, ±1.9 points) was the higher of the 2 neighborhoods{source}|{ash_is_highest}"
  tab.click("Lowest")
  expect sentence(tab)
    == "In 2019–2023, the poverty rate in West (about 10.0%, ±1.1 points) was the lower of the 2 neighborhoods{source}|{dale_is_lowest}"
  tab.click(css("[aria-label='4 areas'] button"))
  expect tab.copied() == dale_is_lowest
}

test "a chart's sentence follows a correction, and Undo" {
  set_time_limit(120s)
  tab = open_tab("/")
  rank_by_poverty_rate(tab)
  tab.click(cell("Cedar", 2))
  tab.click("Correct this figure")
  tab.type("Estimate", "1,000")
  tab.type("Margin of error", "80")
  tab.click("Save figure")
  tab.click("Ranks")
  tab.type(css(".story select"), "Poverty rate, 2019–2023")
  expect sentence(tab)
    == "In 2019–2023, the poverty rate in Cedar (about 50.0%, ±3.5 points) was the highest of the 4 areas{source}"
  tab.click("Undo")
  tab.click("Copy")
  expect sentence(tab) == ash_is_highest and tab.copied() == ash_is_highest
}

test "a chart's sentence lets go of rows and columns that are removed" {
  set_time_limit(120s)
  tab = open_tab("/")
  paste_table(tab, "Area,Homes,Cars\nAsh,100 ±5,70 ±5\nBirch,200 ±5,30 ±5\nCedar,300 ±5,50 ±5")
  tab.click("Ranks")
  expect sentence(tab).contains("homes in Cedar (about 300, ±5) was the highest of the 3 areas")
  tab.click("Select Cedar")
  tab.click("Remove ticked rows")
  expect sentence(tab).contains("homes in Birch (about 200, ±5) was the higher of the 2 areas")
  tab.click("Homes")
  tab.click("Remove column")
  expect sentence(tab).contains("cars in Ash (about 70, ±5) was the higher of the 2 areas")
  tab.click("Select Ash")
  tab.click("Remove ticked rows")
  expect sentence(tab) == "" and tab.texts(css(".league h2")) == ["1 area"]
}

test "a chart's sentence follows the level, and is copied with its cautions" {
  tab = open_tab("/")
  paste_table(tab, "Area,Homes\nAsh,170 ±10\nBirch,100 ±60")
  tab.click("Ranks")
  tab.click("Lowest")
  shaky = "Birch (Homes) is shaky, so don’t lean on its exact number."
  expect stamp(tab) == "Passes, but check first" and tab.texts(css(".cautions li")) == [shaky]
  expect sentence(tab).contains("was the lower of the 2 areas")
  tab.click(role(:button, "95%"))
  expect stamp(tab) == "Too close to call"
  tab.click("Copy")
  expect tab.copied()
    == "The number of homes in Birch (about 100, ±60) was not clearly different from that in Ash (about 170, ±10), given the survey’s margins of error, so it’s unclear which of the 2 areas ranks last. [Check first: {shaky}]"
}

test "a chart's sentence fits a phone, whatever its place is called" {
  tab = open_tab("/")
  tab.resize(320, 700)
  paste_table(tab, "Area,Homes\n{"Llanfair".repeat(8)},900 ±30\nBirch,100 ±10")
  tab.click("Ranks")
  expect sentence(tab).contains("was the higher")
  expect not tab.overflows_horizontally(css("html"))
    and not tab.overflows_horizontally(css(".story-panel"))
}

test "the smallest fall isn't stamped solid as the highest change" {
  tab = open_tab("/")
  paste_table(tab, """
    Area,Renters 2014-2018,MOE,Renters 2019-2023,MOE
    Ash,900,20,800,20
    Birch,900,20,500,20
    Cedar,900,20,200,20
    """)
  add_change(tab, "Change", "Renters, 2014–2018", "Renters, 2019–2023")
  tab.click("Ranks")
  expect stamp(tab) == "Passes, but check first"
  tab.click("Copy")
  expect tab.copied()
    == "In the span from 2014–2018 to 2019–2023, the change in renters in Ash (about −100, ±28) was the highest of the 3 areas{source} [Check first: Changes are compared with their signs, so −2 counts as more than −10.]"
  tab.click("Lowest")
  expect sentence(tab).contains("in Cedar (about −700, ±28) was the lowest")
  expect stamp(tab) == "Passes, but check first"
}
