import test_tabs { css, open_tab, role }
import ../steps { cell, paste_table, stamp }

with test_tabs

test "neighborhoods are ranked among themselves, by the picked column" {
  tab = open_tab("/")
  tab.click("Ranks")
  expect tab.texts(css(".league h2")) == ["4 neighborhoods", "12 areas"]
  expect tab.texts(css(".rank .name"))[..4]
    == ["Millrace 31.1%", "Fairground 18.2%", "Old Harbor 15.1%", "Alder Heights 5.4%"]
  expect tab.texts(css(".rank .range"))[..4] == ["1st", "2nd to 3rd", "2nd to 3rd", "4th"]
  bar = css("[data-ranked='Old Harbor'] .bar")
  expect tab.attribute(bar, "x") == "25%" and tab.attribute(bar, "width") == "50%"

  tab.type(css(".story select"), "Poverty rate, 2014–2018")
  expect tab.texts(css(".rank .range"))[..4] == ["1st to 2nd", "1st to 2nd", "3rd", "4th"]
  tab.click(cell("Millrace", 3))
  expect stamp(tab) == "Solid enough to print"
}

test "a withheld place could be anywhere, a total isn't a rival, and the level counts" {
  tab = open_tab("/")
  paste_table(tab, "Area,Homes\nAsh,100 ±30\nBirch,N\nCedar,155 ±40\nTotal,900 ±9")
  tab.click("Ranks")
  expect tab.texts(css(".rank .name")) == ["Cedar 155", "Ash 100", "Birch withheld", "Total 900"]
  expect tab.texts(css(".rank .range")) == ["1st to 2nd", "2nd to 3rd", "1st to 3rd", "1st"]
  tab.click(role(:button, "95%"))
  expect tab.texts(css(".rank .range"))[..2] == ["1st to 3rd", "1st to 3rd"]
}
