# Reviews

## 2027-01-08, at d5b4e9b

I read the code, pasted about fifty tables into the page, and tried Undo, a replaced sheet, a second
tab, a reload, random clicks, a phone's width and pasting the download back. In the built page, 112
charts' sentences on drawn tables, and their ranks, matched a separate model, with ties, gaps and
all three levels. I saw no panic, and no proved rule broken. With 3,200 areas, even in one
neighborhood, no step took a second. A table of 450 columns took 1.5 s to read, and 33,000 areas
took 11 s to download. I had no real census download, and no real phone.

### Bugs, worst first

Each input is pasted and added with the preview's defaults, and the sentences are from Ranks.

**1. A county's or a state's figures are printed under another column's words.**

    County,County seat,Residents 2023,MOE
    Lake County,Painesville,232000,900
    Geauga County,Chardon,95000,700

- Right: the rows are Lake County and Geauga County. README.md says that the names are in the first
  column, or the second after a code, and "Lake County" isn't a code.
- Seen: "Solid enough to print", on "In 2023, the number of residents in Painesville (about 232,000,
  ±900) was the higher of the 2 areas". The preview shows no names, and only says "Not used: County."
- Likewise, `State,Largest city` gives Columbus all of Ohio's residents, and `Tract,Neighborhood`
  prints a tract's figure as Downtown's. `County,Region` with two counties in North is refused as
  "two different rows for North", and `Place,Notes` with a blank note as a row with "no name".

**2. A total row such as "All districts" is counted with its own parts, and called the highest.**

    Area,Residents 2023,MOE
    District 1,1000,50
    District 2,2000,60
    All districts,3000,70

- Right: District 2 is the higher of the 2 areas, since README.md says that totals are ranked apart.
  Combining all three rows is refused or asked about, since SPEC.md says that no area is counted
  twice. With "Ward 1", "Ward 2" and "All wards", it's ranked apart and refused.
- Seen: "Solid enough to print", on "the number of residents in All districts (about 3,000, ±70) was
  the highest of the 3 areas". Ticking every row and combining gives 6,000 ±105, with no question.
- "All towns" does both too. "All ZIP codes", "Entire city" and "Sum" are also called the highest.

**3. The page's own download, pasted back, counts people twice.** Paste this, combine Ash and Birch
as East, download the CSV, and paste that in place of the sample:

    Area,Poor 2018,MOE
    Ash,950,90
    Birch,900,60
    Cedar,100,10

- Right: the file says that East is made of Ash + Birch, so that row keeps its name, and isn't added
  to Ash or ranked with it unasked. When the browser can't save a sheet, the page tells her to
  download it, so this is how she'd get her work back.
- Seen: East is gone, and there's an area called "Ash + Birch". It "was the highest of the 4 areas",
  stamped solid. Combining it with Ash gives 2,800 ±141 with no question, where there are 1,850.

**4. A heading's years give the sentence a wrong period, or break it.** Under `Area,HEADING,MOE`,
paste `Ash,1000,50` and `Birch,2000,60`. Each of these is stamped solid. The preview does show the
title and the period, and they can be changed there.

| Heading | Right | Seen |
|-|-|-|
| Homes built before 1940 | no period | "In 1940, the number of homes built before in Birch" |
| Renters 2019 - 2023 | 2019–2023 | "In 2023, the number of renters 2019 - in Birch" |
| Population in 2023 | one "in" | "In 2023, the population in in Birch" |

**5. A state is ranked with its counties when the rows are named by codes.** Under
`GEOID,Residents 2023,MOE`, paste `39,11780000,900`, `39085,232000,900` and `39055,95000,300`.

- Right: README.md says that states, counties and tracts are ranked apart, and that "highest" is
  stamped "check first" if the place may overlap another.
- Seen: 39 "was the highest of the 3 areas", stamped solid. County 39085 is also ranked with its own
  tract 39085200100, though that does get a caution.

**6. Some sentences can't be printed as they're copied.**

- A column headed "Puerto Rican residents" gives "the number of puerto Rican residents".
- "Median year built" of 1990 ±2 gives "about 1,990.00, ±2.00".
- With "Median hourly pay" of $15.49 ±$0.55 in Ash and $14.51 ±$0.50 in Birch, Ranks calls Ash
  "(about $15, ±$1)" the higher, over a chart that has both at $15. TICKET.md says that the figure
  is worded as in Compare, which gives "about $15.5, ±$0.6".

### For the owner to decide

I saw each of these. README.md names or allows most of them, but a reporter could print a wrong
figure with no warning.

- **Sums that count people twice.** S0101's "Total population" (4,000) and "Male: Total population"
  (1,900) add up to 5,900 with no question. So do B01001_001E and B01001_002E. "Under 5 years" is
  added to "Under 18 years", and to "Male:" in a table that has lost its indents.
- **Neighborhoods that may.** County 39085 is added to ZIP code 44060, which is in it.
- **Shares of different wholes pass as one measure.** Poor over Households in 2014–2018 and Poor
  over Residents in 2019–2023 are both named "Share of poor". With 300 poor in both periods, Compare
  stamps it solid that 12.0% "was lower than" 30.0%.
- **Guessed units.** A "Poverty rate" of 0.30 is printed as 0.30%, and not 30%. "Pay" and "Lower
  contract rent quartile" are added up across areas. Counts under "For rent" or "Number!!PER CAPITA
  INCOME…" are printed as dollars. A median income under "Below 100 percent of the poverty level" is
  12,000.0%. Percentages that Rename has made counts are added up.
- **Margins.** Under `Area,Poor,Percent,MOE`, the count's margin goes to Percent, as 30.0% ±90.0
  points. One headed "MOE (95%)" is shown as a 90% margin.
- **−999,** which some agencies write for a missing figure, is a number. With 1,500 it totals 501.
- **Names.** `State,County,Census tract` gives each tract its county's name, and `Rank,Neighborhood`
  calls the places 1 and 2.
- **Who's in a chart.** "South Region" is called the highest of three "areas" that include Texas.
  With its tracts in the sheet, Baltimore city gets a chart of its own, so a county with a lower
  rent is "the higher of the 2 wider areas". Both are stamped solid.
- **One gap withholds "highest".** A tract with no residents has no poverty rate, so a clear leader
  "can’t be tested" against it. A last line of "Source: U.S. Census Bureau" does the same, and
  counts as an area. A median of "250,000+" is listed last, as "not available".
- **A change that can't be told from none can lead.** +10 ±127 is stamped solid as the higher of two
  changes, beside a fall. That's true, but a reader may take it for a rise.
