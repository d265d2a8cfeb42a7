# Reviews

Each review says what was seen at its own commit. Since then, bugs 1, 2 and 3 of the first and bug 1
of the second have been mended, and the owner has decided that one gap does withhold "highest".

## 2027-01-08, at d5b4e9b

I read the code, pasted about fifty tables into the page, and tried Undo, a replaced sheet, a second
tab, a reload, random clicks, a phone's width and pasting the download back. In the built page, 112
charts' sentences on drawn tables, and their ranks, matched a separate model, with ties, gaps and
all three levels. I saw no panic, and no proved rule broken. With 3,200 areas, even in one
neighborhood, no step took a second. A table of 450 columns took 1.5 s to read, and 33,000 areas
took 11 s to download. I had no real census download, and no real phone.

### Bugs, worst first

Each input is pasted and added with the preview's defaults, and the sentences are from Ranks.

**1. A county's or a state's figures are printed under another column's words.**

    County,County seat,Residents 2023,MOE
    Lake County,Painesville,232000,900
    Geauga County,Chardon,95000,700

- Right: the rows are Lake County and Geauga County. README.md says that the names are in the first
  column, or the second after a code, and "Lake County" isn't a code.
- Seen: "Solid enough to print", on "In 2023, the number of residents in Painesville (about 232,000,
  ±900) was the higher of the 2 areas". The preview shows no names, and only says "Not used: County."
- Likewise, `State,Largest city` gives Columbus all of Ohio's residents, and `Tract,Neighborhood`
  prints a tract's figure as Downtown's. `County,Region` with two counties in North is refused as
  "two different rows for North", and `Place,Notes` with a blank note as a row with "no name".

**2. A total row such as "All districts" is counted with its own parts, and called the highest.**

    Area,Residents 2023,MOE
    District 1,1000,50
    District 2,2000,60
    All districts,3000,70

- Right: District 2 is the higher of the 2 areas, since README.md says that totals are ranked apart.
  Combining all three rows is refused or asked about, since SPEC.md says that no area is counted
  twice. With "Ward 1", "Ward 2" and "All wards", it's ranked apart and refused.
- Seen: "Solid enough to print", on "the number of residents in All districts (about 3,000, ±70) was
  the highest of the 3 areas". Ticking every row and combining gives 6,000 ±105, with no question.
- "All towns" does both too. "All ZIP codes", "Entire city" and "Sum" are also called the highest.

**3. The page's own download, pasted back, counts people twice.** Paste this, combine Ash and Birch
as East, download the CSV, and paste that in place of the sample:

    Area,Poor 2018,MOE
    Ash,950,90
    Birch,900,60
    Cedar,100,10

- Right: the file says that East is made of Ash + Birch, so that row keeps its name, and isn't added
  to Ash or ranked with it unasked. When the browser can't save a sheet, the page tells her to
  download it, so this is how she'd get her work back.
- Seen: East is gone, and there's an area called "Ash + Birch". It "was the highest of the 4 areas",
  stamped solid. Combining it with Ash gives 2,800 ±141 with no question, where there are 1,850.

**4. A heading's years give the sentence a wrong period, or break it.** Under `Area,HEADING,MOE`,
paste `Ash,1000,50` and `Birch,2000,60`. Each of these is stamped solid. The preview does show the
title and the period, and they can be changed there.

| Heading | Right | Seen |
|-|-|-|
| Homes built before 1940 | no period | "In 1940, the number of homes built before in Birch" |
| Renters 2019 - 2023 | 2019–2023 | "In 2023, the number of renters 2019 - in Birch" |
| Population in 2023 | one "in" | "In 2023, the population in in Birch" |

**5. A state is ranked with its counties when the rows are named by codes.** Under
`GEOID,Residents 2023,MOE`, paste `39,11780000,900`, `39085,232000,900` and `39055,95000,300`.

- Right: README.md says that states, counties and tracts are ranked apart, and that "highest" is
  stamped "check first" if the place may overlap another.
- Seen: 39 "was the highest of the 3 areas", stamped solid. County 39085 is also ranked with its own
  tract 39085200100, though that does get a caution.

**6. Some sentences can't be printed as they're copied.**

- A column headed "Puerto Rican residents" gives "the number of puerto Rican residents".
- "Median year built" of 1990 ±2 gives "about 1,990.00, ±2.00".
- With "Median hourly pay" of $15.49 ±$0.55 in Ash and $14.51 ±$0.50 in Birch, Ranks calls Ash
  "(about $15, ±$1)" the higher, over a chart that has both at $15. TICKET.md says that the figure
  is worded as in Compare, which gives "about $15.5, ±$0.6".

### For the owner to decide

I saw each of these. README.md names or allows most of them, but a reporter could print a wrong
figure with no warning.

- **Sums that count people twice.** S0101's "Total population" (4,000) and "Male: Total population"
  (1,900) add up to 5,900 with no question. So do B01001_001E and B01001_002E. "Under 5 years" is
  added to "Under 18 years", and to "Male:" in a table that has lost its indents.
- **Neighborhoods that may.** County 39085 is added to ZIP code 44060, which is in it.
- **Shares of different wholes pass as one measure.** Poor over Households in 2014–2018 and Poor
  over Residents in 2019–2023 are both named "Share of poor". With 300 poor in both periods, Compare
  stamps it solid that 12.0% "was lower than" 30.0%.
- **Guessed units.** A "Poverty rate" of 0.30 is printed as 0.30%, and not 30%. "Pay" and "Lower
  contract rent quartile" are added up across areas. Counts under "For rent" or "Number!!PER CAPITA
  INCOME…" are printed as dollars. A median income under "Below 100 percent of the poverty level" is
  12,000.0%. Percentages that Rename has made counts are added up.
- **Margins.** Under `Area,Poor,Percent,MOE`, the count's margin goes to Percent, as 30.0% ±90.0
  points. One headed "MOE (95%)" is shown as a 90% margin.
- **−999,** which some agencies write for a missing figure, is a number. With 1,500 it totals 501.
- **Names.** `State,County,Census tract` gives each tract its county's name, and `Rank,Neighborhood`
  calls the places 1 and 2.
- **Who's in a chart.** "South Region" is called the highest of three "areas" that include Texas.
  With its tracts in the sheet, Baltimore city gets a chart of its own, so a county with a lower
  rent is "the higher of the 2 wider areas". Both are stamped solid.
- **One gap withholds "highest".** A tract with no residents has no poverty rate, so a clear leader
  "can’t be tested" against it. A last line of "Source: U.S. Census Bureau" does the same, and
  counts as an area. A median of "250,000+" is listed last, as "not available".
- **A change that can't be told from none can lead.** +10 ±127 is stamped solid as the higher of two
  changes, beside a fall. That's true, but a reader may take it for a rise.

## 2027-01-08, a second look, at 4844256

The code is as it was for the review above, whose findings I don't repeat. I drove the built page in
Chromium with key presses, clicks, the clipboard and dropped files. I tried second pastes, tables
that mix kinds of place, editing in the preview, forms left open while another tab saves, Ctrl+Z in
forms, ticks under a search or by Shift-click, the notebook, and full storage. On ten drawn sheets
with gaps, neighborhoods, sums, shares, changes, a correction and a reload, 840 downloaded figures
and 131 of Compare's verdicts matched a separate model. I saw no panic, and no proved rule broken.
I had no real census download either, so the Bureau's layouts were written from memory.

### Bugs, worst first

**1. "Citywide" and "Statewide" are taken for one place.** Paste these, one after the other:

    Area,Poor 2014-2018,MOE
    Ash,100,10
    Citywide,3000,140

    Area,Poor 2019-2023,MOE
    Ash,120,10
    Statewide,900000,9000

- Right: there are three rows, and Citywide has no data for 2019–2023. README.md says that a second
  paste is matched by name, and that a paste never loses a row without saying so.
- Seen: there's no Statewide row, and its figure is in Citywide's. The preview only says "The sheet
  already has 2 of these places". Picking Citywide's two figures gives "Solid enough to print", on
  "In Citywide, the number of poor in 2019–2023 (about 900,000, ±9,000) was higher than that in
  2014–2018 (about 3,000, ±140)".
- One table with both rows can't be pasted: "There are two different rows for Statewide". Nor can
  one with "City total" and "County total".

**2. The place that comes first is left out of its chart, and the runner-up gets the sentence.**

    City,Median rent 2023,MOE
    New York,$1779,8
    Chicago,$1380,10
    "Portland, Oregon",$1596,15

- Right: New York is the highest of the 3 areas, as the page says if the last row is just
  "Portland". The column is headed City, README.md ranks cities together, and newspapers commonly
  give a state for some cities and not for others.
- Seen: New York is alone in a chart of "1 wider area". "Solid enough to print" is on "the median
  rent in Portland (about $1,596, ±$15) was the higher of the 2 areas".
- Likewise, under State, with Maryland at $98,678, Virginia, Delaware, and "Washington, D.C." at
  $108,210, Maryland "was the highest of the 3 wider areas", stamped solid.

**3. A city is tested against its own county or state with no caution.**

    Area,Poverty rate 2023,MOE
    Cleveland,30.8%,0.9
    Cuyahoga County,16.2%,0.4

- Right: "check first", which README.md promises if the places may overlap. The page knows that
  these may, since Combine says "Cleveland and Cuyahoga County may overlap". Written as "Cleveland
  city", the same pair does get a caution.
- Seen: Compare and Ranks both stamp it "Solid enough to print".
- With the residents of Cleveland, Parma and Ohio, Ohio "was the highest of the 3 areas", stamped
  solid. With Cuyahoga County added, the county is.

**4. Mending a typo in the preview undoes what she chose for the other columns.** Paste this, and
make the first column "Median pay", for 2019–2023, in dollars. Then type the "i" of "Resdents" in
the Table box:

    Area,Pay 2023,MOE,Resdents 2023,MOE
    Ash,40000,1000,1000,20
    Birch,50000,1000,1200,20

- Right: the first column keeps her name, period and unit, as it does if she mends 5000 to 50000.
- Seen: with no notice, it goes back to "Pay", 2023 and Count. Once it's added, combining Ash and
  Birch gives a pay of 90,000 ±1,414. Mending a "1.200" under Residents to "1200" resets it too.

**5. A share's form saves other columns than those she chose.** With `Area,Poor 2023,MOE,Residents
2023,MOE` in the sheet, open Add column, choose Poor over Residents, and name it "Poverty rate". In
a second tab, start a new sheet from `Area,Renters 2023,MOE,Homes 2023,MOE`, with
`Ash,600,10,700,10` and `Birch,100,10,900,10`. Go back, and press Add to sheet.

- Right: it's refused, as a sum is after the same steps. README.md says that a form won't save if
  another tab has changed the column that it's about.
- Seen: the two choices have turned into Renters and Homes, with no notice, and it saves. Ranks
  stamps it solid that "the poverty rate in Ash (about 85.7%, ±0.7 points) was the higher".

**6. Two more sentences can't be printed as they're copied.** Both are stamped solid.

- Paste `Area,Poor,MOE` with `Ash,300,30`, and then `Area,Poor 2019-2023,MOE` with `Ash,500,40`.
  Picking the two gives "In Ash, the number of poor in 2019–2023 (about 500, ±40) was higher than
  that (about 300, ±30)". It should say what it's higher than, or caution that one period is
  unknown, and so may overlap the other. A Bureau download has no period until she types one.
- Of "Block Group 1; Census Tract 7; Lake County; Ohio" and Tract 8's Block Groups 1 and 2, the last
  is printed as just "Block Group 2", which names no place. README.md says that a name leaves off
  the county and the state, so it should keep its tract.

### For the owner to decide

I saw each of these. README.md allows most of them.

- **The Bureau's own full names can count people twice.** "Akron, OH Metro Area" is added to
  "Cleveland-Akron-Canton, OH CSA", which holds it, with no question. So are Evanston's elementary
  and high school districts, 65 and 202, which cover the same people.
- **Two tables pasted at once are read as one.** With `Area,Residents 2023,MOE` and Cedar's 3,000
  under a table of `Poor 2018`, Compare stamps it solid that Cedar had 3,000 poor in 2018. The only
  signs are "1 with no estimate" and a row called Area.
- **Of two files dropped together, only the last is read,** and nothing says so.
- **An unquoted comma can pass.** Under five headings, `Eastside, 412, 88, 1,530`, whose last margin
  is left off, has 1 ±530 households. Quoting it after a space, as in `Eastside, "1,412", 88`, is
  refused, though the page's own example has those spaces.
- **More guessed units.** An "Income inequality index" of 0.52 is printed as $0.52, and a "Birth
  rate per 1000 women" of 62 as 62.0%.
- **Places across the top, over a row of Estimate and Margin of Error,** as I recall the Bureau's
  Excel export, are read as columns, and "Renter occupied" as a place.
- **The Bureau's long titles look alike in the grid.** S1701's columns for everyone, for children
  and for those over 65 all show as "Below poverty level: Population for whom povert…".
- **A state's tracts for two periods can't be saved.** With 3,168 tracts and the twelve columns that
  start out ticked, the second download fills the storage. The page says so, and a reload loses it.
- **A very large neighborhood of block groups is slow.** With 6,500 in one, saving it took 7 s, a
  reload 8 s, and each later change 2 s. With 2,200, those took about a second or less.
- **The sample's sentences are copied as "according to census survey estimates",** with nothing in
  the text to say that the town is made up.
