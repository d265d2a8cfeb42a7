# Survey Margin Story Sheet

This page tells a reporter which comparisons of census survey figures are solid enough to print.
You paste estimates with their margins of error, combine places into neighborhoods, and add sums,
shares or changes. The page carries the margins through each step, and writes a cautious sentence
about any two figures. It runs in your browser, saves there, and sends nothing anywhere.

## Getting started

Run `stet run --watch` in this folder, and open http://127.0.0.1:8080. The page is written in Stet,
whose pages are experimental, and it has been tried only in Chromium. It opens on a made-up town,
which your first paste replaces, so that real and made-up figures never mix.

This example asks whether poverty is higher in the east of a town than in the west.

1. Click **Paste data**, paste this table, and click **Add to sheet**.

   ```
   Area,People in poverty 2019-2023,MOE,Residents 2019-2023,MOE
   Ash,400,60,2000,120
   Birch,500,80,1000,90
   Cedar,300,50,3000,150
   Dale,200,40,2000,100
   ```

2. Tick Ash and Birch, click **Combine 2 rows**, name them East, and click **Save neighborhood**.
   Combine Cedar and Dale as West. East has 900 ±100 people in poverty, of 3,000 ±150 residents.
3. Click **Add column**. Choose People in poverty as the Part and Residents as the Whole, name it
   "Poverty rate", and click **Add to sheet**.
4. Click East's poverty rate, and then West's. This sentence is stamped "Solid enough to print":

   > In 2019–2023, the poverty rate in East (about 30.0%, ±3.0 points) was higher than that in West
   > (about 10.0%, ±1.2 points), according to census survey estimates.

Under the sentence, **Compare** draws the test and shows each figure's arithmetic. **Ranks** has
each place's range of plausible ranks. A column's heading opens its menu, and ⋯ downloads the sheet.
The arrow keys move among the figures, Enter picks one, Escape clears the picks, and Ctrl+Z undoes a
change. Read the [known faults](#known-faults-and-limits-worst-first) before you print anything.

## What is proved, and what is only tested

The proofs start from the sheet as it was read, and are about the calls that return, in floating
point. Three things are only tested for every rule, so "Solid enough to print" isn't itself proved.

- **Reading a table** is only tested, including that no row is lost in silence. A misread table can
  give a wrong sentence that passes. The tests' census layouts were written by hand, since no real
  download was available.
- **Which rows are used** in a neighborhood or a chart is only tested.
- **What you see and copy** is only tested, except where it's named below. That includes a
  sentence's names and numbers, the rounding, the dimming, the cautions, the forms and the download.

"Drawn" tests try tables that are made up at random against a separate model.

**A sentence says higher or lower only when the difference passes the chosen test.**

- It's proved that Compare uses those words only if the gap passes in that direction, with the
  sheet's own figures and level, and does use them when two figures of one kind pass by more than
  rounding.
- It's proved that a chart with two places and a figure has a sentence about its own places and
  figures, which calls a place the highest or the lowest only if it passes against every other
  there. That a clear winner gets those words, and that the sentence is about the place at the
  chart's end, are only tested.
- It's proved that a range of ranks runs from just after the places that test higher to just before
  those that test lower.
- It's proved that a chart's sentence has the caution on signs when it puts a fall at either end,
  that one with any caution isn't ruled solid, and that any sentence's text for copying ends with
  its cautions. Which columns count as changes is only tested, and drawn tests check the rest.

**Margins are carried through each step.** It's proved that totals, sums, shares, changes and
percent changes get the value and the margin of their formula in rules/handbook.stet. Drawn tests
check the formulas themselves, and that a sum is the same however it's ordered or grouped. Three
bounds are proved up to rounding, for inputs of zero or from 10⁻⁶ to 10¹⁵. A total's or a change's
margin is no less than any part's. A percent change's is no less than the later figure's, as a
percentage of the earlier figure. A share's isn't zero unless its part's is.

**A withheld estimate or a missing margin is never treated as zero.** It's proved that a cell has a
value only if every pasted figure under it has one, and likewise a margin, and that its text has no
digit for what it lacks. A figure with no margin is proved never to test higher or lower, and so to
get the whole range of ranks.

**No area is counted twice in a combined row,** as far as names can show it. It's proved that no
neighborhood, new or saved, holds an area twice or with one that its full name puts it in, and that
leaving such areas out loses nobody. It's proved that a row has no figure if its names or codes, as
they were read, suggest an overlap. How they're read, when you're refused or asked to vouch, and
that full names are always accepted are only tested, on a drawn map.

**No column goes into a sum twice, or with one whose label includes it.** It's proved that a sum is
added only if it keeps the [rules on its parts and their labels](#sums), and that the check for
overlaps refuses nothing else. Renaming or correcting a column is proved to leave its label alone.
Giving a column its label, and keeping a sum's parts from being removed or changed, are only tested.
Drawn tests make sums of sums.

**A margin isn't used in the wrong unit.** It's proved that a margin marked as a percentage or as
dollars is used only if its estimate has that mark, or has none and is in a column of that unit.
It's proved that each pasted column has a unit, which may be a wrong guess, and that an estimate
marked as a percentage can't go into a column of counts or dollars. The rules on changing a unit
later are only tested.

## The other rules, and their limits

### Pasting

Paste a table anywhere on the page, or open a CSV file. It needs headings, and a name for each
place, and the layouts of data.census.gov are read too. A preview lets you change each column's
title, period and unit. The first twelve columns start out ticked, and you can tick all or none. A
second paste is matched to the first by name, and can't add an area with a neighborhood's name.

A paste never loses a row without saying so. The preview counts the exact repeats that it leaves
out, and refuses two different rows for one place. Between tabs, it refuses a quoted cell that holds
a tab, and gives the line where it opens. It only names the lines of any other quoted cell that runs
over several, unless that's a wrapped heading.

**Margins** go in columns of their own, or in the cell, as in `1,204 ±87`. A column of margins goes
to the column with the same heading, or else to the one before it. It's left unused if its heading
is more like another column's, or the table puts its margins first. A margin of `*****` marks a
count with no sampling error, and is read as zero.

**Gaps** are marks such as `N`, `(X)`, `null`, `-666666666` and a blank. On a data profile's base
rows, the Bureau repeats the count under Percent. So a Percent cell shows as withheld if it has no %
sign, equals its own Estimate, and has the margin `(X)` or `-888888888`.

**Indents** count in the layout of data.census.gov's screen, with the places across the top. A line
is under the nearest one above it that's indented less, by ordinary or no-break spaces, even one
with no figures. It gets the title that the Bureau's download gives it, such as "Male: Under 5
years". In a table that has lost its indents, each line stands alone.

**Periods** are taken from either end of a heading, including endings such as "2023 1-year" and
"2023 ACS 5-year". However it was written, a period is printed with a hyphen in a survey's length
and an en dash in a range of years.

### Names of places

The names are in the column headed "Name", or else the first. They're in the second if that holds
words and the first has a heading such as GEOID, County or Year, whose numbers are never figures.

Where they'd be in the second column, and the first holds words or is headed by a kind of area, the
preview asks which of the two names the places, even if the second is headed "Name". A code such as
"0500000US39085" isn't a word. The table can't be added until you choose, only the chosen column's
repeats or blanks can refuse it, and your answer stands until either heading changes.

Columns headed Block group, Tract, Place, City, County and State name a place together, in that
order and with no question, if the names' column is one of them. A bare number gets its heading, as
in "Tract 101; Lake County", though a lone Tract column gives "101". A blank is skipped, so a row
with no county is its state's. A first column that you chose is joined only by wider ones. Words are
used as written, so nothing says that "Washington" is a county, and a tract that's listed under two
cities is taken for two areas.

A row's name leaves off the areas around it, such as its county and state, unless another row would
then have that name too. Other words after a comma stay, as in "Cleveland, OH Metro Area".

### Units

A column holds counts, dollars, percentages, or another median or average. The preview guesses which
from its cells, its heading and the lines that it's indented under. A "$" or a "%" in a cell settles
it. Otherwise "percent", "rate" or "share" means a percentage, and a word for money means dollars
beside a word such as "median", or in a title of one or two words. A fraction shows only that it
isn't a count, so with no other sign it's "Other median or average". The rest are taken for counts.

In two cases, whole numbers with no $ or % get no guess, and a ticked column can't be added until
you choose a unit, for it alone or for all such columns at once.

- The heading is only a Bureau code, such as B19013_001E.
- The only sign is a word that may describe who's counted. That's "percent", "%" or "pct" straight
  after a number, "as a percentage of", or, in the Bureau's two layouts, a word for money, as in
  "For rent". You aren't asked if the heading also says median, mean, average, per capita, rate or
  share, or has a Percent of its own, as in "Poor 2023 percent" and "Under 18 (%)".

A margin in another unit, such as `15%` beside a count, is left out, and the preview says so. It
isn't converted, since it may belong to another column, and one with no mark can't be seen. Rename
changes a column's unit later, unless its margins would then be misread.

### Neighborhoods

A neighborhood needs a name of its own and two or more separate areas. Only counts are added, so it
has no median. The page has no map, so it looks for overlaps in the names.

- **An area is left out** if its full name, such as "Tract 7; Lake County; Ohio", puts it inside
  another.
- **The neighborhood is refused** if the names only suggest that, as "Tract 7; Lake County; Ohio"
  and "Lake County" do. It's also refused if it has one code twice, or if a code of eleven digits or
  more begins with another. This errs toward refusing, so "New York, NY" has to be "New York city,
  NY" to join "Yonkers, NY", and a county can't join a ZIP code with the same digits.
- **You have to vouch** for areas unless their names are written the same way, or one says which
  area of the other's kind it's in. So you're asked about a city and a county, a bare "Tract 1" and
  a county, and also "Downtown/Midtown" and "Midtown". You're asked about codes of different
  lengths, such as a state's and its county's, or a county's and its tract's once a spreadsheet has
  dropped their leading zero. The page takes your word.
- **Other areas are added with no question.** The owner decided that not every neighborhood needs
  vouching for, since a box that's always ticked is never read.

A name is a code if it's all digits, or is like "0500000US39085", whose code is the digits after
"US". "Tract 101" isn't one.

### Rows that are totals

A total is matched by its own name, so "Total", "Citywide" and "Statewide" are three rows. Capitals
don't matter. There are three sorts, and none is ranked with the areas.

- **Some names can only mean the whole table,** and can't be added to any other row. With a plain
  one such as "Total" or "Citywide", or with "United States", the form leaves the other rows out.
  With one such as "Overall", "Nationwide" or "All wards", it refuses them, even if you vouch. These
  totals share a chart, and are taken to overlap every other row.
- **Any other name that starts with All, Entire or Whole, or is just "Sum",** may mean the whole
  table, though this catches "All Saints" too. It's added to a row only if you vouch. It shares a
  chart with the subtotals, and may overlap them and others of its sort.
- **A subtotal,** such as "Eastside total", is added to "Ash" only if you vouch, but to "Westside
  total" with no question.

### Sums

A sum needs a name and two or more counts, which may be other sums but not changes. They all have
one period, which the sum takes, or all have none. You tick them in a list that you can search, and
the sum's card lists them with their figures. If a part has no estimate, the sum shows that part's
reason. A sum is dimmed by its own margin alone.

Overlaps go by labels. A column's label is the title that its table first gave it, whatever you
rename it or paste into it later. Under your own headings, "Male: Under 5 years" loses its colon in
the title, but keeps it in the label.

Looking through any sums to the pasted columns, a sum is refused if one is reached twice, if one's
label begins with another's and then a colon, or if one's label is "Total" and another's isn't.
Capitals don't matter. This errs toward refusing, so one table's "Total" can't be added to another
table's line, and vouching doesn't change that. You have to vouch for columns with the same label,
and again whenever their sum goes into another.

### Margins and shaky figures

Pasted margins are taken to be at 90%, as the American Community Survey publishes them, and are
always shown at 90%. Choosing 95% or 99% changes only the test.

The margin of a neighborhood, a sum or a change is the root of the sum of its parts' squared
margins. That includes every estimate of zero, where the Bureau counts only the largest, so it errs
on the wide side.

The owner decided that a share has the Census Bureau's margin, which editors check against. It takes
the whole's error off the part's, so 800 ±81 of 1,000 ±100 shows ±1.3 points, where treating the two
as independent would give ±11.4. When nothing is left under the root, they're treated as
independent.

A figure is rough when its standard error is over 15% of it, and shaky, and so dimmed, over 30%. A
change goes by its weaker end, and is dimmed too if its ends don't pass the test.

A margin gets the decimals that it needs not to read as zero, up to six, and its value gets at least
as many, as in 0.485 ±0.001. Only the download and a card's arithmetic write a number that's exactly
whole with none.

### Comparing, and "check first"

One pick marks the rest of its column ▲, ▼ or ≈, and a change picked alone compares its ends. The
**Notebook** keeps sentences from Compare, and tests them again whenever the sheet or the level
changes. A comparison that passes is stamped "check first" in these cases.

- **A figure is shaky or exact, or is a fall,** since changes are compared with their signs. Each
  figure gets only the first of those cautions.
- **The names show that the places may overlap.** That's when they share an area, one is or may be
  named as inside the other, or both names give kinds of area that may cross, as "Cleveland city"
  and "Cuyahoga County" do.
- **The periods overlap, or may.** The owner decided that a bare year, with no range or length, may
  be the last of five. So "2021" and "2023" get a caution, as do "2019–2023" and "2024", unless you
  write "1-year" in the period.
- **The measures differ.** That goes by the present titles and not the labels, so renaming can
  settle it. Two sums of one name differ if their pasted columns' titles do, and so do shares and
  changes that are made from such sums. A sum and a pasted column go by their own titles alone.
- **The dollars are of different years.**
- **It passes only by the Bureau's formula for a share.** The owner decided that the ranks, the
  dimming and ▲ ▼ have no such caution.

For their periods and their measures, two changes are checked end against end.

### Ranks

Neighborhoods and areas are ranked apart, and so are states, counties, tracts and block groups when
their names show what they are. Other kinds of area, such as cities, are ranked with the smallest.
There's no correction for making many comparisons.

Each chart has a sentence about its first place, or with Lowest its last place that has a figure.
Changes go by their signs. A chart with one place or no figures has no sentence. The switch isn't
saved, and these sentences aren't in the notebook or the download.

If that place's range is a single rank, it's "the highest" or "the lowest", or of two "the higher"
or "the lower". It gets Compare's cautions against every other place in the chart, except those on
figures that the sentence doesn't give, and a shaky fall gets both of its cautions.

Otherwise you get Compare's sentence about it and the nearest place that it doesn't pass against,
ending "so it’s unclear which of the 4 areas ranks first", or "last". The bars show any other such
places. Its only cautions are on a shaky or exact figure, and on a change's ends.

A place with no figure or no margin could be anywhere, so it widens everyone's range, and the owner
decided that it holds back "highest" and "lowest". That includes a tract with no residents, a median
of "250,000+", and a last line such as "Source: U.S. Census Bureau". You can remove a row that you
know is empty.

### Changing and saving a sheet

A row or a column can't be removed while a neighborhood, a formula, a sum or a kept sentence uses
it. A formula or a sum also fixes its columns' periods and units, so set those first.

The forms for renaming a column, correcting a figure, changing a neighborhood and adding a sum won't
save if another tab has changed what they're about.

You can paste the page's own download, as a file or as a spreadsheet's cells. Its areas come back
under their full names with no question, and the preview names the neighborhoods that it leaves out,
so that you can combine them again. That has these limits.

- Formulas and sums come back as plain figures, so a change loses its cautions. Untick them if the
  sheet still has them.
- Units are guessed again, a title with a colon loses it and makes a second column, and any gap but
  "withheld" comes back as "unreadable".
- A download is known by its first three headings, so leave those columns in. A name that a
  spreadsheet changes in both Place and Made of, as by dropping an apostrophe, comes back changed.

### Sheets that an earlier version saved

A saved sheet opens with its names, figures, units and neighborhoods as they were. You aren't asked
to vouch again, and its sums aren't checked for overlaps again.

- Paste a table again if one total's figures went into another's row, its places were named by the
  wrong column, such as their states, or a download's neighborhoods were taken for areas.
- Use Rename on a column that was given the wrong unit.
- A neighborhood whose names or codes would now be refused shows "may overlap".
- A column with no label takes its present title as one, so a colon that it lost stays lost.
- A column under a bare title, such as "Under 5 years", isn't matched by its longer one. Rename one
  of them, or a paste adds a second column.
- A period that was saved as "1–year" opens as "1-year".

## Known faults and limits, worst first

Most of these can reach a sentence that's stamped "Solid enough to print".

1. **The form for a share or a change doesn't notice another tab.** If that starts a new sheet, the
   form saves with other columns than you chose. Keep to one tab.
2. **The true leader can be left out of its chart.** Beside "Portland, Oregon", the city "New York"
   is ranked apart as a state. "Washington, D.C." is ranked apart from the states, and Baltimore
   city from the counties once its tracts are there. Write the names alike, and read every chart.
3. **People can be counted twice with no question.** Check yourself that what you add is separate.
   - A neighborhood takes "Downtown" with "Ward 3", "Metro" with "District 1", a metro area with its
     CSA, two overlapping school districts, and an Alaska borough with its city. It takes a county's
     code with a ZIP code in it, or with a name such as "Downtown".
   - A sum takes "Under 5 years" with "Under 18 years", "Total population" with "Male: Total
     population", any two Bureau codes, and a subtotal with parts that have lost their indents.
4. **Units can be guessed wrong,** and whatever is taken for a count can be added, even after a
   Rename. Check each unit in the preview.
   - "Pay", "Aggregate household income", "Lower contract rent quartile", and a code beside a word
     that doesn't tell are taken for counts.
   - "Income inequality index", counts under "PER CAPITA INCOME", and your own heading "For rent"
     are taken for dollars.
   - "Birth rate per 1000 women" and a median income under "Below 100 percent of the poverty level"
     are taken for percentages. A rate of 0.30 is 0.30%, so write it as 30%.
5. **Mending the table in the preview can undo your choices.** If any column's guessed title, period
   or unit changes, every column goes back to its guesses with no notice. Mend the text first.
6. **Some tables are misread.** Compare the sheet with your source, and mend the table.
   - Two tables pasted at once are read as one, and of two files dropped together only the last is
     read. Add one at a time.
   - An unquoted "1,530" in a short row is 1 ±530, and a quotation mark after a space is refused.
   - −999 is a number, so blank it. "MOE (95%)" is taken for a 90% margin, so convert it.
   - Under `Poor,Percent,MOE`, the margin goes to Percent. Head it "Poor MOE".
   - `State,County,Census tract` is named by its counties, `GEOID,State,County` by its codes, and
     `Rank,Neighborhood` by its ranks. Head the right column "Name".
   - Places across the top, over a row of Estimate and Margin of Error, are read as columns. Use the
     Bureau's CSV download.
7. **Shares of different wholes pass as one measure** if they have one name, as Poor over Households
   and Poor over Residents do by default. Give them different names.
8. **A place can be tested or ranked against an area that holds it, with no caution.** "Cleveland"
   against "Cuyahoga County" or "Ohio" is stamped solid, and so is "All districts" or "Eastside
   total" against "District 1". A state is ranked with its counties if they're named by codes, and
   "South Region", "Metro" or "Sum of districts" with its own parts. Use full names, such as
   "Cleveland city, Ohio", and remove the wider rows before you rank.
9. **Periods can be wrong or missing.** "Homes built before 1940" gets the period 1940, and "Renters
   2019 - 2023" gets 2023. A Bureau download has none, and gets no caution against a column that has
   one. Set every period in the preview.
10. **A change that can't be told from none can lead.** Beside a fall, +10 ±127 is "the higher".
    Pick it alone before you call it a rise.
11. **Some sentences need editing.** You may see "puerto Rican", "population in in Birch", a year as
    "1,990.00", "higher than that" with no period, or "Block Group 2" with no tract. Ranks can round
    $15.49 and $14.51 both to $15, where Compare doesn't. Nothing in the sample's sentences says
    that its town is made up.
12. **Large sheets are slow, or can't be saved.** About 3,000 tracts with two periods of twelve
    columns fill the browser's storage. The page says so, and a reload loses the change, so download
    the sheet or tick fewer columns. A neighborhood of 6,500 areas takes several seconds to save or
    open, as does downloading 33,000 areas.
13. **The Bureau's long titles can look alike in the grid.** Shorten them in the preview.

## The code

    stet test       # runs the tests, which need Chromium
    stet prove      # proves the claims
    stet release    # writes the site to site/dist

The code is in site/src. The files at its top hold the state, and views/ draws it. The other two
folders have no state.

| To change | Look in |
|-|-|
| How text becomes a table | paste/layout, naming, entry and pasted |
| What a heading says | paste/heading/, which has a file for each job |
| The paste form's rules | paste/draft and choices |
| What's saved, and how it changes | rules/sheet, edits and rekey |
| Totals | rules/total |
| Overlaps between areas | rules/area, names, kind and codes |
| Arithmetic and the test | rules/figure, column, formula, sums and significance |
| Sentences and stamps | rules/comparison, finding, lead and cautions |
| Charts | rules/tier, league and ranks |

Keep rules/handbook.stet, the spec functions and the drawn tests' models apart from the code that
they check. The tests share helpers in steps.tests and the two fixtures.tests, and example.tests
runs the example above. Run `stet accept` after changing a saved type.

The grid is extra/data_table, without its `grid` and sorting, which don't suit columns that are made
as the page runs, or its search, which unticks the rows that it hides. A sum's parts are plain
checkboxes, since MultiSelect would keep a phone's keyboard over the list. The rank chart and the
paste preview aren't tables, and the story's fixed width needs no extra/panes.
