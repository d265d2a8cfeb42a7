# Survey Margin Story Sheet

A reporter's grid that carries census margins of error through combined neighborhoods, sums, shares
and changes, and says which comparisons are solid enough to print. It runs in the browser, saves
there, and sends nothing anywhere. It's written in Stet, whose pages are experimental, and it has
been tried only in Chromium.

    stet run --watch    # serves it at http://127.0.0.1:8080
    stet prove          # proves the claims
    stet test           # runs the tests, which need Chromium
    stet release        # writes the site to site/dist

## The owner's decisions

- **A share has the Census Bureau's margin,** which editors check against. It takes the whole's
  error off the part's, so 800 ±81 of 1,000 ±100 shows ±1.3 points, where treating the two as
  strictly independent would give ±11.4. A sentence that passes only by the Bureau's formula is
  stamped "check first". The ranks, the dimming and ▲ ▼ have no such caution.
- **Not every neighborhood needs vouching for,** since a box that's always ticked is never read.
  Names can't show every overlap, so these are added with no question: "Downtown" and "Ward 3", and
  an Alaska borough and a city in it.
- **A bare year may be the last of five.** Two different periods that would overlap on that reading,
  such as "2021" and "2023", or "2019–2023" and "2024", are stamped "check first". Writing "1-year"
  in the period settles it.
- **One place with no figure or no margin holds back "highest",** and "lowest", since it could be
  anywhere. You can remove a row that you know is empty.

## Using it

The page opens on a made-up town, with two figures already picked.

1. **Paste** a table anywhere on the page, or open a CSV file. It needs headings, and a name for
   each place. Margins go in columns of their own, or in the cell, as in `1,204 ±87`. The layouts
   that data.census.gov gives are read too. A second paste is matched to the first by name. The
   first twelve columns start out ticked, and there's "Tick all" and "Tick none".
2. **Tick rows and combine them** into a neighborhood.
3. **Add a column** for a share, a change, a percent change or a sum. A sum's parts are ticked in a
   list that you can search, and its card lists them with their figures.
4. **Click two figures** for a sentence, with the test drawn under it and the arithmetic behind each
   figure. One pick marks the rest of its column ▲, ▼ or ≈. A change picked alone compares its ends.
5. **Ranks** has each place's range of plausible ranks. Each chart has a sentence to copy about the
   place at its top, or at its bottom if you switch from Highest to Lowest.
6. The **Notebook** keeps sentences from Compare, and tests them again whenever the sheet or the
   level changes.

A column's heading opens its menu, and ⋯ downloads the sheet. The arrow keys move among the figures,
Enter picks one, Escape clears the picks, and Ctrl+Z undoes a change.

## The rules, and what's proved

The proofs start from the sheet as it was read, and are about the calls that return, in floating
point. These are only tested, for every rule below, so "Solid enough to print" isn't itself proved:

- **Reading a table.** That means its places' names, its titles, periods and units, its marks for a
  missing figure, such as `N`, `(X)`, `null`, `-666666666` and a blank, which margins go with which
  estimates, and that no row is lost in silence. A misread table can give a wrong sentence that
  passes the test, and REVIEWS.md has examples. The census layouts in the tests were written by
  hand, since no real download was available.
- **Which rows are used.** That means that a neighborhood's row has the areas that you ticked, and
  which places share a chart.
- **What you see and copy.** That means the names and numbers in a sentence, the rounding, the
  dimming, which cautions apply (apart from that on signs in Ranks), the forms, the download, and
  all else that the page draws.

"Drawn" tests, below, try tables that are made up at random against a separate model.

**A sentence says higher or lower only when the difference passes the chosen test.**

- In Compare, it's proved that the two figures are joined by "higher" or "lower" only if the gap, in
  that direction, passes at the sheet's level, and that they're the sheet's own figures for those
  cells. It's also proved that two figures of one kind do get those words when the gap passes by
  more than rounding.
- In Ranks, it's proved that a chart with two places and a figure has a sentence, which is about
  places in that chart, with the sheet's own figures. It's proved that a place is called the highest
  or the lowest only if it passes against every other place in the chart. That a clear winner does
  get those words, and that the sentence is about the place at the chart's end, are only tested.
- It's proved that a chart's sentence has the caution on signs if it calls a negative change or
  percent change the highest, lowest, higher or lower, and that one with any caution isn't ruled
  solid. Which columns count as changes is only tested.
- It's proved that a range of ranks runs from just after the places that test higher to just before
  those that test lower, going by the sheet's own figures and level.
- It's proved that a sentence's text for copying ends with any cautions that it was given.

Drawn tests check the rest of each sentence.

**Margins are carried through each step.** It's proved that a total of areas or of columns, a share,
a change and a percent change each get the value and the margin of their own formula in
rules/handbook.stet. Drawn tests check the formulas themselves, and that a sum is the same however
its parts are ordered or grouped. These are proved too, up to rounding, for inputs of zero or from
10⁻⁶ to 10¹⁵:

- A total's or a change's margin is no less than any of its parts'.
- A percent change's margin is no less than the later figure's, as a percentage of the earlier
  figure.
- A share's margin isn't zero unless its part's is.

**A margin isn't used in the wrong unit.** It's proved that a margin that's marked as a percentage
or as dollars is used only if its estimate has the same mark, or has no mark and is in a column of
that unit. Refusing to change that column's unit later is only tested, and a margin in the wrong
unit with nothing to mark it can't be seen. It's also proved that each pasted column has a unit,
though that may be a wrong guess, and that an estimate marked as a percentage can't go into a column
of counts or dollars, though you can change the unit afterward.

**No area is counted twice in a combined row.** The page has no map, so this goes by names, and only
part of it is proved.

- A full name says where its area is, as "Tract 7; Lake County; Ohio" does. It's proved that no
  neighborhood, new or saved, holds an area twice or with one that its full name puts it in. Leaving
  such areas out is proved to lose nobody.
- It's proved that a row has no figure if the page reads one of its areas' names as perhaps covering
  another's, if two have the same code, or if a code of eleven digits or more begins with another.
  That such a row is refused in the first place is only tested.
- How names and codes are read, and when you're asked to vouch, are only tested, on a drawn map with
  names that are shortened, respelled and coded. So is that full names are always accepted.
- Two names that the page can't place are added with no question, even if one is a total, as with
  "Metro" and "District 1". It takes your word when you vouch, and doesn't ask again about a
  neighborhood that's already saved.

**No pasted column goes into a sum twice, or with one whose label shows that it includes it.** A
label is the title that a column's table first gave it. It shows this in just two ways: "Male"
includes "Male: Under 5 years", and "Total" includes any other label. So "Total population" isn't
seen to include "Male: Total population".

- It's proved that a sum is added only if that rule holds, through any depth of sums, and that the
  check for overlaps refuses nothing else.
- It's proved that a sum's parts are counts of its period and not changes, and that two have the
  same label only if you've vouched. Renaming a column or correcting a figure is proved to leave its
  label alone.
- Giving a column its label, and keeping a sum's parts from being removed or changed, are only
  tested. Drawn tests make sums of sums, and check that just those that count nobody twice are
  accepted. A saved sum isn't checked for overlaps again as it loads.

**A withheld estimate or a missing margin is never treated as zero.** It's proved that a cell has a
value only if every pasted figure under it has one, through any neighborhood, sums and formulas, and
likewise a margin. It's proved that a cell's text has no digit for a value or a margin that it
lacks. A figure with no margin is proved never to test higher or lower, and so to get the whole
range of ranks.

## Other rules, and their limits

- Pasted margins are taken to be at 90%, as the American Community Survey publishes them, and are
  always shown at 90%. Choosing 95% or 99% changes only the test.
- When nothing is left under the root of the Bureau's formula for a share, its part and its whole
  are treated as independent.
- Every margin goes into a total, even those of several estimates of zero. The Bureau counts only
  the largest of those, so this errs on the wide side.
- A margin of `*****` isn't missing. It marks a count with no sampling error, and is read as zero.
- In the layout of data.census.gov's screen, with the places across the top, a label is under the
  nearest label above it that's indented less, by ordinary or no-break spaces, and so on upward. One
  with no figures counts too. The column gets the title that the Bureau's download gives that line,
  such as "Male: Under 5 years", and all of those labels help to tell its unit. You can shorten a
  title in the preview. The limits:
  - A table that has lost its indents can't show what a label is under, so each stands alone.
  - A column that was saved under a bare label, such as "Under 5 years", isn't matched by its longer
    title. A paste adds a second column, unless you first rename one of them.
- On a data profile's base rows, the Bureau repeats the count under Percent. A Percent cell with no
  % sign, which equals its own Estimate and has the margin `(X)`, is read as `(X)`, and so shows as
  withheld. That goes for the API's codes too, where `-888888888` stands for `(X)`.
- A margin in another unit, such as `15%` beside a count, is left out, and the preview says so. It
  isn't converted, since it may belong to a column of percentages.
- A Bureau code such as B19013_001E doesn't say its unit. If no label or cell tells, the preview
  presumes none, and a ticked column can't be added until you choose, for it alone or for all such
  columns at once. The limits:
  - A "$", a "%" or a fraction in a cell tells. A fraction only shows that it isn't a count, so a
    rate with no sign is taken as "Other median or average".
  - Any other heading is still guessed at, so whole numbers under "Pay" or "mhi" are taken for
    counts. So are those under a code with a word beside it, unless the word tells otherwise.
  - A saved column keeps its unit, so one that was taken for a count has to be changed by Rename.
- Some words may only describe who's counted: "percent" straight after a number, "as a percentage
  of", and, in the Bureau's two layouts, a word for money, as in "For rent". If they're the only
  reason to take a column for percentages or dollars, and its estimates are all whole numbers with
  no % or $, the preview says so and asks, as it does for a code. "%" and "pct" count as "percent".
  The limits:
  - Other headings are still guessed at. One that also says median, mean, average, per capita, rate
    or share isn't asked about, so a median income under "Below 100 percent of the poverty level" is
    taken for a percentage. Nor is one with a Percent of its own, which includes one after a year or
    after punctuation, as in "Poor 2023 percent" and "Under 18 (%)".
  - Under your own headings, a word for money in a title of one or two words means dollars, so
    that's what "For rent" is taken for. In any layout, a longer title with no other sign is taken
    for a count, even "Aggregate household income".
  - A saved column keeps its unit, so a count that was taken for a percentage or for dollars has to
    be changed by Rename.
- Margins go to the column with the same heading, or else to the one before them. They're left
  unused if their heading is more like another column's, or the table puts its margins first.
- A paste never loses a row without saying so. Between tabs, a quoted cell that holds a tab is
  refused, with the line where it opens. Any other quoted cell that runs over several lines may be
  meant, so the preview only names those lines, unless it's just a wrapped heading. The preview also
  counts the rows that it leaves out as exact repeats. Two different rows for one place are refused.
- The places' names are in the column headed "Name", or else the first, or the second after a code.
- Where they'd be in the second column, and the first holds words or is headed by a kind of area,
  such as County, Tract or ZIP, the preview asks which of the two names the places, even if the
  second is headed "Name". It shows a name from each, and the table can't be added until you choose.
  Only the chosen column's repeats or blanks can refuse it. Your answer stands until either heading
  changes. A code such as "0500000US39085" isn't a word, and two columns that name a place together,
  as below, aren't asked about.
- If the names' column is headed Block group, Tract, Place, City, County or State, and the table has
  several of those, they name the place together, in that order: "Lake County; Ohio". A bare number
  gets its heading, as in "Tract 101", and a blank is skipped, so a row with no county is its
  state's. A first column that you chose is joined only by wider ones. The limits:
  - Only those six headings count. A table of State, County and "Census tract" or "Neighborhood" is
    named by its counties, so head the smallest area's column "Name". A table that starts "GEOID,
    State, County" is named by its codes, and a lone Tract column gives "101".
  - Words are used as they're written, so "Washington" under County shows as "Washington", and
    nothing says that it's a county. A tract that's listed under two cities is taken for two areas.
  - A saved sheet keeps its names, so one that was named by its states has to be pasted again.
- When you paste the page's own download, as a file or as a spreadsheet's cells, its neighborhoods
  are left out, and the preview names them all, so that you can combine them again. Its areas come
  back under their full names, with no question about which column names them. The limits:
  - A download brings back formulas and sums only as plain figures. So a change isn't known as one,
    and gets none of a change's cautions. To paste a download into a sheet that still has those
    columns, untick them.
  - Its headings are read like any others. So units are guessed again, and a title with a colon
    loses it and makes a second column. Any gap but "withheld" comes back as "unreadable".
  - It's known by its first three headings, so leave those columns in. A name that a spreadsheet
    changes in both Place and Made of, as by dropping a leading apostrophe, comes back changed.
- A row's name leaves off the county and the state, unless another row would then have it too. Other
  words after a comma stay, as in "Cleveland, OH Metro Area". A paste can't add an area with a
  neighborhood's name.
- A total for a whole table is matched by its own name, as any place is, so "Total", "Citywide" and
  "Statewide" are three rows. Such totals are ranked apart from the areas, and can't be added to any
  other row. A passing sentence on two of them is stamped "check first".
- A saved sheet opens with its names, figures and neighborhoods as they were. So a table has to be
  pasted again if an earlier version of the page put one total's figures in another's row, named it
  by the wrong column, or took a download's neighborhoods for areas.
- A name whose first word is All, Entire or Whole, or that's just "Sum", is treated as "Eastside
  total" is, whatever its capitals. It's ranked apart from the areas, and added to any row, even
  another total, only if you vouch. A passing sentence on it and another total is stamped "check
  first". Names that can only mean the whole table, such as "All wards", are refused. The limits:
  - A place called "All Saints" is taken for a total.
  - A total by another name, such as "Metro" or "Sum of districts", may not be seen.
- An area that's named in full as inside another is left out of their neighborhood. If the names
  only suggest it, as "Tract 1; Lake County; Ohio" and "Lake County" do, the neighborhood is
  refused, and one that was saved earlier shows "may overlap". That errs toward refusing, so "New
  York, NY" has to be "New York city, NY" to join "Yonkers, NY".
- You have to vouch for areas unless their names are written the same way, or one says which area
  of the other's kind it's in. So you're asked about a city and a county, a bare "Tract 1" and a
  county, "Eastside total" and "Ash", and also "Downtown/Midtown" and "Midtown".
- A name is a code if it's all digits, or is like "0500000US39085", whose code is the digits after
  "US". You have to vouch for codes of different lengths. A neighborhood is refused, or shows "may
  overlap" if it was saved earlier, when it has one code twice, or when a code of eleven digits or
  more begins with another. The limits:
  - Different codes of one length are added with no question, though one may be a county's and the
    other a ZIP code in it. So are a code and a name that shows no kind, such as "Downtown".
  - A state's code and its county's are only asked about, and so are a county's and its tract's if a
    spreadsheet has dropped their leading zero. A number with a word, as in "Tract 101", isn't a
    code.
  - A county and a ZIP code that happen to have the same digits are refused.
- Only counts are added, so a neighborhood has no median.
- A sum needs a name and two or more counts, which may be other sums but not changes. They all have
  one period, which the sum takes, or all have none. Its margin is the root of the sum of their
  squared margins, and it's dimmed by that alone. If a part has no estimate, the sum shows that
  part's reason, and if a part only lacks its margin, so does the sum.
- A column's label is the title that its table first gave it. Shortening it, renaming it or pasting
  into it again doesn't change that. A column that was saved before there were labels takes the
  title that it has when the sheet opens. Under your own headings, "Male: Under 5 years" loses its
  colon in the title, but keeps it in the label. One that was saved earlier has lost it in both.
- Looking through any sums to the pasted columns, a sum is refused if one is reached twice, if one's
  label begins with another's and then a colon, or if one's label is "Total" and another's isn't.
  Capitals don't matter. You have to vouch for columns with the same label, and again whenever their
  sum goes into another. The limits:
  - Labels can't show every overlap. "Under 5 years" and "Under 18 years" are added with no
    question. So are columns that are headed by the Bureau's codes, and a subtotal and its parts
    from a table that has lost its indents.
  - The check errs toward refusing. One table's "Total" can't be added to a line of another table,
    even if they count different people, and vouching doesn't change that.
  - The limits on guessing units stand, so a median that was taken for a count can be added.
- Two sums are different measures if their pasted columns don't have the same titles, even if the
  sums have one name. So are two shares with such sums as their parts or as their wholes, and the
  ends of a change between such sums or shares. Two changes are checked end against end. This goes
  by the present titles and not the labels, so renaming a part can settle it. A sum and a pasted
  column are compared by their own titles alone.
- A margin gets the decimals that it needs not to read as zero, up to six, and its value gets at
  least as many: 0.485 ±0.001. Only in the download and in a card's arithmetic is a number that's
  exactly whole written with none.
- A figure is rough when its standard error is over 15% of it, and shaky, and so dimmed, over 30%.
  A change is dimmed too if its two ends don't pass the test.
- A comparison that passes is stamped "check first" if a figure is shaky or exact, the places or the
  periods may overlap, the measures differ, a change is negative, the dollars are of different
  years, or it wouldn't pass with a share's part and whole treated as independent. Those cautions
  are copied with the sentence.
- A year is bare if its period gives no range and no length, as in "ACS 2023". A heading that ends
  like "2023 1-year" or "2023 ACS 5-year" gives those words as its period. A formula fixes its
  columns' periods, so write "1-year" before adding one, or remove it first. Two changes are checked
  end against end.
- In a period, a survey's length is printed with a hyphen and a range of years with an en dash,
  whichever was pasted or typed. A period that was saved as "1–year" opens as "1-year".
- Neighborhoods, areas and totals are ranked apart, and so are states, counties, tracts and block
  groups. Other kinds of area, such as cities, are ranked with the smallest. A place with no figure
  widens everyone's range, since to leave it out would rank it last. There's no correction for
  making many comparisons.
- A chart's sentence is about its first place, or with Lowest its last place that has a figure.
  Changes go by their signs. A chart of one place has no sentence, and nor has one with no figures.
  The switch isn't saved, and these sentences aren't in the notebook or the download.
- That place is "the highest" or "the lowest", or of two "the higher" or "the lower", only if it
  passes the chosen test against every other place in its chart, so that its range is a single rank.
  Otherwise you get Compare's sentence about it and the nearest place that it doesn't pass against,
  ending "so it’s unclear which of the 4 areas ranks first", or "last". There may be more such
  places, which the bars show. One place with no figure or no margin is enough, since it could be
  anywhere.
- A chart's sentence is stamped as in Compare, and its cautions are copied with it. They cover a
  shaky or exact figure that it gives, and a change whose ends may not be comparable. "Highest" and
  "lowest" are also stamped "check first" if the place may overlap any other in the chart, or
  wouldn't pass against one with a share's part and whole treated as independent. If the figure is a
  negative change or percent change, they get Compare's caution on signs, as do "higher" and
  "lower". There's no caution for a figure that the sentence doesn't give.
- A row or a column can't be removed while a neighborhood, a formula, a sum or a kept sentence uses
  it. A sum fixes its parts' periods and units, as a formula does.
- A form won't save if another tab has changed the column or the neighborhood that it's about.
- The first paste replaces the sample, so that real and made-up figures never mix.

## The code

In site/src, rules/ has the arithmetic, the test, the sheet and the claims, and paste/ reads tables.
Neither has any state. The files at the top hold the state, and views/ draws it.

The grid is extra/data_table, and the page uses Stet's look, undo, uploads, icons, dialogs, menus,
tabs, toasts, tooltips, shortcuts and MultiSelect. It leaves these:

- data_table's `grid` and its sorting, since `grid` has no slot for a heading's menu, and columns
  that are made as the page runs have no field to edit or sort by. The arrow keys use its `cells`.
- data_table's search, which unticks the rows that it hides.
- data_table for the rank chart and the paste preview, which are a chart and a form.
- The combobox and MultiSelect for a sum's parts. Both keep the focus in their field, so a phone's
  keyboard would cover the list, and 46 chips would bury the form. It has plain checkboxes.
- extra/panes, since the story is a column of fixed width that goes under the sheet on a phone.
