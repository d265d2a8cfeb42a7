# Survey Margin Story Sheet

A reporter's grid that carries census margins of error through combined neighborhoods, shares and
changes, and says which comparisons are solid enough to print. It runs in the browser, saves there,
and sends nothing anywhere. It's written in Stet, whose pages are experimental, and it has been
tried only in Chromium.

    stet run --watch    # serves it at http://127.0.0.1:8080
    stet prove          # proves the claims
    stet test           # runs the tests, which need Chromium
    stet release        # writes the site to site/dist

## Using it

The page opens on a made-up town, with two figures already picked.

1. **Paste** a table anywhere on the page, or open a CSV file. It needs headings, and a name for
   each place. Margins go in columns of their own, or in the cell, as in `1,204 ±87`. The layouts
   that data.census.gov gives are read too. A second paste is matched to the first by name.
2. **Tick rows and combine them** into a neighborhood.
3. **Add a column** for a share, a change or a percent change.
4. **Click two figures** for a sentence, with the test drawn under it and the arithmetic behind each
   figure. One pick marks the rest of its column ▲, ▼ or ≈. A change picked alone compares its ends.
5. **Ranks** has each place's range of plausible ranks. The **Notebook** keeps sentences, and tests
   them again whenever the sheet or the level changes.

A column's heading opens its menu, and ⋯ downloads the sheet. The arrow keys move among the figures,
Enter picks one, Escape clears the picks, and Ctrl+Z undoes a change.

## The rules, and what's proved

**A sentence says higher or lower only when the difference passes the chosen test.** It's proved that
the words joining the two figures include "higher" or "lower" only if the gap, in that direction, is
more than the test needs at the sheet's level, as computed in floating point. It's only tested that
a gap which passes does get those words, and that the rest of the sentence names the right places
and numbers.

**No area is counted twice in a combined row.** It's proved that no neighborhood can hold an area
twice, or both an area and one inside it, and that the areas kept cover all those picked and come
from among them. A saved sheet is checked for repeats as it loads. Telling from the names which
areas are the same, or inside each other, is only tested, and the page has no map. So it sees that
"Tract 7; Lake County; Ohio" is in "Lake County, Ohio" and in "Total". It makes you vouch for a mix
of kinds that can cross, such as a city and a county. It can't see that "Downtown" overlaps "Ward 3".

**A withheld estimate or a missing margin is never treated as zero.** It's proved that a cell has a
value only if every pasted figure under it has one, through any neighborhood and any formulas, and
likewise a margin. It's proved that a figure with no margin is never judged higher or lower. Reading
the pasted marks, such as `N`, `(X)`, `-666666666` and a blank, is only tested.

It's also proved that a range of ranks runs from just after the figures that test higher to just
before those that test lower, so that a figure with no margin gets the whole range. Choosing which
places are ranked together is only tested.

Everything else is only tested: the sums and margins themselves, against answers worked by hand;
the reading of tables; the cautions; and all that the page draws. The census layouts in the tests
were written by hand, since no real download was available.

## Decisions where the brief was silent

- Pasted margins are taken to be at 90%, as the American Community Survey publishes them, and are
  always shown at 90%. Choosing 95% or 99% changes only the test.
- A share uses the Census Bureau's formula for a part inside its whole. That's narrower than treating
  the two as strictly independent, which is the fallback when nothing is left under its root.
- Every margin goes into a total, even those of several estimates of zero. The Bureau counts only the
  largest of those, so this errs on the wide side.
- A margin of `*****` isn't missing. It marks a count with no sampling error, and is read as zero.
- Only counts are added, so a neighborhood has no median.
- A figure is rough when its standard error is over 15% of it, and shaky, and so dimmed, over 30%.
  A change is dimmed too if its two ends don't pass the test.
- A comparison that passes is stamped "check first" if a figure is shaky or exact, the places or the
  periods overlap, the measures differ, a change is negative, or the dollars are of different years.
  Those cautions are copied with the sentence.
- Neighborhoods, areas and totals are ranked apart. A place with no figure widens everyone's range,
  since to leave it out would rank it last. There's no correction for making many comparisons.
- The first paste replaces the sample, so that real and made-up figures never mix.

## The code

In site/src, rules/ has the arithmetic, the test, the sheet and the claims, and paste/ reads tables.
Neither has any state. The files at the top hold the state, and views/ draws it.

The grid is extra/data_table, and the page uses Stet's look, undo, uploads, icons, dialogs, menus,
tabs, toasts, tooltips, shortcuts and MultiSelect. It leaves these:

- data_table's `grid` and its sorting, since `grid` has no slot for a heading's menu, and columns
  that are made as the page runs have no field to edit or sort by. The arrow keys use its `cells`.
- data_table's search, which unticks the rows that it hides.
- data_table for the rank chart and the paste preview, which are a chart and a form.
- extra/panes, since the story is a column of fixed width that goes under the sheet on a phone.
