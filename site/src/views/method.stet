// The page's method, for a reporter or her editor.
import widgets/dialog
import ../dialogs
import ../rules/cell { rough_above, shaky_above }

pub view MethodDialog() {
  <dialog.Dialog aria-label="How it’s worked out" class="method" on.close={dialogs.close()}>
    <header class="row">
      <h2>"How it’s worked out"</h2>
      <button class="end" on.click={dialogs.close()}>"Close"</button>
    </header>
    <dl>
      <dt>"Margins"</dt>
      <dd>
        "These follow the approximations in the Census Bureau’s handbook for the American Community Survey, which treat estimates as independent. They get rougher as more areas are combined, and cover only sampling error."
      </dd>
      <dt>"Neighborhoods and changes"</dt>
      <dd>
        "Counts are added or subtracted, and the margin is the square root of the sum of the squared margins. Medians and percentages are never added. Check that an area’s boundaries didn’t change between periods."
      </dd>
      <dt>"Sums"</dt>
      <dd>
        "Columns of counts are added in the same way, with every margin, even those of estimates of zero. A sum is refused if the labels that its tables gave its parts show that one includes another. Labels can’t show every overlap."
      </dd>
      <dt>"Shares"</dt>
      <dd>
        "The margin is √(part’s margin² − (share × whole’s margin)²) ÷ whole. If that leaves nothing under the root, and for a percent change, the minus becomes a plus. A difference that would fail with a plus in every share is stamped “check first”."
      </dd>
      <dt>"The test"</dt>
      <dd>
        "Two figures differ if their gap is more than 1.645, 1.960 or 2.576 standard errors, for 90%, 95% or 99% confidence. Failing doesn’t show that they’re the same. At 90%, about one in ten pairs that really are the same will pass, so choose a stricter level if you’re trying many."
      </dd>
      <dt>"Rough and shaky"</dt>
      <dd>
        "A figure is rough if its standard error is over {rough_above}% of it, and shaky over {shaky_above}%. Those limits are a rule of thumb."
      </dd>
      <dt>"Ranks"</dt>
      <dd>
        "At best, a place comes just after those that test above it, and at worst, just before those that test below. Each pair is tested alone, so the range is a guide and not a formal confidence interval. A place is called the highest or the lowest only if it passes against every other in its chart."
      </dd>
      <dt>"Gaps"</dt>
      <dd>
        "Whatever rests on a withheld estimate is withheld, and whatever rests on a missing margin has none. A margin of ***** is different: it’s the Bureau’s mark for a count with no sampling error."
      </dd>
    </dl>
  </dialog.Dialog>
}
