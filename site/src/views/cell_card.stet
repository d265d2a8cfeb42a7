// All that's known about one picked cell.
import ../desk
import ../dialogs
import ../rules/amounts
import ../rules/cell { Cell }
import ../rules/league { range_of }
import ../rules/significance { published_z }
import ../rules/working { working_for }
import ../story

pub view CellCard(cell: Cell, is_first: Bool) {
  reading = cell.reading
  lacking = cell.areas_lacking(desk.sheet)
  parts = cell.parts(desk.sheet)
  lacking_parts = parts.filter(it => not it.reading.figure.has_margin()).map(it => it.column.title)

  <article class="cell-card" class.first={is_first} class.second={not is_first}>
    <header>
      <h3>{cell.place.name} " " <small>{cell.column.heading()}</small></h3>
      <p class="amount">{reading.value_text()} " " <small>{reading.margin_text()}</small></p>
    </header>
    <p class="trust">
      {trust_note(cell)}
      if not lacking.is_empty() { " Look at {amounts.listed(lacking)}." }
      if not lacking_parts.is_empty() { " Of its parts, look at {amounts.listed(lacking_parts)}." }
    </p>
    if range_of(cell, desk.sheet, desk.places) is some(range) and range.out_of > 1 {
      <p>
        <button class="link" on.click={story.show_ranks(cell.column.id)}>
          "Ranks {range.text()} of {range.out_of.with_noun(cell.place.tier.noun())}"
        </button>
      </p>
    }
    if cell.column.is_pasted() and cell.place.members.areas is [area] {
      <p>
        <button class="link" on.click={dialogs.open(:correct(area, cell.column, reading.figure))}>
          "Correct this figure"
        </button>
      </p>
    }
    if not parts.is_empty() {
      <ul class="parts" aria-label="Parts of the sum">
        for at, part in parts key at {
          <li class.lacking={not part.reading.figure.has_margin()}>
            <span>{part.column.title}</span>
            " "
            <span class="number">"{part.reading.value_text()} {part.reading.margin_text()}"</span>
          </li>
        }
      </ul>
    }
    if working_for(desk.sheet, cell) is some(working) {
      <details>
        <summary>"Show the arithmetic"</summary>
        <dl>
          <dt>"Estimate"</dt>
          <dd>{working.estimate}</dd>
          <dt>"Margin"</dt>
          <dd>{working.margin}</dd>
        </dl>
      </details>
    }
  </article>
}

fn trust_note(cell: Cell) -> Text {
  label = cell.reading.trust.label
  match cell.reading.figure {
    :missing(gap) => amounts.gap_reason(gap)
    :no_margin(_) => "With no margin of error, this can’t be tested."
    :known(_) if cell.reading.trend == :too_close => "The test can’t tell this from no change."
    :known(_) if cell.column.is_change() => "{label}, going by the weaker of its two ends."
    :known(estimate) if estimate.margin == 0.0 => "Its margin is zero, so it’s tested as exact."
    :known(estimate) if estimate.value == 0.0 =>
      "{label}: the sample found none, but there may be some."
    :known(estimate) => {
      percent = 100.0 * estimate.margin / published_z / estimate.value.abs()
      "{label}: its standard error is {percent.to_fixed(1)}% of the estimate."
    }
  }
}
