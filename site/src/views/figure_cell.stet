// One figure in the grid, which is a button that picks it.
import ../desk
import ../picks
import ../rules/cell { CellId, Reading }
import ../rules/column { Column }
import ../rules/place { Place }
import ../rules/significance { Verdict, judge }
import ../story

pub view FigureCell(place: Place, column: Column, ...button) {
  live id = CellId { place: place.id, column: column.id }
  live reading = Reading(desk.sheet, place, column)
  live pick = picks.cells.find_where(it => it.id() == @id)

  <button
    class="plain figure"
    class.dimmed={@reading.is_dimmed()}
    class.rough={@reading.trust == :rough and not @reading.is_dimmed()}
    class.absent={not @reading.figure.has_value()}
    class.first={@pick == 0}
    class.second={@pick == 1}
    aria-pressed={@pick is not none}
    on.click={
      picks.toggle(@id)
      story.show_picks()
    }
    ...
  >
    if picks.cells is [only] and only.column.id == column.id and @pick is none {
      <Standing verdict={judge(@reading.figure, only.reading.figure, desk.sheet.level)}/>
    }
    <span class="value">{@reading.value_text()}</span>
    " "
    <small>{@reading.margin_text()}</small>
  </button>
}

view Standing(verdict: Verdict) {
  match verdict {
    :higher => <span class="standing" role="img" aria-label="Above your pick">"▲"</span>
    :lower => <span class="standing" role="img" aria-label="Below your pick">"▼"</span>
    :too_close => <span class="standing" role="img" aria-label="Too close to call">"≈"</span>
    :untestable => {}
  }
}
