// The list in which a sum's parts are ticked.
import text_search
import ../desk
import ../rules/amounts
import ../rules/column { Column }
import ../rules/sums

// The columns are kept as they were when ticked, so that a change in another tab can be seen.
pub view PartChooser(ticked: List<Column>, on.change: List<Column>) {
  var search = ""

  live found = desk.sheet.columns.filter(
    it => sums.can_be_a_part(it) and text_search.contains(it.heading(), @search.trim())
  )

  fn set_ticks(columns: [Column], is_ticked: Bool) {
    others = ticked.filter(it => not columns.any(column => column.id == it.id))
    on.change(if is_ticked { (others + columns).sorted_by(it => it.id) } else { others })
  }

  <div class="stack part-chooser">
    <div class="row tools">
      // Enter would otherwise add the sum before all of its parts were found.
      <input
        type="search"
        aria-label="Find a column"
        placeholder="Find"
        value={edit @search}
        on.keydown.enter={event.prevent_default()}
      />
      <button type="button" class="small" on.click={set_ticks(@found, true)}>
        if @search.is_blank() { "Tick all" } else { "Tick these" }
      </button>
      <button type="button" class="small" on.click={on.change([])}>"Tick none"</button>
    </div>
    <div class="choices" role="group" aria-label="Columns to add">
      for column in @found {
        <label>
          <input
            type="checkbox"
            checked={ticked.any(it => it.id == column.id)}
            on.change={set_ticks([column], checked)}
          />
          {column.heading()}
        </label>
      }
      if @found.is_empty() { <p class="muted">"There’s no such column of counts."</p> }
    </div>
    // A search hides ticked columns too, so they're named here.
    if not ticked.is_empty() {
      <small class="ticked muted">
        <b>"{ticked.size} ticked: "</b>
        {amounts.listed(ticked.map(it => it.title))}
      </small>
    }
  </div>
}
