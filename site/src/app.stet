import extra/data_table
import widgets/toasts
import ./desk
import ./grid_state
import ./rules/significance { Level }
import ./views/compare { ComparePanel }
import ./views/sheet_grid { SheetGrid }

view Page() {
  <div class="desk">
    <header class="masthead">
      <hgroup>
        <h1>"Survey Margin Story Sheet"</h1>
        <p>"Which census comparisons are solid enough to print?"</p>
      </hgroup>
      <LevelChooser/>
    </header>
    <main>
      <section class="worksheet" aria-label="Sheet">
        <div class="row tools">
          <data_table.Search table={grid_state.table} label="Find a place"/>
        </div>
        if desk.sheet.is_sample {
          <p class="sample-note"><b>"Sample."</b> " This town and its figures are made up."</p>
        }
        <SheetGrid/>
        <Legend/>
      </section>
      <aside class="story" aria-label="Story"><div class="story-panel"><ComparePanel/></div></aside>
    </main>
    <toasts.ToastList/>
  </div>
}

view LevelChooser() {
  <div class="row">
    <span id="level-label" class="muted">"Test differences at"</span>
    <div class="segmented" role="group" aria-labelledby="level-label">
      for level in Level.all {
        <button aria-pressed={desk.sheet.level == level} on.click={desk.set_level(level)}>
          "{level.percent}%"
        </button>
      }
    </div>
  </div>
}

view Legend() {
  <ul class="legend" aria-label="Key">
    <li>"± is the 90% margin"</li>
    <li class="rough"><span class="value">"Rough"</span></li>
    <li class="dimmed"><span class="value">"Shaky, no margin or no clear change"</span></li>
    <li class="absent">"No figure"</li>
  </ul>
}
