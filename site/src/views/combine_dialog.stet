// Makes a neighborhood, or changes one.
import text_search
import widgets/combobox
import ../desk
import ../dialogs
import ../grid_state
import ../rules/amounts
import ../rules/area { Area, Members, doubtful_pair }
import ./form_dialog { FormDialog }

const most_suggestions = 50

// `picked` may have an area several times, as when a neighborhood and one of its areas are ticked.
pub view CombineDialog(picked: List<Area>, replacing: Size? = none, old_name: Str = "") {
  var name: Text = old_name
  var keys = Set.of(picked.map(area => area.key))
  var search = ""
  var is_vouched_for = false
  var problem = ""

  live areas = desk.sheet.areas.filter(area => @keys.has(area.key))
  live members = Members.covering(@areas)
  live repeated = @areas.filter(area => picked.count(other => other.key == area.key) > 1)

  // Of two totals, there's no telling which is inside the other.
  live nested = @areas.filter(area => not @members.areas.has(area) and not area.is_a_plain_total())
  live doubt = doubtful_pair(@members.areas)
  live found = desk.sheet.areas.filter(
    area => not @keys.has(area.key) and text_search.contains(area.name, @search)
  )

  fn choose(options: [combobox.Option]) {
    @keys = Set.of(options.map(option => option.value))
    @is_vouched_for = false
  }

  fn save() {
    var changed = copy desk.sheet
    changed.combine(@name, @areas, replacing, is_vouched_for: @is_vouched_for) catch e {
      @problem = e.reason
      return
    }

    desk.keep(changed)
    grid_state.show_all()
    dialogs.close()
  }

  <FormDialog
    title={if replacing is none { "Combine into a neighborhood" } else { "Change a neighborhood" }}
    accept="Save neighborhood"
    problem={edit @problem}
    on.submit={save()}
  >
    <label>"Name" <input autofocus autocomplete="off" value={edit @name}/></label>
    <div>
      <label for="members">"Areas in it"</label>
      <combobox.MultiSelect
        id="members"
        chosen={@areas.map(option_for)}
        options={@found[..min(@found.size, most_suggestions)].map(option_for)}
        no_options="No other area has that name."
        on.search={@search = value}
        on.change={choose(value)}
      />
    </div>
    if not @repeated.is_empty() {
      <p class="alert">"In more than one ticked row, and counted once: {names(@repeated)}."</p>
    }
    if not @nested.is_empty() {
      <p class="alert">"Inside another of these areas, and so left out: {names(@nested)}."</p>
    }
    if @doubt is some((one, other)) {
      <p class="alert warning">
        "{one.short_name()} and {other.short_name()} may overlap, and their names don’t say."
      </p>
      <label>
        <input type="checkbox" checked={edit @is_vouched_for}/>
        "I’ve checked that none of these overlap"
      </label>
    } else {
      <small class="muted">
        "The page has no map, so it sees an overlap only where the names show one, as in “Tract 7; Lake County” and “Lake County”."
      </small>
    }
  </FormDialog>
}

fn option_for(area: Area) -> combobox.Option {
  combobox.Option { value: area.key, label: area.name }
}

fn names(areas: [Area]) -> Text { amounts.listed(areas.map(area => Text(area.short_name()))) }
