// A pasted table, with each column of estimates matched to its margins, and how it joins a sheet.
import ../rules/area { Area }
import ../rules/column { Column, Unit, heading_of }
import ../rules/figure { Figure }
import ../rules/period { may_spell_out, tidy }
import ../rules/refusal { Refusal }
import ../rules/sheet { Sheet, is_same_name }
import ../rules/written { Mark, Written }
import ./entry
import ./heading/areas { rules_out_figures }
import ./heading/labels { label_of }
import ./heading/margins { is_for_margins, mark_for_margins, stem_of_its_estimate, subject }
import ./heading/titles { title_and_period }
import ./heading/units { Doubt, doubt_about, guess_unit }
import ./heading/variables { variable_for }
import ./heading/words { stem }
import ./layout { Layout, read_layout }
import ./naming { Naming, find_naming, unanswered }

// One column of estimates. It has an entry for each of the table's areas, in order. It has no unit
// if the table leaves a `doubt`, and can't join a sheet until the reporter has chosen one. She can
// change its title, but not its `label`.
pub data Measure {
  title: Text,
  label: Text,
  period: Text,
  unit: Unit?,
  doubt: Doubt? = none,
  margins_from: Text?,
  entries: List<Written>,
}

// The reporter can change the unit, and with it which margins are used.
pub fn Measure.figures(self) -> List<Figure> {
  unit = @unit else return []
  @entries.map(it => it.in_unit(unit))
}

// `unused` has the headings of the columns that were neither estimates nor their margins.
// `warnings` tell of lines that didn't become rows of their own.
pub data Pasted {
  areas: List<Area>,
  measures: List<Measure>,
  unused: List<Text>,
  warnings: List<Text>,
}

// For a table that needs no question. The form reads its text as a Draft, which can ask one.
pub fn Pasted.read(text: Str) -> Pasted {
  table = read_layout(text)
  (_, naming) = find_naming(table)
  Pasted(table, naming else fail Refusal(unanswered))
}

pub fn Pasted.new(take table: Layout, naming: Naming) -> Pasted {
  rows = one_row_each(table, naming)
  warnings = table.warnings + [about_repeats(table.rows.size - rows.size)].filter_map(it => it)
  table.rows = rows
  roles = List.filled_by(table.headings.size, at => if naming.reads(at) {
    Role.names
  } else {
    role_of(table, at)
  })

  stems = table.headings.map(it => stem(it))
  margins = match_margins(table.headings, roles, stems)

  var measures = List<Measure>(), unused = List<Text>()
  for at, role in roles {
    if role == :estimates {
      measures.push(
        read_measure(table, at, margins.get(at), own_estimates(table, roles, stems, at))
      )
    } else if role != :names
        and not margins.any((_, used) => used == at)
        and table.headings[at] != "" {
      unused.push(table.headings[at])
    }
  }

  if measures.is_empty() { fail Refusal("None of those columns has estimates in it.") }
  Pasted { areas: table.rows.map(row => Area(naming.name_in(row))), measures, unused, warnings }
}

type Role = names | estimates | margins | other

fn role_of(table: Layout, at: Size) -> Role {
  (title, cells) = (table.headings[at], table.cells(at))
  if rules_out_figures(title) { return :other }
  if cells.any(cell => entry.has_its_margin(cell)) { return :estimates }
  if is_for_margins(title, table.headings) { return :margins }
  if cells.any(cell => cell.starts_with("±") or cell.starts_with("+/-")) { return :margins }
  if entry.are_words(cells) or cells.all(cell => cell.is_empty()) { :other } else { :estimates }
}

// A row that was pasted twice is read once. Two different rows can't be the same area.
fn one_row_each(table: Layout, naming: Naming) -> List<List<Text>> {
  var rows = Map<Text, List<Text>>()
  for row in table.rows {
    name = naming.name_in(row)
    if name.is_empty() { fail Refusal("One row has figures but no name.") }
    if rows.get_or_insert(Area(name).key, row) != row {
      fail Refusal(
        "There are two different rows for {name}. Give each place one row, with a name of its own."
      )
    }
  }

  rows.values()
}

fn about_repeats(count: Int) -> Text? {
  if count == 0 {
    none
  } else {
    "Leaves out {count.with_noun("exact repeat")} of an earlier row."
  }
}

// Gives the position of the margins for each column of estimates that has some. A match by heading
// comes before one by position.
fn match_margins(headings: [Text], roles: [Role], stems: [Text]) -> Map<Size, Size> {
  positions = List.filled_by(roles.size, at => Size(at))
  subjects = headings.map(it => subject(it))
  are_margins_first = roles.filter(it => it is :estimates | :margins) is [:margins, .., :estimates]
  var margins = Map<Size, Size>()
  for at in positions.filter(it => roles[it] == :margins) {
    variable = variable_for(headings[at])

    // A bare "MOE", or a heading that other margins have too, doesn't say whose it is.
    is_telling = stems[at] != ""
      and positions.count(it => roles[it] == :margins and stems[it] == stems[at]) == 1
    namesakes = positions.filter(
      it => roles[it] == :estimates
        and ((is_telling and stems[it] == stems[at]) or headings[it] == variable)
    )
    if namesakes is [only] {
      margins[only] = at
    } else if not are_margins_first
        and follows_its_estimates(headings, roles, at)
        and not names_another(subjects, roles, at)
        and not margins.has(at - 1) {
      margins[at - 1] = at
    }
  }

  margins
}

fn follows_its_estimates(headings: [Text], roles: [Role], at: Size) -> Bool {
  if at == 0 or roles[at - 1] != :estimates or roles.get(at + 1) == :margins { return false }

  (_, period) = title_and_period(headings[at])
  (_, before) = title_and_period(headings[at - 1])
  period.is_empty() or period == before or may_spell_out(period, before)
}

// "Poor MOE" isn't the margin of the "Renters" before it, if there's a column for the poor.
fn names_another(subjects: [List<Text>], roles: [Role], at: Size) -> Bool {
  shared = subjects.map(other => subjects[at].count(word => other.has(word)))
  for other, role in roles {
    if role == :estimates and shared[other] > shared[at - 1] { return true }
  }

  false
}

// Where a Percent column's own Estimate is. A profile can have a label twice, so it's the nearest
// before it if there is one. A heading that's only "Percent" goes with any.
fn own_estimates(table: Layout, roles: [Role], stems: [Text], at: Size) -> Size? {
  wanted = try stem_of_its_estimate(table.headings[at])
  is_unnamed = subject(wanted).is_empty()
  List
    .filled_by(roles.size, it => Size(it))
    .filter(it => it != at and roles[it] == :estimates and (is_unnamed or stems[it] == wanted))
    .min_by(it => (it > at, (Int(at) - it).abs()))
}

fn read_measure(table: Layout, at: Size, margins_at: Size?, counts_at: Size?) -> Measure {
  var estimates = table.cells(at)
  margins = margins_at.map(it => table.cells(it)) else []
  for row, count in counts_at.map(it => table.cells(it)) else [] {
    if margins.get(row) is some(margin) and entry.repeats_count(estimates[row], margin, count) {
      estimates[row] = entry.not_applicable_mark
    }
  }

  (title, period) = title_and_period(table.headings[at])
  mark: Mark = match margins_at {
    some(other) => mark_for_margins(table.headings[other], table.headings[at])
    none if is_for_margins(table.headings[at], []) => mark_for_margins(table.headings[at], "")
    none => :bare
  }

  guess = guess_unit(table.headings[at], estimates)
  doubt = doubt_about(guess, table.headings[at], estimates)
  Measure {
    title,
    label: label_of(table.headings[at]),
    period,
    unit: if doubt is none { guess } else { none },
    doubt,
    margins_from: margins_at.map(it => table.headings[it]),
    entries: List.filled_by(
      estimates.size,
      row => entry.read_written(estimates[row], margins.get(row) else "", mark),
    ),
  }
}

fn Measure.empty_column(self, id: Size, unit: Unit) -> Column {
  title = @title.trim()
  label = if @label.is_blank() { title } else { @label }
  Column { id, title, label, period: tidy(@period), unit, source: :pasted(Map()) }
}

fn Measure.heading(self) -> Text { heading_of(@title.trim(), tidy(@period)) }

// An area or a column that the sheet has already is filled in, and isn't added a second time.
pub fn Pasted.added_to(self, take sheet: Sheet) -> Sheet {
  claim if succeeds { @measures.all(it => it.unit is not none) }

  if @measures.is_empty() { fail Refusal("Tick at least one column.") }

  known = Set.of(sheet.areas.map(area => area.key))
  added = @areas.filter(area => not known.has(area.key))
  for neighborhood in sheet.neighborhoods {
    if added.any(area => is_same_name(area.name, neighborhood.name)) {
      fail Refusal(
        "A neighborhood is already called “{neighborhood.name}”. Rename it, or take that row out of the table."
      )
    }
  }

  sheet.areas.append(added)
  headings = @measures.map(it => it.heading())
  for at, measure in @measures {
    if measure.title.is_blank() { fail Refusal("Give each column a name.") }
    if headings.count(other => is_same_name(other, headings[at])) > 1 {
      fail Refusal("Two columns are called “{headings[at]}”. Change the name or the period of one.")
    }

    @fill(edit sheet, measure)
  }

  sheet
}

fn Pasted.fill(self, edit sheet: Sheet, measure: Measure) {
  claim if succeeds { measure.unit is not none }

  unit = measure.unit else fail Refusal("Choose a unit for “{measure.heading()}”.")
  at = sheet.find_heading(measure.heading()) else sheet.columns.size
  if at == sheet.columns.size {
    id = sheet.new_id()
    sheet.columns.push(measure.empty_column(id, unit))
  }

  edit target = sheet.columns[at]
  if target.unit != unit or not target.is_pasted() {
    fail Refusal("The sheet has a different kind of column called “{measure.heading()}”.")
  }

  for row, area in @areas { target.write(area.key, measure.entries[row]) }
}

// How many of the sheet's figures a measure would change.
pub fn Pasted.count_replaced(self, measure: Measure, sheet: Sheet) -> Int {
  at = sheet.find_heading(measure.heading()) else return 0
  :pasted(figures) = sheet.columns[at].source else return 0
  var count = 0
  for row, fresh in measure.figures() {
    if figures.get(@areas[row].key) is some(held) and held != fresh { count += 1 }
  }

  count
}
