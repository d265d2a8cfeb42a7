// The sheet, which is all that's saved, and the changes that a reporter can make to it. It holds
// only what she pasted and how she combined it. Every other figure is worked out when it's needed.
import json { Json }
import unicode
import ./area { Area, Members, doubtful_pair, overlapping_pair }
import ./cell { Pair }
import ./column { Column, Formula }
import ./formula
import ./refusal { Refusal }
import ./significance { Level }
import ./sums

pub data Neighborhood { id: Size, name: Text, members: Members }
pub Neighborhood is Json

pub data Sheet {
  areas: List<Area> = [],
  neighborhoods: List<Neighborhood> = [],
  columns: List<Column> = [],
  kept: List<Pair> = [],
  level: Level = :ninety,
  next_id: Size = 0,
  is_sample: Bool = false,
}

pub Sheet is Json

pub fn Sheet.column(self, id: Size) -> read Column? { column.find(@columns, id) }

pub fn Sheet.new_id(edit self) -> Size {
  @next_id += 1
  @next_id - 1
}

// Makes a neighborhood of the picked areas, in place of the one with the id `replacing` if any.
pub fn Sheet.combine(
  edit self,
  name: Str,
  picked: [Area],
  replacing: Size? = none,
  is_vouched_for: Bool = false,
) {
  members = Members.covering(picked)
  if members.areas.size < 2 {
    fail Refusal("A neighborhood needs two or more separate areas.")
  }

  // "Lake County" may be another state's, so leaving either out could be wrong too.
  if overlapping_pair(members.areas) is some((wide, narrow)) {
    fail Refusal(
      "Going by their names, “{wide.name}” may include “{narrow.name}”. Take one out, or paste them with names that tell them apart."
    )
  }

  if not is_vouched_for and doubtful_pair(members.areas) is not none {
    fail Refusal("Check that these areas don’t overlap, or people could be counted twice.")
  }

  if name.is_blank() { fail Refusal("Give the neighborhood a name.") }
  if @has_row_named(name, replacing) { fail Refusal("Another row has that name.") }

  if @neighborhoods.find_where(other => other.id == replacing) is some(at) {
    @neighborhoods[at] = Neighborhood { id: @neighborhoods[at].id, name: name.trim(), members }
  } else {
    id = @new_id()
    @neighborhoods.push(Neighborhood { id, name: name.trim(), members })
  }
}

fn Sheet.has_row_named(self, name: Str, ignored: Size?) -> Bool {
  @areas.any(area => is_same_name(area.name, name) or is_same_name(area.short_name(), name))
    or @neighborhoods.any(other => other.id != ignored and is_same_name(other.name, name))
}

// The column that a formula would add. A blank title is given a likely one.
pub fn Sheet.plan_column(self, title: Str, wanted: Formula) -> Column {
  first = @column(wanted.first) else fail Refusal("Choose two columns.")
  second = @column(wanted.second) else fail Refusal("Choose two columns.")
  @unless_taken(formula.new_column(@next_id, title, wanted.step, first, second))
}

// The column that a sum would add, once it has a name and has been vouched for if need be.
pub fn Sheet.plan_sum(self, title: Str, parts: [Size]) -> Column {
  @unless_taken(sums.planned_column(@next_id, title, @columns, parts))
}

pub fn Sheet.add_column(edit self, title: Str, wanted: Formula) {
  planned = @plan_column(title, wanted)
  @append(planned)
}

pub fn Sheet.add_sum(edit self, title: Str, parts: [Size], is_vouched_for: Bool = false) {
  claim if fails { identical(self, old self) }
  claim if succeeds { sums.counts_nobody_twice(old @columns, parts) }
  claim if succeeds and not is_vouched_for { sums.have_different_labels(old @columns, parts) }
  claim if succeeds {
    @columns.last() is some(sum)
      and sum.source == :summed(parts)
      and sums.are_counts_of(old @columns, parts, sum.period)
      and identical(@columns, old @columns + [sum])
  }

  planned = @unless_taken(sums.new_column(@next_id, title, @columns, parts, is_vouched_for))
  @append(planned)
}

fn Sheet.unless_taken(self, take planned: Column) -> Column {
  if @find_heading(planned.heading()) is not none { fail Refusal("Another column has that name.") }
  planned
}

// A plan has the next id but doesn't use it up, so that a refusal leaves the sheet as it was.
fn Sheet.append(edit self, take planned: Column) {
  require planned.id == @next_id

  _ = @new_id()
  @columns.push(planned)
}

pub fn Sheet.find_heading(self, heading: Str) -> Size? {
  @columns.find_where(other => is_same_name(other.heading(), heading))
}

pub fn is_same_name(a: Str, b: Str) -> Bool { unicode.name_key(a) == unicode.name_key(b) }
