// Which columns can be added together without counting anybody twice. That goes by their labels.
import unicode
import ./amounts { listed }
import ./column { Column, find }
import ./refusal { Refusal }

pub fn can_be_a_part(column: Column) -> Bool { column.unit == :count and not column.is_change() }

pub fn new_column(
  id: Size,
  title: Str,
  columns: [Column],
  parts: [Size],
  is_vouched_for: Bool,
) -> Column {
  claim if succeeds { result.id == id and result.source == :summed(parts) }
  claim if succeeds { counts_nobody_twice(columns, parts) }
  claim if succeeds and not is_vouched_for { have_different_labels(columns, parts) }
  claim if succeeds {
    result.unit == :count and are_counts_of(columns, parts, result.period)
  }

  planned = planned_column(id, title, columns, parts)
  if not is_vouched_for and doubt_about(columns, parts) is not none {
    fail Refusal("Check that these columns count different people, or some could be counted twice.")
  }

  if title.is_blank() { fail Refusal("Give the sum a name.") }
  planned
}

// The sum as it would be, even before the reporter has named it or vouched for its parts.
pub fn planned_column(id: Size, title: Str, columns: [Column], parts: [Size]) -> Column {
  period = shared_period(columns, parts)
  if overlap_in(columns, parts) is some(reason) { fail Refusal(reason) }

  Column {
    id,
    title: if title.is_blank() { "This sum needs a name" } else { title.trim() },
    period,
    unit: :count,
    source: :summed(parts),
  }
}

fn shared_period(columns: [Column], parts: [Size]) -> Text {
  claim if succeeds { parts.size >= 2 and are_counts_of(columns, parts, result) }

  ticked = parts.map(part => find(columns, part) else fail Refusal("That column has been removed."))
  [first, _, ..] = ticked else fail Refusal("Tick two or more columns.")
  if ticked.first_where(it => not can_be_a_part(it)) is some(other) {
    fail Refusal("Only counts can be added, and “{other.heading()}” isn’t one.")
  }

  if ticked.first_where(it => it.period != first.period) is some(other) {
    fail Refusal(
      "“{first.heading()}” and “{other.heading()}” don’t have the same period. All the parts need one period, or none."
    )
  }

  first.period
}

// Looks through a sum to its pasted columns, and gives one each time that it's reached.
pub fn pasted_under(columns: [Column], id: Size) -> List<Size> {
  claim result == reached_from(columns, id)

  some(:summed(parts)) = find(columns, id)?.source else return [id]
  var reached = List<Size>()
  for at, part in parts {
    invariant reached == reached_by(columns, id, parts[..at])

    reached += pasted_under(columns, part)
  }

  reached
}

fn label_key(columns: [Column], id: Size) -> Text {
  unicode.name_key(find(columns, id)?.label else "")
}

// A title leaves off the "Total" that every other line of its table is under.
fn includes(wide: Str, narrow: Str) -> Bool {
  narrow.starts_with("{wide}:") or (wide == "total" and narrow != "total")
}

// Says who would be counted twice.
fn overlap_in(columns: [Column], parts: [Size]) -> Text? {
  claim (result is none) == counts_nobody_twice(columns, parts)

  reached = parts.flat_map(part => pasted_under(columns, part))
  for at, id in reached {
    if reached[..at].has(id) { return about_repeat(columns, parts, id) }
  }

  keys = reached.map(id => label_key(columns, id))
  for at, key in keys {
    if keys.any(other => includes(key, other)) {
      inside = reached.filter(id => includes(key, label_key(columns, id)))
      return "Going by their labels, {named(columns, parts, [reached[at]])} includes {named(columns, parts, inside)}, so people would be counted twice."
    }
  }

  none
}

fn about_repeat(columns: [Column], parts: [Size], id: Size) -> Text {
  ways = parts
    .filter(part => pasted_under(columns, part).has(id))
    .map(part => if part == id { "on its own" } else { "in {quoted(columns, part)}" })
  "{quoted(columns, id)} would be counted more than once: {ways.join(" and ")}."
}

// Names the columns that share a label, which the reporter has to vouch for. One that was saved
// before there were labels may have lost its colons.
pub fn doubt_about(columns: [Column], parts: [Size]) -> Text? {
  claim if result is none { have_different_labels(columns, parts) }

  reached = parts.flat_map(part => pasted_under(columns, part))
  keys = reached.map(id => label_key(columns, id).replace(":", ""))
  var twins = List<Size>()
  for at, key in keys {
    invariant if twins.is_empty() {
      every later in 0..at {
        every earlier in 0..later { keys[earlier] != keys[later] }
      }
    }

    if keys[..at].has(key) or keys[at + 1..].has(key) { twins.push(reached[at]) }
  }

  if twins.is_empty() { return none }

  twins.sort_by(id => label_key(columns, id))
  "Columns with the same label may be one line pasted twice: {named(columns, parts, twins)}."
}

// Gives each pasted column's heading, its label if that's different, and the ticked sum that it's
// in.
fn named(columns: [Column], parts: [Size], ids: [Size]) -> Text {
  listed(ids.map(id => {
    var notes = List<Text>()
    if find(columns, id) is some(column) and column.label != column.title {
      notes.push("pasted as “{column.label}”")
    }

    if not parts.has(id)
        and parts.first_where(it => pasted_under(columns, it).has(id)) is some(sum) {
      notes.push("in {quoted(columns, sum)}")
    }

    if notes.is_empty() {
      quoted(columns, id)
    } else {
      "{quoted(columns, id)} ({notes.join(", ")})"
    }
  }))
}

fn quoted(columns: [Column], id: Size) -> Text { "“{find(columns, id)?.heading() else ""}”" }

// Whether two sums' pasted columns have different titles, as when a band was missed in one year.
// Two formulas differ if such sums are in the same place in both.
pub fn add_up_differently(columns: [Column], first: Size, second: Size) -> Bool {
  match (find(columns, first)?.source, find(columns, second)?.source) {
    (some(:summed(_)), some(:summed(_))) =>
      titles_under(columns, first) != titles_under(columns, second)
    (some(:worked_out(one)), some(:worked_out(other))) => add_up_differently(
      columns, one.first, other.first,
    ) or add_up_differently(columns, one.second, other.second)
    else => false
  }
}

fn titles_under(columns: [Column], id: Size) -> List<Text> {
  titles = pasted_under(columns, id).filter_map(it => find(columns, it)?.title)
  titles.map(title => unicode.name_key(title)).sorted()
}

// The rules as the claims state them. They mustn't be merged with the code above, or one slip would
// change both.
pub spec fn counts_nobody_twice(columns: [Column], parts: [Size]) -> Bool {
  reached = parts.flat_map(part => reached_from(columns, part))
  are_distinct = every later in 0..reached.size {
    every earlier in 0..later { reached[earlier] != reached[later] }
  }

  are_distinct and every wide in reached {
    every narrow in reached { not shows_that_it_includes(columns, wide, narrow) }
  }
}

pub spec fn have_different_labels(columns: [Column], parts: [Size]) -> Bool {
  labels = parts.flat_map(part => reached_from(columns, part)).map(id => label_of(columns, id))
  every later in 0..labels.size {
    every earlier in 0..later { labels[earlier] != labels[later] }
  }
}

spec fn reached_from(columns: [Column], id: Size) -> [Size] {
  decreases (id, 1, 0)

  column = find(columns, id) else return [id]
  :summed(parts) = column.source else return [id]
  reached_by(columns, id, parts)
}

spec fn reached_by(columns: [Column], sum: Size, parts: [Size]) -> [Size] {
  require parts.all(part => part < sum)
  decreases (sum, 0, parts.size)

  last = parts.last() else return []
  reached_by(columns, sum, parts[..parts.size - 1]) + reached_from(columns, last)
}

spec fn shows_that_it_includes(columns: [Column], wide: Size, narrow: Size) -> Bool {
  (outer, inner) = (label_of(columns, wide), label_of(columns, narrow))
  inner.starts_with("{outer}:") or (outer == "total" and inner != "total")
}

spec fn label_of(columns: [Column], id: Size) -> Text {
  unicode.name_key(find(columns, id)?.label else "")
}

pub spec fn are_counts_of(columns: [Column], parts: [Size], period: Str) -> Bool {
  every part in parts {
    find(columns, part) is some(it)
      and it.unit == :count
      and not it.is_change()
      and it.period == period
  }
}
