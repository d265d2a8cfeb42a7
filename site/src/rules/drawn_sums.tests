// Drawn sums of sums, in a made-up table that knows who's in each of its lines. The model goes by
// those people and by whole numbers, and never by a label.
import json
import ../paste/bureau { Format, line }
import ./edits { relabeled }
import ./figure { Figure }
import ./fixtures { cell_at, sheet_of_counts }
import ./rekey { read_saved }
import ./sheet { Sheet }

// Each bit of the last number is a group of people.
const outline: List<(Size, Text, u8)> = [
  (0, "Total:", 255),
  (1, "Male:", 31),
  (2, "Young:", 7),
  (3, "Poor", 1),
  (3, "Poor or near it", 2),
  (3, "Rich", 4),
  (2, "Young adult", 8),
  (2, "Old", 16),
  (1, "Female:", 224),
  (2, "Young:", 96),
  (3, "Poor", 32),
  (3, "Rich", 64),
  (2, "Old", 128),
]

// `luck` leaves one entry in 32 with no estimate, and another with no margin.
data Entry { value: u8, margin: u8, luck: u8 }

fn Entry.has_value(self) -> Bool { @luck % 32 != 7 }
fn Entry.has_margin(self) -> Bool { @has_value() and @luck % 32 != 9 }

fn Entry.text(self) -> Text {
  value: Text = if @has_value() { "{@value}" } else { "N" }
  if @has_margin() { "{value} ±{@margin}" } else { "{value} ±**" }
}

fn expect_total(figure: Figure, entries: [Entry]) {
  expect figure.has_value() == entries.all(it => it.has_value())
  expect figure.has_margin() == entries.all(it => it.has_margin())
  if figure.value() is some(value) { expect value == F64(entries.sum(it => Int(it.value))) }
  if figure.margin() is some(margin) {
    expect margin.is_near(F64(entries.sum(it => Int(it.margin).pow(2))).sqrt(), 1e-9)
  }
}

fn count_nobody_twice(lines: [Size]) -> Bool {
  var seen: u8 = 0
  for at in lines {
    if (seen & outline[at].2) != 0 { return false }
    seen |= outline[at].2
  }

  true
}

fn is_added(edit sheet: Sheet, title: Str, parts: [Size]) -> Bool {
  sheet.add_sum(title, parts, is_vouched_for: true) catch _ { return false }
  true
}

test "a sum is made just when nobody's in it twice, and is the same however it's grouped" (
  entries: [(Entry, Entry); 13],
  steps: [(u8, u8, u8?); 12],
  format: Format,
) {
  set_time_limit(120s)
  lines = List.filled_by(outline.size, at => {
    line(outline[at].0, outline[at].1, "{entries[at].0.text()}; {entries[at].1.text()}")
  })

  var sheet = sheet_of_counts(format.of(lines))
  for id in 0..outline.size { sheet = relabeled(sheet, id, "Line {id}", "", :count) }
  sheet = read_saved(json.encode(sheet)) else panic("it opens")

  // The lines under each column, by its id.
  var model = List.filled_by(outline.size, at => List<Size>.filled(1, at))
  for (first, second, third) in steps {
    // Counting back from the newest column makes sums of sums likely.
    parts = [some(first), some(second), third]
      .filter_map(it => it)
      .map(it => Size(model.size - 1 - it % model.size))
    reached = parts.flat_map(part => model[part])
    expect is_added(edit sheet, "Sum {model.size}.", parts) == count_nobody_twice(reached)
    if count_nobody_twice(reached) { model.push(reached) }
  }

  sheet.combine("Both", copy sheet.areas)
  for id in outline.size..model.size {
    (one, other) = (model[id].map(at => entries[at].0), model[id].map(at => entries[at].1))
    expect_total(cell_at(sheet, "Census Tract 1", "Sum {id}.").reading.figure, one)
    expect_total(cell_at(sheet, "Both", "Sum {id}.").reading.figure, one + other)
  }
}
