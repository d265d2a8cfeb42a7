// Reads back the page's own download, which rules/spreadsheet.stet writes.
import csv
import ../rules/area { Area }
import ../rules/refusal { Refusal }
import ./layout { Layout }

// A neighborhood's row repeats its areas' people, so only the areas are kept. It's none for any
// other table.
pub fn areas_in_download(table: Layout) -> Layout? {
  ["Place", "Made of", ranked_by, ..] = table.headings else return none
  if not ranked_by.starts_with("Plausible ranks by ") { return none }

  var rows = List<List<Text>>(), left_out = List<Text>()
  for row in table.rows {
    (place, made_of, ranks) = (unmarked(row, 0), unmarked(row, 1), unmarked(row, 2))
    if ranks.ends_with(" neighborhood") or ranks.ends_with(" neighborhoods") {
      left_out.push(place)
    } else {
      rows.push([full_name(place, made_of)] + row[min(3, row.size)..])
    }
  }

  if rows.is_empty() {
    fail Refusal("This has only neighborhoods. Paste their areas’ rows too.")
  }

  headings = [Text("Name")] + table.headings[3..].map(it => csv.unescape_formula(it))
  var warnings = copy table.warnings
  if not left_out.is_empty() {
    warnings.push(
      "Leaves out {left_out.size.with_noun("neighborhood")}, which you can combine again: {left_out.join(", ")}."
    )
  }

  Layout { headings, rows, warnings }
}

fn unmarked(row: [Text], at: Size) -> Text { csv.unescape_formula(row.get(at) else "") }

// A spreadsheet turns "01001" into 1001 under Made of, but only Place is marked to be kept as text.
fn full_name(place: Str, made_of: Str) -> Text {
  if Area(made_of).short_name() == place { made_of } else { place }
}
