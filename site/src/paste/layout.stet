// Brings the layouts that census tables come in to one: a row of headings, then a row to a place.
import csv
import unicode
import ../rules/amounts
import ../rules/period
import ../rules/refusal { Refusal }
import ./download { areas_in_download }
import ./entry
import ./quoted { quoted_cells }

const separators = ascii_set(",;|")

pub data Layout { headings: List<Text>, rows: List<List<Text>>, warnings: List<Text> }

// A row may leave off its last cells, which are then blank.
pub fn Layout.cells(self, column: Size) -> List<Text> { @rows.map(row => row.get(column) else "") }

pub fn read_layout(text: Str) -> Layout {
  separator = separator_in(text)
  warning = check_quotes(text, separator)
  untrimmed = split_cells(text, separator)
  var rows = untrimmed.map(row => row.map(cell => Text(unicode.trim(cell))))
  if rows is [top, ..] and has_places_across(top) {
    rows = turned(rows, paths_of(untrimmed[1..].map(row => row[0])))
  }

  // A download from data.census.gov has a row of codes above its row of labels.
  if rows is [codes, labels, ..] and codes.has("NAME") and labels.has("Geographic Area Name") {
    _ = rows.remove(0)
  }

  if rows.size < 2 or rows[0].size < 2 {
    fail Refusal(
      "Paste a row of headings, and then a row for each place with its name and its figures."
    )
  }

  headings = rows.remove(0)
  if headings[1..].any(is_figure) {
    fail Refusal("The first row has figures in it. Put a row of headings above it.")
  }

  if rows.first_where(row => runs_past(row, headings.size)) is some(row) {
    fail Refusal(
      "The row for {row[0]} has more cells than there are headings. A comma in a name or a number needs quotes round it."
    )
  }

  table = Layout { headings, rows, warnings: [warning].filter_map(it => it) }
  areas_in_download(table) else table
}

fn separator_in(text: Str) -> csv.Separator {
  // What's copied from a spreadsheet has tabs, however many commas are in its names and numbers.
  if text.has('\t') { return '\t' }

  // A label with no figures may be alone on its line, which would mislead the guess.
  top = unicode.trim(text).cut('\n').0.replace("\"", "")
  if top.find_in(separators) is some(at) and has_places_across([top[..at], top[at..]]) {
    return top[at]
  }

  csv.guess_separator(text)
}

// No cell needs a tab. One may well have a comma and a line break, so that only gets a warning.
fn check_quotes(text: Str, separator: csv.Separator) -> Text? {
  cells = quoted_cells(text, separator)
  if separator == '\t' and cells.first_where(it => it.has_separator) is some(cell) {
    fail Refusal(
      "A quotation mark on line {cell.opens} opens a cell with a tab in it, which could swallow other rows. Take the mark or the tab out."
    )
  }

  spans = cells.filter(it => it.may_hold_rows()).map(it => "{it.opens} to {it.closes}")
  if spans.is_empty() { return none }
  "Quotation marks join lines into one row: {amounts.listed(spans)}. If those are separate rows, take the marks out."
}

fn split_cells(text: Str, separator: csv.Separator) -> List<List<Text>> {
  repaired = csv.repair(text, separator, csv.Leniency { quotes: :allow_bare })
  rows = csv.rows(repaired, separator) catch e {
    fail Refusal("Line {e.line} couldn’t be read. Check its quotation marks.")
  }

  rows.filter(row => row.any(cell => not unicode.trim(cell).is_empty()))
}

fn runs_past(row: [Text], width: Size) -> Bool {
  row.size > width and row[width..].any(cell => not cell.is_empty())
}

fn is_figure(cell: Text) -> Bool {
  entry.read_figure(cell, "").has_value() and period.year(cell) is none
}

// The table on data.census.gov's own screen has headings such as "Tract 7; Ohio!!Estimate".
fn has_places_across(headings: [Text]) -> Bool {
  headings is [corner, first, ..] and corner.starts_with("Label") and first.contains("!!")
}

data Group { indent: Int, path: Text }

// Each label as the Bureau's download writes it, such as "Total:!!Male:!!Under 5 years". A label is
// under the nearest one above it that's indented less.
fn paths_of(cells: [Text]) -> List<Text> {
  var paths = List<Text>(), open = List<Group>()
  for cell in cells {
    label = unicode.trim(cell)

    // A blank isn't a label, so it doesn't close the groups above it.
    if label.is_empty() {
      paths.push("")
      continue
    }

    indent = unicode.split_prefix_where(cell, it => it.is_space()).0.char_count()
    open.retain(group => group.indent < indent)
    path: Text = if open.last() is some(group) { "{group.path}!!{label}" } else { label }
    open.push(Group { indent, path })
    paths.push(path)
  }

  paths
}

// Gives each place a row, with a column for each pair of a path and a kind such as "Estimate".
fn turned(rows: [List<Text>], paths: [Text]) -> List<List<Text>> {
  var places = Set<Text>(), kinds = Set<Text>(), positions = Map<(Text, Text), Size>()
  for position, heading in rows[0] {
    (place, some(kind)) = heading.cut_text("!!") else continue
    if positions.get((place, kind)) is some(earlier)
        and rows[1..].any(row => row.get(earlier) != row.get(position)) {
      fail Refusal(
        "Two different columns are headed “{heading}”. Give each place a name of its own."
      )
    }

    places.add(place)
    kinds.add(kind)
    positions[(place, kind)] = position
  }

  var headings: List<Text> = ["Name"]
  for path in paths {
    for kind in kinds { headings.push("{kind}!!{path}") }
  }

  var turned_rows: List<List<Text>> = [headings]
  for place in places {
    var cells: List<Text> = [place]
    for row in rows[1..] {
      for kind in kinds {
        cells.push(cell_at(row, positions.get((place, kind))) else "")
      }
    }

    turned_rows.push(cells)
  }

  turned_rows
}

fn cell_at(row: [Text], position: Size?) -> Text? { row.get(try position) }
