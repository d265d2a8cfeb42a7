// Which of a table's columns name its places.
import ../rules/codes { code_of }
import ./entry
import ./heading
import ./layout { Layout }

// From the smallest area to the largest.
const area_labels: List<Text> = ["Block group", "Tract", "Place", "City", "County", "State"]

// `label` goes before a bare number or code, which wouldn't say what it is among the other parts.
data Part { column: Size, label: Text }

// Several columns, such as County and State, name a place together, from the smallest area outward.
pub type Naming = one_column(Size) | together(List<Part>)

pub fn Naming.new(table: Layout) -> Naming {
  var parts = List<Part>()
  for label in area_labels {
    for column, title in table.headings {
      if heading.reads_as(title, label) { parts.push(Part { column, label }) }
    }
  }

  main = names_column(table)
  if parts.size > 1 and parts.any(it => it.column == main) {
    :together(parts)
  } else {
    :one_column(main)
  }
}

fn names_column(table: Layout) -> Size {
  if table.headings.find_where(it => heading.is_for_names(it)) is some(at) { return at }
  if entry.are_words(table.cells(1))
      and heading.is_for_codes(table.headings[0])
      and not heading.is_for_codes(table.headings[1]) {
    1
  } else {
    0
  }
}

pub fn Naming.reads(self, column: Size) -> Bool {
  match self {
    :one_column(only) => only == column
    :together(parts) => parts.any(it => it.column == column)
  }
}

// It's empty if the row has no name.
pub fn Naming.name_in(self, row: [Text]) -> Text {
  match self {
    :one_column(only) => row.get(only) else ""
    :together(parts) => parts.filter_map(it => it.text_in(row)).join("; ")
  }
}

fn Part.text_in(self, row: [Text]) -> Text? {
  cell = try row.get(@column)
  if cell.is_empty() { return none }
  is_bare = entry.read_number(cell) is not none or code_of(cell) is not none
  if is_bare { "{@label} {cell}" } else { cell }
}
