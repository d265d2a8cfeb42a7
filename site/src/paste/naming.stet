// Which of a table's columns name its places.
import unicode
import ../rules/codes { code_of }
import ./entry
import ./heading/areas {
  NamePart, is_a_kind_of_area, is_for_names, name_parts_in, rules_out_figures,
}
import ./layout { Layout }

// Several columns, such as County and State, name a place together, from the smallest area outward.
pub type Naming = one_column(Size) | together(List<NamePart>)

// A column that may name the places, and a name that it would give.
pub data Candidate { heading: Text, example: Text? }

// Which of the first two columns names the places. It has no candidates if there's nothing to ask,
// and `chosen` is the position of the reporter's answer.
pub data Question { candidates: List<Candidate> = [], chosen: Size? = none }

pub const unanswered = "Choose which column names the places."

// What to ask about a table, and its naming, which is none for as long as she has to choose. Her
// answer to an earlier question stands if that had the same headings.
pub fn find_naming(table: Layout, answered: Question = Question {}) -> (Question, Naming?) {
  ways = namings(table)
  if ways is [only] { return (Question {}, only) }

  candidates = List.filled_by(ways.size, at => Candidate {
    heading: table.headings[at],
    example: table.rows.map(row => ways[at].name_in(row)).first_where(it => it != ""),
  })

  is_the_same = answered.candidates.map(it => it.heading) == candidates.map(it => it.heading)
  chosen = if is_the_same { answered.chosen } else { none }
  (Question { candidates, chosen }, chosen.map(at => ways[at]))
}

fn namings(table: Layout) -> List<Naming> {
  parts = name_parts_in(table.headings)
  main = names_column(table)
  usual = naming_from(main, parts)
  if main != 1 or usual.reads(0) or not may_start_with_places(table) { return [usual] }

  // If the figures are a state's, a county further along isn't part of its name.
  outward = parts[(parts.find_where(it => it.column == 0) else 0)..]
  [naming_from(0, outward), usual]
}

fn naming_from(main: Size, parts: [NamePart]) -> Naming {
  if parts.size > 1 and parts.any(it => it.column == main) {
    :together(parts)
  } else {
    :one_column(main)
  }
}

fn names_column(table: Layout) -> Size {
  if table.headings.find_where(it => is_for_names(it)) is some(at) { return at }
  if entry.are_words(table.cells(1))
      and rules_out_figures(table.headings[0])
      and not rules_out_figures(table.headings[1]) {
    1
  } else {
    0
  }
}

fn may_start_with_places(table: Layout) -> Bool {
  is_a_kind_of_area(table.headings[0]) or table.cells(0).any(has_a_word)
}

// A code such as "0500000US39085" has none, and nor has a mark such as "N/A".
fn has_a_word(cell: Text) -> Bool {
  entry.read_figure(cell, "") == :missing(:unreadable)
    and cell.words()
      .list()
      .any(
        word => word.chars.any(it => unicode.is_letter(it))
          and not word.bytes.any(it => it.is_digit())
      )
}

pub fn Naming.reads(self, column: Size) -> Bool {
  match self {
    :one_column(only) => only == column
    :together(parts) => parts.any(it => it.column == column)
  }
}

// It's empty if the row has no name.
pub fn Naming.name_in(self, row: [Text]) -> Text {
  match self {
    :one_column(only) => row.get(only) else ""
    :together(parts) => parts.filter_map(it => text_of(it, row)).join("; ")
  }
}

// A bare number or code wouldn't say what it is among the other parts.
fn text_of(part: NamePart, row: [Text]) -> Text? {
  cell = try row.get(part.column)
  if cell.is_empty() { return none }
  is_bare = entry.read_number(cell) is not none or code_of(cell) is not none
  if is_bare { "{part.label} {cell}" } else { cell }
}
