// Where a table's quoted cells are. Two stray quotation marks make one cell of all that's between
// them, and a CSV reader can't tell that from a cell that was meant.

// `opens` and `closes` are line numbers. A cell that's never closed runs to the last line.
pub data Quoted { opens: Int, closes: Int, has_separator: Bool = false, is_heading: Bool }

// A mark opens a cell only at its start. Inside one, a mark closes it unless another follows.
type State = at_start | in_plain | in_quotes | after_mark

pub fn quoted_cells(text: Str, separator: u8) -> List<Quoted> {
  plain = (text.strip_prefix("\u{feff}") else text).replace("\r\n", "\n").replace("\r", "\n")
  var cells = List<Quoted>(), state = State.at_start, line = 1
  var has_begun = false, is_heading = true
  for byte in plain.bytes {
    if byte == '\n' { line += 1 }
    if state == :in_quotes {
      edit cell = cells[cells.size - 1]
      cell.closes = line
      if byte == separator { cell.has_separator = true }
      if byte == '"' { state = :after_mark }
    } else if byte == '"' and state != :in_plain {
      if state == :at_start { cells.push(Quoted { opens: line, closes: line, is_heading }) }
      state = :in_quotes
    } else {
      if byte == '\n' and has_begun { is_heading = false }
      state = if byte == separator or byte == '\n' { :at_start } else { :in_plain }
    }

    if byte != separator and not byte.is_space() { has_begun = true }
  }

  cells
}

// A heading is often wrapped, and has taken in no row unless it holds a separator too.
pub fn Quoted.may_hold_rows(self) -> Bool {
  @closes > @opens and (@has_separator or not @is_heading)
}
