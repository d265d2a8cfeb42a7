import ./fixtures { refusal_of }
import ./pasted { Pasted }

test "a quoted heading may hold a line break, and a quoted name a quotation mark" {
  pasted = Pasted.read("Area\t\"Poor\n2023\"\tMOE\n\"The \"\"Flats\"\"\"\t5\t1\n5\" Town\t6\t1")
  expect pasted.areas.map(it => it.name) == ["The \"Flats\"", "5\" Town"]
  expect pasted.measures.map(it => (it.title, it.period)) == [("Poor", "2023")]
  expect pasted.warnings == []
}

table Note  | cell: Str         | is_stray: Bool {
  empty     | ""                | false
  quoted    | "\"a \"\"b\"\"\"" | false
  two_lines | "\"a\nb\""        | false
  inches    | "5\" pipe"        | false
  lone_mark | "\""              | true
  left_open | "\"big"           | true
}

data NotedRow { notes: [Note; 2], follows_a_blank_line: Bool, is_repeated: Bool }
type NotedRows = List<NotedRow> where 1 <= it.size <= 5

// The text, and the line that its first stray mark is on.
fn noted_table(rows: [NotedRow], separator: Str) -> (Text, Int?) {
  var text = ["Area", "Poor", "Source", "Note"].join(separator), stray: Int? = none
  for at, row in rows {
    for _ in 0..=Int(row.is_repeated) {
      text.add("{if row.follows_a_blank_line { "\n\n" } else { "\n" }}Town {at}{separator}{at}")
      for note in row.notes {
        if note.is_stray and stray is none { stray = text.lines().size }
        text.add("{separator}{note.cell}")
      }
    }
  }

  // A last row, so that every stray mark has a separator after it.
  ("{text}\nEnd{separator}9", stray)
}

test "a paste gives every row, or says that it doesn't" (rows: NotedRows) {
  (text, stray) = noted_table(rows, each("\t", ",", ";"))
  pasted = Pasted.read(text.replace("\n", each("\n", "\r\n"))) catch _ {
    expect stray is not none
    return
  }

  is_whole = pasted.areas.size == rows.sum(row => 1 + Int(row.is_repeated)) + 1
  expect is_whole or not pasted.warnings.is_empty()
  if is_whole and not rows.any(row => row.notes.has(:two_lines)) { expect pasted.warnings == [] }
}

test "between tabs, a stray mark is always refused, on the line where it opens" (rows: NotedRows) {
  (text, stray) = noted_table(rows, "\t")
  refusal = refusal_of(text.replace("\n", each("\n", "\r\n", "\r")))
  match stray {
    some(line) => expect refusal.starts_with("A quotation mark on line {line} opens")
    none => expect refusal == ""
  }
}
