import ./bureau { bureau_indent, line, on_screen }
import ./pasted { Pasted }

fn titles_in(text: Str) -> List<Text> { Pasted.read(text).measures.map(it => it.title) }

test "a label is under each less indented one above it, until the indents are lost" {
  labels = [
    (0, "Total:"),
    (1, "Below poverty level:"),
    (2, "Male:"),
    (3, "Under 5 years"),
    (1, "At or above poverty level:"),
  ]
  lines = labels.map(((depth, label)) => line(Size(depth), label, "20 ±5; 30 ±6"))
  expect titles_in(on_screen(lines, indent: each(bureau_indent, "  ")))[3..]
    == ["Below poverty level: Male: Under 5 years", "At or above poverty level"]
  expect titles_in(on_screen(lines, indent: ""))[3..]
    == ["Under 5 years", "At or above poverty level"]
}
