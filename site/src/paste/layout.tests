import ./bureau { bureau_indent, download, line, on_screen }
import ./pasted { Pasted }

fn titles_in(text: Str) -> List<Text> { Pasted.read(text).measures.map(it => it.title) }

test "a label is under each less indented one above it, until the indents are lost" {
  labels = [
    (0, "Total:"),
    (1, "Below poverty level:"),
    (2, "Male:"),
    (3, "Under 5 years"),
    (1, "At or above poverty level:"),
  ]
  lines = labels.map(((depth, label)) => line(Size(depth), label, "20 ±5; 30 ±6"))
  expect titles_in(on_screen(lines, indent: each(bureau_indent, "  ")))[3..]
    == ["Below poverty level: Male: Under 5 years", "At or above poverty level"]
  expect titles_in(on_screen(lines, indent: ""))[3..]
    == ["Under 5 years", "At or above poverty level"]
}

table Wording | label: Str                   | title: Str {
  total       | "Total:"                     | "Total"
  group       | "Male:"                      | "Male"
  age         | "Under 5 years"              | "Under 5 years"
  years       | "Built 2000 to 2009"         | "Built 2000 to 2009"
  median      | "Median household income --" | "Median household income --"
  bracket     | "50.0 percent or more"       | "50.0 percent or more"
  money       | "For rent"                   | "For rent"
}

type Indent = List<Bool> where it.size <= 5

// `no_breaks` says which of the spaces before it are no-break ones.
data Labeled { wording: Wording, no_breaks: Indent, has_figures: Bool }
type Outline = List<Labeled> where it.size <= 8

// A label is under another if everything from there down to it is indented further than that one.
fn groups_of(outline: [Labeled], at: Size) -> List<Wording> {
  var groups = List<Wording>()
  for above, group in outline[..at] {
    if outline[above + 1..=at].all(it => it.no_breaks.size > group.no_breaks.size) {
      groups.push(group.wording)
    }
  }

  groups
}

fn Labeled.figures(self, at: Size) -> Text {
  if @has_figures { "{100 + at} ±{10 + at}; {200 + at} ±{20 + at}" } else { "" }
}

fn indented(outline: [Labeled], separator: Str) -> Text {
  lines = List.filled_by(outline.size, at => {
    spaces = outline[at].no_breaks.map(it => if it { "\u{a0}" } else { " " }).join("")
    line(0, "{spaces}{outline[at].wording.label}", outline[at].figures(at))
  })

  on_screen(lines, separator: separator)
}

test "a title has every group that its label is indented under, apart from Total" (
  outline: Outline,
) {
  if not outline.any(it => it.has_figures) { return }

  var titles = List<Text>()
  for at, own in outline {
    if not own.has_figures { continue }

    path = groups_of(outline, at) + [own.wording]
    telling = path.filter(it => it != :total)
    titles.push((if telling.is_empty() { path } else { telling }).map(it => it.title).join(": "))
  }

  expect titles_in(indented(outline, each("\t", ","))) == titles
}

test "a line has the same title, unit and figures in both of the Bureau's layouts" (
  outline: Outline,
) {
  if not outline.any(it => it.has_figures) { return }

  lines = List.filled_by(
    outline.size,
    at => line(groups_of(outline, at).size, outline[at].wording.label, outline[at].figures(at)),
  )
  (seen, downloaded) =
    (Pasted.read(indented(outline, each("\t", ","))), Pasted.read(download(lines)))
  expect seen.areas == downloaded.areas and seen.measures == downloaded.measures
}

test "a first label that's alone on its line doesn't hide what separates the cells" {
  text = each(
    "\u{feff}\"Label (Grouping)\",\"Lake County; Ohio!!Estimate\"\n\"Median age --\"\n\"  Male\",\"41\"",
    "Label,Tract 1; Lake County; Ohio!!Estimate\nMedian age --\n  Male,41",
    "Label;Tract 1, Lake County, Ohio!!Estimate\nMedian age --\n  Male;41",
  )
  expect titles_in(text) == ["Median age --: Male"]
}

test "a row with no label doesn't end a group" {
  text = "Label\tAsh!!Estimate\nMale:\t9\n\t\n\t8\n  Under 5 years\t7"
  expect titles_in(text) == ["Male", "", "Male: Under 5 years"]
}
