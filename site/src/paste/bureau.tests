// Writes one table of two tracts in each of the Census Bureau's two layouts.

// A line has an estimate and a margin for each tract, or no figures at all.
pub data Line { depth: Size, label: Text, figures: List<(Text, Text)> }

// Its figures are written as in "220 ±40; 90 ±30".
pub fn line(depth: Size, label: Str, figures: Str = "") -> Line {
  var pairs = List<(Text, Text)>()
  for cell in figures.split_text("; ") {
    if cell.cut_text(" ±") is (estimate, some(margin)) { pairs.push((estimate, margin)) }
  }

  Line { depth, label, figures: pairs }
}

pub const bureau_indent = "\u{a0}\u{a0}\u{a0}\u{a0}"

fn place_name(at: Int) -> Text { "Census Tract {at + 1}; Lake County; Ohio" }

fn as_text(rows: [List<Text>], separator: Str) -> Text {
  mark = if separator == "," { "\"" } else { "" }
  rows.map(row => row.map(cell => "{mark}{cell}{mark}").join(separator)).join("\n")
}

// The places are across the top, and each label is indented once for each level.
pub fn on_screen(lines: [Line], indent: Str = bureau_indent, separator: Str = "\t") -> Text {
  var rows: List<List<Text>> = [["Label (Grouping)"]]
  for at in 0..2 {
    rows[0] += ["{place_name(at)}!!Estimate", "{place_name(at)}!!Margin of Error"]
  }

  for one in lines {
    var cells: List<Text> = ["{indent.repeat(one.depth)}{one.label}"]
    for (estimate, margin) in one.figures { cells += [estimate, "±{margin}"] }
    rows.push(cells)
  }

  as_text(rows, separator)
}

// The places are down the side, and each heading is the whole path to its line.
pub fn download(lines: [Line]) -> Text {
  var rows: List<List<Text>> = [["Geographic Area Name"], [place_name(0)], [place_name(1)]]
  var path = List<Text>()
  for one in lines {
    path.truncate(one.depth)
    path.push(one.label)
    if one.figures.is_empty() { continue }

    rows[0] += ["Estimate!!{path.join("!!")}", "Margin of Error!!{path.join("!!")}"]
    for at, figure in one.figures {
      rows[at + 1] += [figure.0, figure.1].map(it => it.replace(",", ""))
    }
  }

  as_text(rows, ",")
}

const age_bands: List<Text> = [
  "Under 5 years", "5 to 9 years", "10 to 14 years", "15 to 17 years", "18 and 19 years",
  "20 years", "21 years", "22 to 24 years", "25 to 29 years", "30 to 34 years", "35 to 39 years",
  "40 to 44 years", "45 to 49 years", "50 to 54 years", "55 to 59 years", "60 and 61 years",
  "62 to 64 years", "65 and 66 years", "67 to 69 years", "70 to 74 years", "75 to 79 years",
  "80 to 84 years", "85 years and over",
]

// All 49 lines of that table, with every band at 10 ±5.
pub fn sex_by_age() -> List<Line> {
  var lines: List<Line> = [line(0, "Total:", "460 ±20; 460 ±20")]
  for sex in ["Male:", "Female:"] {
    lines.push(line(1, sex, "230 ±15; 230 ±15"))
    lines += age_bands.map(band => line(2, band, "10 ±5; 10 ±5"))
  }

  lines
}

pub type Format = screen | file

pub fn Format.of(self, lines: [Line]) -> Text {
  if self == :screen { on_screen(lines) } else { download(lines) }
}
