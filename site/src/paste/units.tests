// Which unit the preview presumes, for headings that are put together from words of known meaning.
import ../rules/column { Unit }
import ./bureau { download, line, on_screen }
import ./pasted { Measure, Pasted }

// What a label mentions while it says who's counted. `money_in_passing` is in a longer label.
type Mention = nothing | percentage | money | money_in_passing

const labels: List<(Text, Mention)> = [
  ("Owner occupied", :nothing),
  ("Under 18", :nothing),
  ("50.0 percent or more", :percentage),
  ("30.0 to 34.9 percent", :percentage),
  ("Below 100 percent of the poverty level", :percentage),
  ("Under 200% of poverty", :percentage),
  ("Paying 30+ pct", :percentage),
  ("GROSS RENT AS A PERCENTAGE OF HOUSEHOLD INCOME (GRAPI)", :percentage),
  ("Costs as a percentage of income: 20-24 percent", :percentage),
  ("For rent", :money),
  ("With earnings", :money),
  ("No income", :money),
  ("Income in the past 12 months below poverty level", :money_in_passing),
]

// What the rest of the heading says of the figures themselves.
type Says = nothing | average | percentage

// The label goes in place of the @.
const frames: List<(Text, Says)> = [
  ("@", :nothing),
  ("Median @", :average),
  ("Mean @", :average),
  ("Average @", :average),
  ("@ per capita", :average),
  ("@ rate", :percentage),
  ("Share @", :percentage),
  ("Percent @", :percentage),
  ("Percentage of @", :percentage),
  ("@ (%)", :percentage),
  ("@, percent", :percentage),
  ("@ 2023 pct", :percentage),
]

table Figures | written: Str {
  whole       | "600 ±120; 31.0 ±2.5"
  withheld    | "600 ±120; N ±N"
  fraction    | "600 ±120; 45.5 ±2"
  percent     | "600 ±120; 45% ±2"
  dollars     | "600 ±120; $45 ±2"
}

table right_unit(figures: Figures, says: Says, mention: Mention, is_bureaus: Bool) -> Unit? {
  :dollars  | _           | _           | _     => :dollars
  :percent  | _           | _           | _     => :percent
  _         | :percentage | _           | _     => :percent
  _         | :average    | :percentage | _     => :percent
  _         | :average    | :nothing    | _     => :number
  _         | :average    | _           | _     => :dollars
  :fraction | _           | :percentage | _     => :percent
  :fraction | _           | :money      | _     => :dollars
  :fraction | _           | _           | _     => :number
  _         | _           | :percentage | _     => none
  _         | _           | :money      | true  => none
  _         | _           | :money      | false => :dollars
  _         | _           | _           | _     => :count
}

fn unit_in(text: Str) -> Unit? { Pasted.read(text).measures[0].unit }

test "words that may only describe who's counted never settle a unit, and all others still do" {
  (label, mention) = each(labels)
  (frame, says) = each(frames)
  figures = each(Figures.all)
  heading = frame.replace("@", label)
  lines = [line(0, "Total:"), line(1, heading, figures.written)]
  for text in [on_screen(lines), download(lines)] {
    expect unit_in(text) == right_unit(figures, says, mention, true)
  }

  own = "Area\t{heading}\nAsh\t{figures.written.replace("; ", "\nBirch\t")}"
  expect unit_in(own) == right_unit(figures, says, mention, false)
}

test "a label tells the same of a line that's under it" {
  (label, mention) = each(labels)
  (group, says) = each(("Median --", Says.average), ("Percent", :percentage), ("Rate", :percentage))
  (upper, lower) = each((group, label[..]), (label[..], group))
  lines = [line(0, upper), line(1, lower, Figures.whole.written)]
  expect unit_in(each(on_screen(lines), download(lines))) == right_unit(:whole, says, mention, true)
}

test "whatever a count's label mentions, margins that are headed as percentages are left out" {
  (label, _) = each(labels)
  heading = each("MOE (%)", "{label} MOE (%)", "Percent Margin of Error")
  measure = Pasted.read("Area\t{label}\t{heading}\nAsh\t600\t15").measures[0]
  expect Measure { ..measure, unit: :count }.figures() == [:no_margin(600.0)]
  expect Measure { ..measure, unit: :percent }.figures()[0].margin() == 15.0
}
