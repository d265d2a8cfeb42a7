// Two cells set against each other, and the sentence that may be printed about them.
import ./amounts { Style }
import ./cell { Cell }
import ./formula { mid_sentence }
import ./significance { Level, Verdict, judge, passes_test }

// No other file can set the verdict, so no comparison can hold one that it hasn't earned.
pub type Comparison {
  pub readonly first: Cell,
  pub readonly second: Cell,
  pub readonly level: Level,
  pub readonly verdict: Verdict,
}
  claim if @verdict == :higher {
    passes_test(@first.reading.figure, @second.reading.figure, @level)
  }
  claim if @verdict == :lower {
    passes_test(@second.reading.figure, @first.reading.figure, @level)
  }

pub fn Comparison.new(first: Cell, second: Cell, level: Level) -> Comparison {
  claim identical(result.first, first)
    and identical(result.second, second)
    and result.level == level
  claim if first.column.unit != second.column.unit { result.verdict == :untestable }
  claim if first.column.unit == second.column.unit
      and first.column.is_change() == second.column.is_change() {
    result.verdict == judge(first.reading.figure, second.reading.figure, level)
  }

  verdict = if are_alike(first, second) {
    judge(first.reading.figure, second.reading.figure, level)
  } else {
    :untestable
  }

  Comparison { first, second, level, verdict }
}

pub fn are_alike(first: Cell, second: Cell) -> Bool {
  first.column.unit == second.column.unit and first.column.is_change() == second.column.is_change()
}

// The link is the only part that says which way the difference goes.
pub data Sentence { before: Text, link: Text, after: Text }

pub fn Sentence.text(self) -> Text { "{@before} {@link} {@after}" }

pub fn Comparison.sentence(self) -> Sentence {
  claim (result.link == "was higher than") == (@verdict == :higher)
  claim (result.link == "was lower than") == (@verdict == :lower)
  claim if not @verdict.is_clear() {
    not result.link.contains("higher") and not result.link.contains("lower")
  }

  claim if result.link.contains("higher") {
    passes_test(@first.reading.figure, @second.reading.figure, @level)
  }

  claim if result.link.contains("lower") {
    passes_test(@second.reading.figure, @first.reading.figure, @level)
  }

  Sentence {
    before: opening(@first, @shared_setting(), @style_for(@first)),
    link: link_for(@verdict),
    after: @closing(),
  }
}

table link_for(verdict: Verdict) -> Str {
  :higher     => "was higher than"
  :lower      => "was lower than"
  :too_close  => "was not clearly different from"
  :untestable => "can’t be tested against"
}

// Two figures that are said to differ get enough decimals to look different.
pub fn Comparison.style_for(self, cell: Cell) -> Style {
  if @verdict.is_clear()
      and @first.reading.figure.value() is some(a)
      and @second.reading.figure.value() is some(b) {
    return cell.reading.style.telling_apart(a, b)
  }

  cell.reading.style
}

// What the cells have in common is said once, at the start.
fn Comparison.shared_setting(self) -> List<Text> {
  setting(@first).filter(it => setting(@second).has(it))
}

fn opening(cell: Cell, shared: [Text], style: Style) -> Text {
  start = if shared.is_empty() { "The" } else { "In {shared.join(" in ")}, the" }
  "{start} {subject(cell)}{particulars(cell, shared, style)}"
}

// How a sentence opens that sets this cell against other places in its column.
pub fn opening_among_places(cell: Cell) -> Text {
  opening(cell, setting(cell)[1..], cell.reading.style)
}

fn Comparison.closing(self) -> Text {
  start = if subject(@first) == subject(@second) { "that" } else { "the {subject(@second)}" }
  ending = match @verdict {
    :higher | :lower => ", according to census survey estimates"
    :too_close => ", given the survey’s margins of error"
    :untestable => ""
  }

  "{start}{particulars(@second, @shared_setting(), @style_for(@second))}{ending}."
}

fn particulars(cell: Cell, shared: [Text], style: Style) -> Text {
  own = setting(cell).filter(it => not shared.has(it)).map(it => " in {it}")
  amount: Text = match cell.reading.figure {
    :known(estimate) => "about {style.value(estimate.value)}, ±{style.distance(estimate.margin)}"
    :no_margin(value) => "about {style.value(value)}, margin unknown"
    :missing(_) => "not available"
  }

  "{own.join("")} ({amount})"
}

fn setting(cell: Cell) -> List<Text> {
  period = cell.column.period
  when = if period.contains(" to ") { "the span from {period}" } else { period }
  if period.is_empty() { [cell.place.name] } else { [cell.place.name, when] }
}

fn subject(cell: Cell) -> Text {
  title = mid_sentence(cell.column.title)
  names_a_number = ["number", "total", "population", "estimate"].any(word => title.contains(word))
  if cell.column.unit != :count or cell.column.is_change() or names_a_number {
    title
  } else {
    "number of {title}"
  }
}
