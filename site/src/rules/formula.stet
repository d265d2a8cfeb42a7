// Which formulas make sense, and what their columns are called.
import ./column { Column, Formula, Step, Unit }
import ./period
import ./refusal { Refusal }

pub fn can_read(step: Step, input: Column) -> Bool {
  if step == :share {
    input.unit == :count and not input.is_change()
  } else {
    not input.is_change()
  }
}

pub fn suggested_title(step: Step, first: Column) -> Text {
  subject = mid_sentence(first.title)
  match step {
    :share => "Share of {subject}"
    :change => "Change in {subject}"
    :percent_change => "Percent change in {subject}"
  }
}

pub fn new_column(id: Size, title: Str, step: Step, first: Column, second: Column) -> Column {
  if objection(step, first, second) is some(reason) { fail Refusal(reason) }

  Column {
    id,
    title: if title.is_blank() { suggested_title(step, first) } else { title.trim() },
    period: period_of(step, first.period, second.period),
    unit: unit_of(step, first.unit),
    source: :worked_out(Formula { step, first: first.id, second: second.id }),
  }
}

fn objection(step: Step, first: Column, second: Column) -> Str? {
  if first.id == second.id { return "Choose two different columns." }
  if first.is_change() or second.is_change() { return "A change can’t go into another formula." }
  if step == :share {
    if first.unit != :count or second.unit != :count { return "A share needs two counts." }
    are_dated = not first.period.is_empty() and not second.period.is_empty()
    if are_dated and first.period != second.period {
      return "The part and the whole have to be from the same period."
    }
  } else {
    if first.unit != second.unit { return "Those columns are in different units." }
    if period.is_after(first.period, second.period) {
      return "The earlier column has the later period. Swap them."
    }
  }

  none
}

table unit_of(step: Step, input: Unit) -> Unit {
  :change | :percent => :points
  :change | _        => input
  _       | _        => :percent
}

fn period_of(step: Step, first: Str, second: Str) -> Text {
  if step == :share {
    return if first.is_empty() { second } else { first }
  }

  if first == second { return first }
  if first.is_empty() or second.is_empty() { "" } else { "{first} to {second}" }
}

const proper_adjectives: List<Text> = [
  "African", "Alaska", "American", "Asian", "Black", "Chinese", "English", "Hispanic", "Latino",
  "Medicaid", "Medicare", "Mexican", "Native", "Pacific", "Spanish",
]

// A title as it reads inside a sentence. Initials and proper adjectives keep their capitals.
pub fn mid_sentence(title: Str) -> Text {
  word = title.cut(' ').0.cut('-').0
  is_ordinary = word.size > 1 and word[0] is 'A'..='Z' and word[1] is 'a'..='z'
  if not is_ordinary or proper_adjectives.has(word) { return title }
  title[..1].lower_ascii() + title[1..]
}

expect mid_sentence("Poverty rate") == "poverty rate" and mid_sentence("Écoles") == "Écoles"
expect mid_sentence("SNAP households") == "SNAP households"
expect mid_sentence("Spanish-speaking homes") == "Spanish-speaking homes"
