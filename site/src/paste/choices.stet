// What the reporter may change about a pasted table's columns before they join a sheet.
import ../rules/column { Unit }
import ./draft { Draft }
import ./pasted { Measure, Pasted }

// A census download can have hundreds of columns, of which a story needs a few.
pub const ticked_at_first = 12

pub data Choice { is_ticked: Bool, title: Text, period: Text, unit: Unit? }

// `columns` start out as the `guesses`. The usual period and unit go to those that have none.
pub type Choices {
  guesses: List<Choice> = [],
  pub columns: List<Choice> = [],
  pub usual_period: Text = "",
  pub usual_unit: Unit? = none,
}

pub fn Choices.new(draft: Draft) -> Choices {
  var choices = Choices {}
  choices.follow(draft)
  choices
}

// Her choices last for as long as the guesses are the same, as they usually are when she mends a
// figure. An edit that changes any column's guess, such as mending a typo in its heading, resets
// every column and the usual unit. A draft that can't be read yet resets nothing.
pub fn Choices.follow(edit self, draft: Draft) {
  :ready(pasted) = draft.stage else return
  fresh = List.filled_by(pasted.measures.size, at => {
    measure = pasted.measures[at]
    Choice {
      is_ticked: at < ticked_at_first,
      title: measure.title,
      period: measure.period,
      unit: measure.unit,
    }
  })

  if fresh != @guesses {
    @guesses = fresh
    @columns = fresh
    @usual_unit = none
  }
}

// This stays true once she has chosen, so that she can choose again.
pub fn Choices.asks_for_a_unit(self) -> Bool { @guesses.any(it => it.unit is none) }

pub fn Choices.tick_each(edit self, is_ticked: Bool) {
  for edit choice in @columns { choice.is_ticked = is_ticked }
}

pub fn Choices.measure_for(self, choice: Choice, as_read: Measure) -> Measure {
  period = if choice.period.is_blank() { @usual_period } else { choice.period }
  Measure { ..as_read, title: choice.title, period, unit: choice.unit else @usual_unit }
}

// The table with just its ticked columns, as she has set them.
pub fn Choices.applied_to(self, take pasted: Pasted) -> Pasted {
  var measures = List<Measure>()
  for at, choice in @columns {
    if choice.is_ticked { measures.push(@measure_for(choice, pasted.measures[at])) }
  }

  Pasted { ..pasted, measures }
}
