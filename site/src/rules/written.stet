// A figure as it was written, before its column's unit says whether its margin can be used.
import ./column { Unit }
import ./figure { Figure }

// What a number is written with. `relative` is for a margin that's a share of its own estimate.
pub type Mark = bare | percent | dollars | relative

// `figure` is private, so the only way to its margin is to name a unit.
pub type Written { figure: Figure, estimate_mark: Mark, margin_mark: Mark }

pub fn Written.new(figure: Figure, estimate_mark: Mark, margin_mark: Mark) -> Written {
  Written { figure, estimate_mark, margin_mark }
}

// Beside a count of 1,000, a margin of 15% may mean ±150, or may have come from a column of
// percentages. It never means ±15, so it's left out and not guessed at.
pub fn Written.in_unit(self, unit: Unit) -> Figure {
  claim identical(result.value(), @figure.value())
  claim if result.has_margin() { identical(result, @figure) }
  claim if @margin_mark == :bare { identical(result, @figure) }

  // A percentage is never the margin of anything but a percentage, and likewise dollars.
  claim if result.has_margin() and @margin_mark == :percent {
    @estimate_mark == :percent or (@estimate_mark == :bare and unit == :percent)
  }

  claim if result.has_margin() and @margin_mark == :dollars {
    @estimate_mark == :dollars or (@estimate_mark == :bare and unit == :dollars)
  }

  claim if @margin_mark == :relative { not result.has_margin() }

  :known(estimate) = @figure else return @figure
  if fits(@margin_mark, @estimate_mark, unit) { @figure } else { :no_margin(estimate.value) }
}

table fits(margin: Mark, estimate: Mark, unit: Unit) -> Bool {
  :bare    | _        | _        => true
  :percent | :percent | _        => true
  :percent | :bare    | :percent => true
  :dollars | :dollars | _        => true
  :dollars | :bare    | :dollars => true
  _        | _        | _        => false
}

pub fn Written.is_a_percentage(self) -> Bool { @estimate_mark == :percent }

pub fn Written.loses_margin_in(self, unit: Unit) -> Bool {
  @figure.has_margin() and not @in_unit(unit).has_margin()
}

// Whether it has a margin in this unit that it wouldn't have in another, as "12.5 ±1.2%" does.
pub fn Written.depends_on(self, unit: Unit) -> Bool {
  claim every other: Unit {
    if @in_unit(unit).has_margin() and not @in_unit(other).has_margin() { result }
  }

  @in_unit(unit).has_margin() and @estimate_mark == :bare and @margin_mark != :bare
}
