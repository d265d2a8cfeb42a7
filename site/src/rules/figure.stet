// A figure is what one cell of the sheet knows, and this file is the arithmetic that carries
// margins from cell to cell. The formulas are the approximations in the Census Bureau's handbook,
// "Understanding and Using American Community Survey Data". Every margin is at 90% confidence.
import json { Json }
import ./handbook { is_exactly }

pub data Estimate { value: F64, margin: F64 }
pub Estimate is Json

// Why a cell has no number.
pub type Gap =
  | withheld
  | off_scale
  | unreadable
  | not_pasted
  | not_addable
  | no_base
  | not_a_part
  | overlapping

pub Gap is Json

// What isn't known has no number in it, so no sum can take it for zero.
pub type Figure = known(Estimate) | no_margin(F64) | missing(Gap)
pub Figure is Json

pub fn Figure.new(value: F64, margin: F64?) -> Figure {
  :known(Estimate { value, margin: margin else return :no_margin(value) })
}

pub fn Figure.value(self) -> F64? {
  claim (result is none) == (self is :missing(_))

  match self {
    :known(estimate) => estimate.value
    :no_margin(value) => value
    :missing(_) => none
  }
}

pub fn Figure.margin(self) -> F64? {
  claim (result is not none) == (self is :known(_))

  if self is :known(estimate) { estimate.margin } else { none }
}

pub fn Figure.has_value(self) -> Bool { self is not :missing(_) }
pub fn Figure.has_margin(self) -> Bool { self is :known(_) }

// The margin of the sum of two independent estimates, or of their difference.
pub fn joint_margin(a: F64, b: F64) -> F64 { (a * a + b * b).sqrt() }

pub fn total(parts: [Figure]) -> Figure {
  claim result.has_value() == every part in parts { part.has_value() }
  claim result.has_margin() == every part in parts { part.has_margin() }
  claim if result.value() is some(value) { identical(value, handbook.sum_of_values(parts)) }
  claim if result.margin() is some(margin) {
    identical(margin, handbook.sum_of_squared_margins(parts).sqrt())
  }

  var sum = 0.0, squares = 0.0, has_margins = true
  for at, part in parts {
    invariant if has_margins {
      identical(squares, handbook.sum_of_squared_margins(parts[..at]))
    }

    sum += (part.value() else return part)
    if part.margin() is some(margin) { squares += margin * margin } else { has_margins = false }
  }

  Figure(sum, if has_margins { squares.sqrt() } else { none })
}

// The part as a percentage of the whole that includes it.
pub fn share(part: Figure, whole: Figure) -> Figure {
  claim knows_no_more(result, part, whole)
  claim if result.has_value() and part.has_margin() and whole.has_margin() { result.has_margin() }
  claim if (part, whole) is (:known(x), :known(y)) and 0.0 <= x.value <= y.value and y.value > 0.0 {
    is_exactly(result, 100.0 * x.value / y.value, handbook.proportion_margin(x, y))
  }

  claim if (part.value(), whole.value()) is (some(x), some(y)) and (y <= 0.0 or x < 0.0 or x > y) {
    not result.has_value()
  }

  top = part.value() else return part
  base = whole.value() else return whole
  if base <= 0.0 { return :missing(:no_base) }
  if top < 0.0 or top > base { return :missing(:not_a_part) }

  Figure(100.0 * top / base, share_margin(part, whole))
}

// The same share, with the margin that it would have if its part and its whole erred independently.
pub fn independent_share(part: Figure, whole: Figure) -> Figure {
  claim knows_no_more(result, part, whole)
  claim if (part, whole) is (:known(x), :known(y)) and result.margin() is some(margin) {
    identical(margin, handbook.ratio_margin(x, y))
  }

  usual = share(part, whole)
  Figure(usual.value() else return usual, ratio_margin(part, whole))
}

pub fn change(earlier: Figure, later: Figure) -> Figure {
  claim result.has_value() == (earlier.has_value() and later.has_value())
  claim result.has_margin() == (earlier.has_margin() and later.has_margin())
  claim if (earlier, later) is (:known(a), :known(b)) {
    is_exactly(result, b.value - a.value, handbook.difference_margin(a, b))
  }

  from = earlier.value() else return earlier
  to = later.value() else return later
  Figure(to - from, change_margin(earlier, later))
}

pub fn percent_change(earlier: Figure, later: Figure) -> Figure {
  claim knows_no_more(result, earlier, later)
  claim if (earlier, later) is (:known(a), :known(b)) and a.value > 0.0 {
    is_exactly(result, 100.0 * (b.value - a.value) / a.value, handbook.ratio_margin(b, a))
  }

  claim if earlier.value() is some(a) and a <= 0.0 { not result.has_value() }

  from = earlier.value() else return earlier
  to = later.value() else return later
  if from <= 0.0 { return :missing(:no_base) }

  Figure(100.0 * (to - from) / from, ratio_margin(later, earlier))
}

pub proof fn a_missing_margin_changes_no_value(first: Figure, second: Figure, a: F64, b: F64) {
  require identical(first.value(), some(a)), identical(second.value(), some(b))
  claim identical(change(first, second).value(), some(b - a))
  claim if a > 0.0 {
    identical(percent_change(first, second).value(), some(100.0 * (b - a) / a))
  }

  claim if 0.0 <= a <= b and b > 0.0 {
    identical(share(first, second).value(), some(100.0 * a / b))
  }
}

// An answer has a value, or a margin, only if both of its inputs have one.
pub spec fn knows_no_more(answer: Figure, a: Figure, b: Figure) -> Bool {
  (if answer.has_value() { a.has_value() and b.has_value() })
    and (if answer.has_margin() { a.has_margin() and b.has_margin() })
}

// The formula for a share subtracts under its root. When that leaves less than nothing, the
// handbook turns to the wider formula for a ratio. This does so at exactly nothing too, since a
// sample of 80 people out of 80 doesn't show that the share is 100% with no error. Rounding can
// leave a hair where there should be nothing, so that counts as nothing too.
pub fn needs_ratio_formula(part: Estimate, whole: Estimate) -> Bool {
  part.margin <= scaled_margin(part, whole) * (1.0 + 1e-9)
}

fn scaled_margin(top: Estimate, base: Estimate) -> F64 { top.value * base.margin / base.value }

fn share_margin(part: Figure, whole: Figure) -> F64? {
  (:known(top), :known(base)) = (part, whole) else return none
  if needs_ratio_formula(top, base) { return ratio_margin(part, whole) }

  scaled = scaled_margin(top, base)
  100.0 * (top.margin * top.margin - scaled * scaled).sqrt() / base.value
}

fn ratio_margin(numerator: Figure, denominator: Figure) -> F64? {
  (:known(top), :known(base)) = (numerator, denominator) else return none
  100.0 * joint_margin(top.margin, scaled_margin(top, base)) / base.value
}

fn change_margin(earlier: Figure, later: Figure) -> F64? {
  joint_margin(try earlier.margin(), try later.margin())
}
