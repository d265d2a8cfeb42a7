// The significance test. Every "higher" and "lower" on the page, and every rank, comes from
// `judge`.
import json { Json }
import ./figure { Estimate, Figure, joint_margin }

pub table Level | percent: Int | z: F64 {
  ninety        | 90           | 1.645
  ninety_five   | 95           | 1.960
  ninety_nine   | 99           | 2.576
}

pub Level is Json

// The Census Bureau publishes margins that are this many standard errors wide.
pub const published_z = 1.645

pub type Verdict = higher | lower | too_close | untestable

pub fn Verdict.is_clear(self) -> Bool { self is :higher | :lower }

// How far apart two estimates have to be. Exceeding this is the same as passing a two-sided z-test.
pub fn needed_gap(a: Estimate, b: Estimate, level: Level) -> F64 {
  joint_margin(a.margin, b.margin) * (level.z / published_z)
}

// Says how `a` stands against `b`.
pub fn judge(a: Figure, b: Figure, level: Level) -> Verdict {
  claim if result == :higher { passes_test(a, b, level) }
  claim if result == :lower { passes_test(b, a, level) }
  claim if passes_test(a, b, level) and not is_a_tie(a, b, level) { result == :higher }
  claim if passes_test(b, a, level) and not is_a_tie(b, a, level) { result == :lower }
  claim (result == :untestable) == not (a.has_margin() and b.has_margin())

  (:known(first), :known(second)) = (a, b) else return :untestable
  if clearly_exceeds(first, second, level) { return :higher }
  if clearly_exceeds(second, first, level) { :lower } else { :too_close }
}

// In floating point, 10.3 − 9.8 can be a hair over 0.5. A gap that passes by so little is a tie.
fn clearly_exceeds(high: Estimate, low: Estimate, level: Level) -> Bool {
  gap = high.value - low.value
  needed = needed_gap(high, low, level)
  gap > needed and not gap.is_near(needed, 1e-12 * (1.0 + high.value.abs() + low.value.abs()))
}

// The test as the claims state it, which shares nothing with the code above.
pub spec fn passes_test(high: Figure, low: Figure, level: Level) -> Bool {
  (:known(a), :known(b)) = (high, low) else return false
  a.value - b.value > hurdle(a, b, level)
}

// Whether the gap is the hurdle, but for rounding.
spec fn is_a_tie(high: Figure, low: Figure, level: Level) -> Bool {
  (:known(a), :known(b)) = (high, low) else return false
  (a.value - b.value).is_near(hurdle(a, b, level), 1e-12 * (1.0 + a.value.abs() + b.value.abs()))
}

spec fn hurdle(a: Estimate, b: Estimate, level: Level) -> F64 {
  critical = match level {
    :ninety => 1.645
    :ninety_five => 1.960
    :ninety_nine => 2.576
  }

  (a.margin * a.margin + b.margin * b.margin).sqrt() * (critical / 1.645)
}
