// The Census Bureau's formulas as the claims state them. They share nothing with figure.stet, and
// mustn't, or one slip would change both.
import ./figure { Estimate, Figure }

pub spec fn is_exactly(figure: Figure, value: F64, margin: F64) -> Bool {
  figure is :known(it) and identical(it.value, value) and identical(it.margin, margin)
}

// The claims that use these two say first that every part has its value, or its margin.
pub spec fn sum_of_values(parts: [Figure]) -> F64 {
  last = parts.last() else return 0.0
  sum_of_values(parts[..parts.size - 1]) + (last.value() else 0.0)
}

pub spec fn sum_of_squared_margins(parts: [Figure]) -> F64 {
  last = parts.last() else return 0.0
  margin = last.margin() else 0.0
  sum_of_squared_margins(parts[..parts.size - 1]) + margin * margin
}

// √(MOE₁² + MOE₂²)
pub spec fn difference_margin(a: Estimate, b: Estimate) -> F64 {
  (a.margin * a.margin + b.margin * b.margin).sqrt()
}

// √(MOEx² + (R × MOEy)²) ÷ Y, in points, where R is X ÷ Y.
pub spec fn ratio_margin(x: Estimate, y: Estimate) -> F64 {
  carried = x.value * y.margin / y.value
  100.0 * (x.margin * x.margin + carried * carried).sqrt() / y.value
}

// The same with a minus under the root, if that leaves more than rounding could.
pub spec fn proportion_margin(x: Estimate, y: Estimate) -> F64 {
  carried = x.value * y.margin / y.value
  if x.margin <= carried * (1.0 + 1e-9) { return ratio_margin(x, y) }
  100.0 * (x.margin * x.margin - carried * carried).sqrt() / y.value
}
