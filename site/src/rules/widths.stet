// The harm in a wrong margin is that a figure looks surer than what it's made of. These rule that
// out without looking at the formulas.
import ./figure { Estimate, Figure, change, percent_change, share, total }
import ./handbook { sum_of_squared_margins }

// A margin may fall short of a bound by this factor, which is room for rounding.
const nearly = 0.999_999_999

spec fn is_ordinary(number: F64) -> Bool { number == 0.0 or 1e-6 <= number <= 1e15 }

spec fn is_at_least(figure: Figure, bound: F64) -> Bool {
  figure is :known(estimate) and estimate.margin >= nearly * bound
}

pub proof fn a_total_is_no_surer_than_any_part(parts: [Figure], at: Size) {
  require at < parts.size
  require every part in parts { part is :known(it) and is_ordinary(it.margin) }
  claim parts[at] is :known(part) and is_at_least(total(parts), part.margin)

  squares_only_grow(parts)
  if parts[at] is :known(part) {
    root_undoes_square(part.margin, sum_of_squared_margins(parts))
  }
}

proof fn root_undoes_square(margin: F64, squares: F64) {
  require is_ordinary(margin), squares >= margin * margin
  claim squares.sqrt() >= nearly * margin
}

proof fn squares_only_grow(parts: [Figure]) {
  require every part in parts { part is :known(it) and is_ordinary(it.margin) }
  claim sum_of_squared_margins(parts) >= 0.0
  claim every part in parts {
    part is :known(it) and sum_of_squared_margins(parts) >= it.margin * it.margin
  }

  if parts.size > 0 { squares_only_grow(parts[..parts.size - 1]) }
}

pub proof fn a_change_is_no_surer_than_either_end(a: Estimate, b: Estimate) {
  require is_ordinary(a.margin), is_ordinary(b.margin)
  claim is_at_least(change(:known(a), :known(b)), a.margin)
  claim is_at_least(change(:known(a), :known(b)), b.margin)
}

pub proof fn a_percent_change_is_no_surer_than_its_later_end(a: Estimate, b: Estimate) {
  require is_ordinary(a.margin), is_ordinary(b.margin), is_ordinary(a.value), is_ordinary(b.value)
  require a.value > 0.0
  claim is_at_least(percent_change(:known(a), :known(b)), 100.0 * b.margin / a.value)
}

// A share can be surer than its part, since the two counts err together. But it's never exact.
pub proof fn a_share_of_a_sampled_part_is_not_exact(x: Estimate, y: Estimate) {
  require is_ordinary(x.margin), is_ordinary(y.margin), is_ordinary(x.value), is_ordinary(y.value)
  require x.margin > 0.0, x.value <= y.value, y.value > 0.0
  claim share(:known(x), :known(y)) is :known(it) and it.margin > 0.0
}
