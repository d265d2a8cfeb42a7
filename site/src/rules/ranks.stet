// Ranges of plausible ranks, where 1 is the highest figure.
import ./figure { Figure }
import ./significance { Level, judge }

pub data RankRange { best: Int, worst: Int, out_of: Int }

// Ranks the figure at one position among them all. It could stand on either side of any figure that
// the test can't tell it from. That includes the missing ones, since leaving those out would rank
// them last, as if they were zero.
pub fn rank_range(figures: [Figure], at: Size, level: Level) -> RankRange {
  require at < figures.size
  spec others = figures[..at] + figures[at + 1..]
  claim result.best == 1 + others.count(other => judge(figures[at], other, level) == :lower)
  claim result.worst
    == figures.size - others.count(other => judge(figures[at], other, level) == :higher)
  claim 1 <= result.best <= result.worst <= result.out_of and result.out_of == figures.size
  claim if not figures[at].has_margin() { result.best == 1 and result.worst == figures.size }

  var best = 1, worst: Int = figures.size
  for position, other in figures {
    if position == at { continue }
    match judge(figures[at], other, level) {
      :lower => best += 1
      :higher => worst -= 1
      :too_close | :untestable => {}
    }
  }

  RankRange { best, worst, out_of: figures.size }
}

pub fn RankRange.text(self) -> Text {
  if @best == @worst { ordinal(@best) } else { "{ordinal(@best)} to {ordinal(@worst)}" }
}

fn ordinal(number: Int) -> Text {
  ending = match (number % 100, number % 10) {
    (11..=13, _) => "th"
    (_, 1) => "st"
    (_, 2) => "nd"
    (_, 3) => "rd"
    else => "th"
  }

  "{number.with_commas()}{ending}"
}
