// The comparisons that are kept for the story. Only their cells are saved, and never their words,
// so a kept sentence is tested afresh whenever a figure or the level changes.
import ./desk
import ./picks
import ./rules/cell { Pair }
import ./rules/comparison { Comparison }
import ./rules/sheet { Sheet }

pub live findings = desk.sheet.kept.filter_map(pair => picks.finding_for(pair.first, pair.second))

pub fn has(comparison: Comparison) -> Bool { desk.sheet.kept.has(pair_of(comparison)) }

pub fn toggle(comparison: Comparison) {
  pair = pair_of(comparison)
  kept = if has(comparison) {
    desk.sheet.kept.filter(it => it != pair)
  } else {
    desk.sheet.kept + [pair]
  }

  desk.keep(Sheet { ..desk.sheet, kept })
}

fn pair_of(comparison: Comparison) -> Pair {
  Pair { first: comparison.first.id(), second: comparison.second.id() }
}
