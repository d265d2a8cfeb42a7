// The places that are ranked against each other in one column.
import ./cell { Cell }
import ./figure { Figure }
import ./place { Place }
import ./ranks { RankRange, rank_range }
import ./sheet { Sheet }
import ./significance { Level, Verdict, judge }
import ./tier { Tier }

// An end of a league. A place has to get the `verdict` against every other to be said to hold it.
pub table End | label: Str | verdict: Verdict | of_many: Str | of_two: Str | rank: Str {
  highest     | "Highest"  | :higher          | "highest"    | "higher"    | "first"
  lowest      | "Lowest"   | :lower           | "lowest"     | "lower"     | "last"
}

// `positions` are in the sheet's list of places, and run from the highest figure down.
pub type League {
  pub readonly tier: Tier,
  pub readonly positions: List<Size>,
  figures: List<Figure>,
  level: Level,
}

pub fn League.new(sheet: Sheet, places: [Place], column_id: Size, tier: Tier) -> League {
  claim result.level == sheet.level and result.figures.size == result.positions.size
  claim result.positions.size == places.count(place => place.tier == tier)
  claim every position, place in places {
    if place.tier == tier { result.positions.has(position) }
  }

  claim every at, position in result.positions {
    position < places.size
      and places[position].tier == tier
      and identical(result.figures[at], places[position].figure(sheet, column_id))
  }

  var entries = List<(Size, Figure)>()
  for position, place in places {
    invariant every entry in entries {
      entry.0 < places.size
        and places[entry.0].tier == tier
        and identical(entry.1, places[entry.0].figure(sheet, column_id))
    }

    invariant every done in 0..position {
      if places[done].tier == tier { entries.any(entry => entry.0 == done) }
    }

    if place.tier == tier { entries.push((position, place.figure(sheet, column_id))) }
  }

  entries.sort_with((a, b) => is_listed_before(a.1, b.1))
  League {
    tier,
    positions: entries.map(it => it.0),
    figures: entries.map(it => it.1),
    level: sheet.level,
  }
}

// It has every place of its tier and no other, with the sheet's own figures and level.
pub spec fn League.is_from(self, sheet: Sheet, places: [Place], column_id: Size) -> Bool {
  has_all = every position, place in places {
    if place.tier == @tier { @positions.has(position) }
  }

  has_all
    and @level == sheet.level
    and @figures.size == @positions.size
    and @positions.size == places.count(place => place.tier == @tier)
    and every at, position in @positions {
      position < places.size
        and places[position].tier == @tier
        and identical(@figures[at], places[position].figure(sheet, column_id))
    }
}

fn is_listed_before(a: Figure, b: Figure) -> Bool {
  value = a.value() else return false
  value > (b.value() else return true)
}

pub fn leagues(sheet: Sheet, places: [Place], column_id: Size) -> List<League> {
  claim every league in result { league.is_from(sheet, places, column_id) }

  var found = List<League>()
  for place in places {
    if not found.any(it => it.tier == place.tier) {
      found.push(League(sheet, places, column_id, place.tier))
    }
  }

  found
}

// Each range takes a pass over the league, so it's only worked out for a row that's showing.
pub fn League.range_at(self, at: Size) -> RankRange {
  claim result == rank_range(@figures, at, @level)

  rank_range(@figures, at, @level)
}

pub fn League.heading(self) -> Text { @positions.size.with_noun(@tier.noun()) }

// The places with no figure are listed last, but that doesn't make them the lowest.
pub fn League.leader(self, end: End) -> Size? {
  match end {
    :highest => @figures.find_where(it => it.has_value())
    :lowest => @figures.find_last_where(it => it.has_value())
  }
}

// The nearest to the leader of those that might hold its end instead. That needn't be the next in
// the list, since one further off may have a wider margin, or none.
pub fn League.rival(self, leader: Size, end: End) -> Size? {
  require leader < @figures.size
  claim (result is none) == every at, figure in @figures {
    at == leader or judge(@figures[leader], figure, @level) == end.verdict
  }

  claim if result is some(at) {
    at < @figures.size
      and at != leader
      and judge(@figures[leader], @figures[at], @level) != end.verdict
  }

  var unbeaten = List<Size>()
  for at, figure in @figures {
    if at != leader and judge(@figures[leader], figure, @level) != end.verdict { unbeaten.push(at) }
  }

  match end {
    :highest => unbeaten.first()
    :lowest => unbeaten.last_where(at => @figures[at].has_value()) else try unbeaten.first()
  }
}

pub fn League.count_untestable(self) -> Int { @figures.count(it => not it.has_margin()) }

pub fn range_of(cell: Cell, sheet: Sheet, places: [Place]) -> RankRange? {
  league = League(sheet, places, cell.column.id, cell.place.tier)
  league.range_at(try league.positions.find_where(it => places[it].id == cell.place.id))
}
