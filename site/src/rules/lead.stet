// The sentence on the place at one end of a chart of ranks.
import ./cautions { for_clear_lead, for_unclear_lead, sign_caution }
import ./cell { Cell, CellId }
import ./comparison { Comparison, Sentence, opening_among_places }
import ./finding { Ruling, with_cautions }
import ./league { End, League }
import ./place { Place }
import ./sheet { Sheet }
import ./significance { judge, passes_test }

// Heading a chart doesn't make a place the highest. If another might be, `doubt` compares the two.
pub type Lead {
  leader: Cell,
  end: End,
  doubt: Comparison?,
  heading: Text,
  is_of_two: Bool,
  pub readonly cautions: List<Text>,
}
  // A reader would take the "highest" of several falls for the steepest.
  claim if @doubt is none
      and @leader.column.is_change()
      and @leader.reading.figure.value() is some(change)
      and change < 0.0 {
        @cautions.has(sign_caution)
      }

pub fn Lead.find(
  sheet: Sheet,
  places: [Place],
  column_id: Size,
  league: League,
  end: End,
) -> Lead? {
  spec is_current =
    league.is_from(sheet, places, column_id) and sheet.columns.any(it => it.id == column_id)
  claim if is_current {
    (result is not none)
      == (places.count(it => it.tier == league.tier) >= 2
        and places.any(it => it.tier == league.tier and it.figure(sheet, column_id).has_value()))
  }

  claim if is_current and result is some(lead) {
    lead.end == end
      and is_charted(lead.leader, sheet, places, column_id, league)
      and lead.leader.reading.figure.has_value()
  }

  // A place is never put ahead of one that it doesn't pass against, which takes two margins.
  claim if is_current and result is some(lead) and lead.doubt is none {
    every place in places {
      if place.tier == league.tier and place != lead.leader.place {
        (own, other) = (lead.leader.reading.figure, place.figure(sheet, column_id))
        match end {
          :highest => passes_test(own, other, sheet.level)
          :lowest => passes_test(other, own, sheet.level)
        }
      }
    }
  }

  claim if is_current and result is some(lead) and lead.doubt is some(doubt) {
    identical(doubt.first, lead.leader)
      and is_charted(doubt.second, sheet, places, column_id, league)
      and doubt.level == sheet.level
      and judge(doubt.first.reading.figure, doubt.second.reading.figure, sheet.level) != end.verdict
  }

  if league.positions.size < 2 { return none }

  at = try league.leader(end)
  leader = try cell_of(sheet, places[league.positions[at]], column_id)
  var doubt: Comparison? = none
  cautions = if league.rival(at, end) is some(other) {
    rival = try cell_of(sheet, places[league.positions[other]], column_id)
    doubt = Comparison(leader, rival, sheet.level)
    for_unclear_lead(sheet, leader, rival)
  } else {
    others = places.filter(it => it.tier == league.tier and it.id != leader.place.id)
    for_clear_lead(sheet, leader, others, end.verdict)
  }

  Lead {
    leader,
    end,
    doubt,
    heading: league.heading(),
    is_of_two: league.positions.size == 2,
    cautions,
  }
}

spec fn is_charted(
  cell: Cell,
  sheet: Sheet,
  places: [Place],
  column_id: Size,
  league: League,
) -> Bool {
  places.has(cell.place)
    and cell.place.tier == league.tier
    and cell.column.id == column_id
    and identical(cell.reading.figure, cell.place.figure(sheet, column_id))
}

fn cell_of(sheet: Sheet, place: Place, column_id: Size) -> Cell? {
  Cell.find(sheet, [place], CellId { place: place.id, column: column_id })
}

pub fn Lead.sentence(self) -> Sentence {
  claim (result.link is "was the highest" | "was the higher")
    == (@doubt is none and @end == :highest)
  claim (result.link is "was the lowest" | "was the lower") == (@doubt is none and @end == :lowest)
  claim if @doubt is some(comparison) { result.link == comparison.sentence().link }

  if @doubt is some(comparison) {
    compared = comparison.sentence()
    return Sentence {
      ..compared,
      after: "{compared.after.cut_last('.').0}, so it’s unclear which of the {@heading} ranks {@end.rank}.",
    }
  }

  Sentence {
    before: opening_among_places(@leader),
    link: "was the {if @is_of_two { @end.of_two } else { @end.of_many }}",
    after: "of the {@heading}, according to census survey estimates.",
  }
}

pub fn Lead.ruling(self) -> Ruling {
  claim if not @cautions.is_empty() { result != :solid }

  Ruling(@doubt?.verdict else @end.verdict, @cautions)
}

pub fn Lead.text(self) -> Text {
  claim result.starts_with(@sentence().text())
  claim if not @cautions.is_empty() { result.ends_with("{@cautions.join(" ")}]") }

  with_cautions(@sentence(), @cautions)
}
