// The sentence on the place at one end of a chart of ranks.
import ./cell { Cell, CellId }
import ./comparison { Comparison, Sentence, opening_among_places }
import ./finding { Ruling, cautions_against_all, cautions_in_doubt, with_cautions }
import ./league { End, League }
import ./place { Place }
import ./sheet { Sheet }

// Heading a chart doesn't make a place the highest. If another might be, `doubt` compares the two.
pub type Lead {
  leader: Cell,
  end: End,
  doubt: Comparison?,
  heading: Text,
  is_of_two: Bool,
  pub readonly cautions: List<Text>,
}

pub fn Lead.find(
  sheet: Sheet,
  places: [Place],
  column_id: Size,
  league: League,
  end: End,
) -> Lead? {
  if league.positions.size < 2 { return none }

  at = try league.leader(end)
  leader = try cell_of(sheet, places[league.positions[at]], column_id)
  var doubt: Comparison? = none
  cautions = if league.rival(at, end) is some(other) {
    rival = try cell_of(sheet, places[league.positions[other]], column_id)
    doubt = Comparison(leader, rival, sheet.level)
    cautions_in_doubt(sheet, leader, rival)
  } else {
    others = places.filter(it => it.tier == league.tier and it.id != leader.place.id)
    cautions_against_all(sheet, leader, others, end.verdict)
  }

  Lead {
    leader,
    end,
    doubt,
    heading: league.heading(),
    is_of_two: league.positions.size == 2,
    cautions,
  }
}

fn cell_of(sheet: Sheet, place: Place, column_id: Size) -> Cell? {
  Cell.find(sheet, [place], CellId { place: place.id, column: column_id })
}

pub fn Lead.sentence(self) -> Sentence {
  if @doubt is some(comparison) {
    compared = comparison.sentence()
    return Sentence {
      ..compared,
      after: "{compared.after.cut_last('.').0}, so it’s unclear which of the {@heading} ranks {@end.rank}.",
    }
  }

  Sentence {
    before: opening_among_places(@leader),
    link: "was the {if @is_of_two { @end.of_two } else { @end.of_many }}",
    after: "of the {@heading}, according to census survey estimates.",
  }
}

pub fn Lead.ruling(self) -> Ruling { Ruling(@doubt?.verdict else @end.verdict, @cautions) }

pub fn Lead.text(self) -> Text { with_cautions(@sentence(), @cautions) }
