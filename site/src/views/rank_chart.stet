// Each place's range of plausible ranks, as a bar from its best rank to its worst, under a
// sentence on the place at one end.
import icons { Icon }
import ../desk
import ../grid_state
import ../rules/cell { Reading }
import ../rules/column { Column }
import ../rules/lead { Lead }
import ../rules/league { End, League, leagues }
import ../rules/place { Place }
import ../rules/ranks { RankRange }
import ../story
import ./compare { StampedSentence }

pub view RanksPanel() {
  if story.ranked_column is some(id) and desk.sheet.column(id) is some(column) {
    <label>
      "Rank by"
      <select value={id} on.change={story.show_ranks(value)}>
        for option in grid_state.columns { <option value="{option.id}">{option.heading()}</option> }
      </select>
      <small>
        "1st is the largest figure. A bar covers every rank that the {desk.sheet.level.percent}% test can’t rule out."
      </small>
    </label>
    <EndChooser/>
    for at, league in leagues(desk.sheet, desk.places, id) key at {
      <LeagueChart league={league} column={column}/>
    }
  } else {
    <p class="muted">"There’s no column to rank yet."</p>
  }
}

view EndChooser() {
  <div class="row">
    <span id="end-label" class="muted">"Write about the"</span>
    <div class="segmented" role="group" aria-labelledby="end-label">
      for end in End.all {
        <button aria-pressed={story.ranked_end == end} on.click={story.show_end(end)}>
          {end.label}
        </button>
      }
    </div>
  </div>
}

view LeagueChart(league: League, column: Column) {
  untestable = league.count_untestable()

  <section class="league" aria-label={league.heading()}>
    <h2>{league.heading()}</h2>
    <LeadText league={league} column_id={column.id}/>
    if untestable > 0 {
      <p class="muted">
        "{untestable} with no figure or no margin could be anywhere, which widens every range."
      </p>
    }
    <ul>
      for at, position in league.positions key position row_height 40 {
        place = desk.places.get(position) else continue
        <RankRow place={place} column={column} range={league.range_at(at)}/>
      }
    </ul>
  </section>
}

view LeadText(league: League, column_id: Size) {
  lead = Lead.find(desk.sheet, desk.places, column_id, league, story.ranked_end) else return

  <div class="lead">
    <StampedSentence ruling={lead.ruling()} sentence={lead.sentence()} cautions={lead.cautions}/>
    <div class="row tools">
      <button class="small" on.click={compare.copy_text(lead.text())}>
        <Icon name={icons.clipboard}/>"Copy"
      </button>
    </div>
  </div>
}

view RankRow(place: Place, column: Column, range: RankRange) {
  reading = Reading(desk.sheet, place, column)
  slot = 100.0 / F64(range.out_of)

  <li class="rank" class.unknown={not reading.figure.has_margin()} data-ranked={place.name}>
    <span class="name">
      {place.name} " "
      <small class.dimmed={reading.is_dimmed()}>
        <span class="value">{reading.value_text()}</span>
      </small>
    </span>
    <svg width="100%" height="12" aria-hidden="true">
      <rect class="track" width="100%" y="5" height="2"/>
      <rect
        class="bar"
        x="{(slot * F64(range.best - 1)).round_to(2)}%"
        width="{(slot * F64(range.worst - range.best + 1)).round_to(2)}%"
        height="12"
        rx="6"
      />
    </svg>
    <span class="range">{range.text()}</span>
  </li>
}
