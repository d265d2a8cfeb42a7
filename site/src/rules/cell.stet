// One cell of the sheet, and how far its figure can be trusted.
import json { Json }
import ./amounts { Style }
import ./area { Members, have_separate_names }
import ./column { Column, Formula, figure_for, rests_on }
import ./figure { Figure }
import ./place { Place, PlaceId }
import ./sheet { Sheet }
import ./significance { Verdict, judge, passes_test, published_z }

pub data CellId { place: PlaceId, column: Size }
pub CellId is Json

pub data Pair { first: CellId, second: CellId }
pub Pair is Json

// From best to worst.
pub table Trust | label: Str {
  steady        | "Steady"
  rough         | "Rough"
  shaky         | "Shaky"
  unknown       | "No margin"
}

// The limits on the standard error, as a percentage of the estimate.
pub const rough_above = 15
pub const shaky_above = 30

pub fn trust_in(figure: Figure) -> Trust {
  claim (result == :unknown) == not figure.has_margin()

  :known(estimate) = figure else return :unknown
  error = 100.0 * estimate.margin / published_z
  if error > F64(shaky_above) * estimate.value.abs() { return :shaky }
  if error > F64(rough_above) * estimate.value.abs() { :rough } else { :steady }
}

// Only a change has a `trend`, which says how its later figure stands against its earlier one.
// No other file can make a Reading or a Cell, so all that's drawn has been through these claims.
pub type Reading {
  pub readonly figure: Figure,
  pub readonly style: Style,
  pub readonly trust: Trust,
  pub readonly trend: Verdict?,
}

// A change near zero can be very precise, so its error isn't weighed against its own size. It gets
// the trust of its weaker end, and the verdict that picking its two ends would.
pub fn Reading.new(sheet: Sheet, place: Place, column: Column) -> Reading {
  claim identical(result.figure, place.figure(sheet, column.id))
  claim result.style.unit == column.unit
  claim if result.trend is some(trend) and trend.is_clear() {
    column.formula() is some(formula) and {
      (from, to) = (place.figure(sheet, formula.first), place.figure(sheet, formula.second))
      if trend == :higher {
        passes_test(to, from, sheet.level)
      } else {
        passes_test(from, to, sheet.level)
      }
    }
  }

  figure = place.figure(sheet, column.id)
  style = Style.usual(column.unit, is_signed: column.is_change()).fitting(figure.margin())
  if column.is_change() and figure.has_value() and column.formula() is some(formula) {
    (earlier, later) = (place.figure(sheet, formula.first), place.figure(sheet, formula.second))
    trust = weaker(trust_in(earlier), trust_in(later))
    return Reading { figure, style, trust, trend: judge(later, earlier, sheet.level) }
  }

  Reading { figure, style, trust: trust_in(figure), trend: none }
}

fn weaker(a: Trust, b: Trust) -> Trust {
  if Int(a) > Int(b) { a } else { b }
}

pub fn Reading.is_dimmed(self) -> Bool { @trust is :shaky | :unknown or @trend == :too_close }

pub fn Reading.value_text(self) -> Text {
  claim if not @figure.has_value() { not result.bytes.any(it => it.is_digit()) }

  match @figure {
    :known(estimate) => @style.value(estimate.value)
    :no_margin(value) => @style.value(value)
    :missing(gap) => amounts.gap_label(gap)
  }
}

pub fn Reading.margin_text(self) -> Text {
  claim if not @figure.has_margin() { not result.bytes.any(it => it.is_digit()) }

  match @figure {
    :known(estimate) => "±{@style.distance(estimate.margin)}"
    :no_margin(_) => "no margin"
    :missing(_) => ""
  }
}

pub type Cell {
  pub readonly place: Place,
  pub readonly column: Column,
  pub readonly reading: Reading,
}

pub fn Cell.find(sheet: Sheet, places: [Place], id: CellId) -> Cell? {
  claim (result is not none)
    == (places.any(it => it.id == id.place) and sheet.columns.any(it => it.id == id.column))
  claim if result is some(cell) {
    cell.place.id == id.place
      and places.has(cell.place)
      and cell.column.id == id.column
      and identical(cell.reading.figure, cell.place.figure(sheet, id.column))
  }

  claim if result is some(cell) and cell.reading.figure.has_margin() { cell.is_sound(sheet) }

  place = try places.first_where(it => it.id == id.place)
  column = try sheet.column(id.column)
  Cell { place, column, reading: Reading(sheet, place, column) }
}

// Its figure is the sheet's own, none of its areas is named as inside another, and every pasted
// figure under it has a value and a margin.
pub spec fn Cell.is_sound(self, sheet: Sheet) -> Bool {
  identical(@reading.figure, figure_for(sheet.columns, @column.id, @place.members))
    and have_separate_names(@place.members.areas)
    and rests_on(sheet.columns, @column.id, @place.members).all(it => it.has_margin())
}

pub fn Cell.id(self) -> CellId { CellId { place: @place.id, column: @column.id } }

// The later and the earlier cell of a change.
pub fn Cell.ends(self) -> (CellId, CellId)? {
  if not @column.is_change() { return none }

  formula = try @column.formula()
  (
    CellId { place: @place.id, column: formula.second },
    CellId { place: @place.id, column: formula.first },
  )
}

// The same place's cell in each part of a sum.
pub fn Cell.parts(self, sheet: Sheet) -> List<Cell> {
  :summed(ids) = @column.source else return []
  places = [@place]
  ids.filter_map(id => Cell.find(sheet, places, CellId { place: @place.id, column: id }))
}

// The areas that leave a combined cell without its figure or its margin.
pub fn Cell.areas_lacking(self, sheet: Sheet) -> List<Text> {
  if @place.tier != :neighborhood { return [] }
  if @place.clash is some((wide, narrow)) { return [wide.name, narrow.name] }

  lacking = @place.members.areas.filter(area => {
    own = figure_for(sheet.columns, @column.id, Members.covering([area]))
    match @reading.figure {
      :known(_) => false
      :no_margin(_) => own is :no_margin(_)
      :missing(_) => own == @reading.figure
    }
  })

  lacking.map(area => Text(area.short_name()))
}
