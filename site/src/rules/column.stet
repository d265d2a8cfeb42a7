// Columns, and how a cell's figure is worked out from what was pasted.
import json { Json }
import ./area { Area, Members }
import ./figure { Figure }
import ./refusal { Refusal }
import ./written { Written }

pub table Unit | label: Str {
  count        | "Count"
  dollars      | "Dollars, such as a median"
  percent      | "Percentage"
  number       | "Other median or average"
  points       | "Percentage points"
}

pub Unit is Json

pub const pasted_units: List<Unit> = [:count, :dollars, :percent, :number]

pub table Step   | label: Str       | first_input: Str | second_input: Str {
  share          | "Share"          | "Part"           | "Whole"
  change         | "Change"         | "Earlier"        | "Later"
  percent_change | "Percent change" | "Earlier"        | "Later"
}

pub Step is Json

// `first` and `second` are the ids of other columns.
pub data Formula { step: Step, first: Size, second: Size }
pub Formula is Json

// Pasted figures are found by their area's key. A sum has the ids of its parts.
pub type Source = pasted(Map<Text, Figure>) | worked_out(Formula) | summed(List<Size>)
pub Source is Json

// A formula or a sum reads only older columns, so none can go round in a circle. `needs_its_unit`
// says that some of its margins would be misread in any other. Only a pasted column has a `label`,
// which is the title that its table first gave it.
pub data Column {
  key id: Size,
  title: Text,
  period: Text,
  unit: Unit,
  source: Source,
  needs_its_unit: Bool = false,
  label: Text = "",
}
  where match source {
    :pasted(_) => true
    :worked_out(formula) => formula.first < id and formula.second < id
    :summed(parts) => parts.size >= 2 and parts.all(part => part < id)
  }

pub Column is Json

pub fn Column.heading(self) -> Text { heading_of(@title, @period) }

pub fn heading_of(title: Str, period: Str) -> Text {
  if period.is_empty() { title } else { "{title}, {period}" }
}

pub fn Column.formula(self) -> Formula? {
  if @source is :worked_out(formula) { formula } else { none }
}

pub fn Column.is_pasted(self) -> Bool { @source is :pasted(_) }

pub fn Column.reads(self, id: Size) -> Bool {
  match @source {
    :pasted(_) => false
    :worked_out(formula) => formula.first == id or formula.second == id
    :summed(parts) => parts.has(id)
  }
}

pub fn Column.is_change(self) -> Bool { @formula() is some(formula) and formula.step != :share }

// Whatever is pasted or typed comes in through here. A worked-out column is left alone.
pub fn Column.write(edit self, area_key: Str, written: Written) {
  claim @unit == old @unit and @label == old @label
  claim fails == (written.is_a_percentage() and @unit is :count | :dollars)
  claim if fails { identical(self, old self) }
  claim if succeeds and @source is :pasted(figures) {
    identical(figures.get(area_key), some(written.in_unit(@unit)))
  }

  claim if succeeds {
    @needs_its_unit == (old @needs_its_unit or written.depends_on(@unit))
  }

  if written.is_a_percentage() and @unit is :count | :dollars {
    fail Refusal("A percentage can’t go into “{@heading()}”, whose figures are in another unit.")
  }

  figure = written.in_unit(@unit)
  if written.depends_on(@unit) { @needs_its_unit = true }
  if edit @source is :pasted(figures) { figures[area_key] = figure }
}

pub fn find(columns: [Column], id: Size) -> read Column? {
  columns.first_where(column => column.id == id)
}

// A combined row adds up its counts before any formula is applied. So its share is its total part
// over its total whole, and not an average of its areas' shares.
pub fn figure_for(columns: [Column], id: Size, members: Members) -> Figure {
  claim if result.has_value() { rests_on(columns, id, members).all(it => it.has_value()) }
  claim if result.has_margin() { rests_on(columns, id, members).all(it => it.has_margin()) }
  claim identical(result, meaning_of(columns, id, members))

  column = find(columns, id) else return :missing(:not_pasted)
  match column.source {
    :pasted(figures) => combined(members.areas.map(area => pasted_for(figures, area)), column.unit)
    :summed(parts) => {
      var terms = List<Figure>()
      for at, part in parts {
        spec under = parts_rest_on(columns, id, parts[..at], members)

        invariant identical(terms, meanings_of(columns, id, parts[..at], members))
        invariant if terms.all(it => it.has_value()) { under.all(it => it.has_value()) }
        invariant if terms.all(it => it.has_margin()) { under.all(it => it.has_margin()) }

        terms.push(figure_for(columns, part, members))
      }

      figure.total(terms)
    }
    :worked_out(formula) => {
      first = figure_for(columns, formula.first, members)
      second = figure_for(columns, formula.second, members)
      match formula.step {
        :share => figure.share(first, second)
        :change => figure.change(first, second)
        :percent_change => figure.percent_change(first, second)
      }
    }
  }
}

pub fn pasted_for(figures: Map<Text, Figure>, area: Area) -> Figure {
  claim if figures.has(area.key) {
    identical(some(result), figures.get(area.key))
  } else {
    not result.has_value()
  }

  figures.get(area.key) else :missing(:not_pasted)
}

// Two medians don't add up to a median, and nor do two percentages.
fn combined(parts: [Figure], unit: Unit) -> Figure {
  claim if parts.size > 1 and unit != :count { not result.has_value() }

  if parts is [only] { return only }
  if parts.is_empty() { return :missing(:not_pasted) }
  if unit == :count { figure.total(parts) } else { :missing(:not_addable) }
}

// Every pasted figure under a cell, through however many formulas and sums.
pub spec fn rests_on(columns: [Column], id: Size, members: Members) -> [Figure] {
  decreases (id, 1, 0)

  column = find(columns, id) else return [:missing(:not_pasted)]
  match column.source {
    :pasted(figures) => members.areas.map(area => pasted_for(figures, area))
    :summed(parts) => parts_rest_on(columns, id, parts, members)
    :worked_out(formula) =>
      rests_on(columns, formula.first, members) + rests_on(columns, formula.second, members)
  }
}

// The prover can't follow a recursion through `flat_map` here, so this takes one part at a time.
spec fn parts_rest_on(columns: [Column], sum: Size, parts: [Size], members: Members) -> [Figure] {
  require parts.all(part => part < sum)
  decreases (sum, 0, parts.size)

  last = parts.last() else return []
  parts_rest_on(columns, sum, parts[..parts.size - 1], members) + rests_on(columns, last, members)
}

// Which of figure.stet's formulas a cell gets, and with which inputs in which order.
spec fn meaning_of(columns: [Column], id: Size, members: Members) -> Figure {
  decreases (id, 1, 0)

  column = find(columns, id) else return :missing(:not_pasted)
  match column.source {
    :pasted(figures) => match members.areas.size {
      0 => :missing(:not_pasted)
      1 => pasted_for(figures, members.areas[0])
      _ if column.unit != :count => :missing(:not_addable)
      else => figure.total(members.areas.map(area => pasted_for(figures, area)))
    }
    :summed(parts) => figure.total(meanings_of(columns, id, parts, members))
    :worked_out(formula) => {
      a = meaning_of(columns, formula.first, members)
      b = meaning_of(columns, formula.second, members)
      match formula.step {
        :share => figure.share(a, b)
        :change => figure.change(a, b)
        :percent_change => figure.percent_change(a, b)
      }
    }
  }
}

spec fn meanings_of(columns: [Column], sum: Size, parts: [Size], members: Members) -> [Figure] {
  require parts.all(part => part < sum)
  decreases (sum, 0, parts.size)

  last = parts.last() else return []
  meanings_of(columns, sum, parts[..parts.size - 1], members) + [meaning_of(columns, last, members)]
}
