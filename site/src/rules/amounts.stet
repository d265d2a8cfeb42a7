// How numbers are written. The sentences are American English, so their numbers are too.
import ./column { Unit }
import ./figure { Gap }

// `is_signed` puts a plus before a rise.
pub data Style { unit: Unit, places: Int, is_signed: Bool = false }

const most_places = 6

pub fn Style.usual(unit: Unit, is_signed: Bool = false) -> Style {
  places = match unit {
    :count | :dollars => 0
    :percent | :points => 1
    :number => 2
  }

  Style { unit, places, is_signed }
}

// Adds decimals until two different numbers look different.
pub fn Style.telling_apart(self, a: F64, b: F64) -> Style {
  for places in @places..=most_places {
    finer = Style { ..self, places }
    if finer.value(a) != finer.value(b) { return finer }
  }

  self
}

// Adds the decimals that a margin needs not to read as zero. Its value is written with them too, so
// that it's never rounded by more than the margin.
pub fn Style.fitting(self, margin: F64?) -> Style { @telling_apart(margin else return self, 0.0) }

// With no commas or unit, for a calculator or a spreadsheet. A whole number needs no decimals.
pub fn plain(number: F64, margin: F64?, usual_places: Int) -> Text {
  if number == number.round() { return number.to_fixed(0) }
  number.to_fixed(Style { unit: :number, places: usual_places }.fitting(margin).places)
}

// Such as "$52,100", "31.2%" or "+4.0 points".
pub fn Style.value(self, number: F64) -> Text {
  size = digits(number.abs(), @places)
  is_zero = size == digits(0.0, @places)
  sign = if is_zero { "" } else if number < 0.0 { "−" } else if @is_signed { "+" } else { "" }
  match @unit {
    :count | :number => "{sign}{size}"
    :dollars => "{sign}${size}"
    :percent => "{sign}{size}%"
    :points => "{sign}{size} points"
  }
}

// A margin or a gap. Between percentages that's in points, and it's never rounded down to nothing.
pub fn Style.distance(self, number: F64) -> Text {
  unit: Unit = if @unit == :percent { :points } else { @unit }
  Style { unit, places: @places }.fitting(number).value(number)
}

fn digits(size: F64, places: Int) -> Text {
  fixed = size.to_fixed(places)
  (whole, fraction) = fixed.cut('.')
  grouped = whole.to_int()?.with_commas() else Text(whole)
  if fraction is some(decimals) { "{grouped}.{decimals}" } else { grouped }
}

const most_listed = 5

pub fn listed(names: [Text]) -> Text {
  if names.size <= most_listed { return names.join(", ") }
  "{names[..most_listed].join(", ")} and {names.size - most_listed} more"
}

pub table gap_label(gap: Gap) -> Str {
  :withheld    => "withheld"
  :off_scale   => "off scale"
  :unreadable  => "unreadable"
  :not_pasted  => "no data"
  :not_addable => "can’t add"
  :no_base     => "no base"
  :not_a_part  => "not a share"
  :overlapping => "may overlap"
}

pub table gap_reason(gap: Gap) -> Str {
  :withheld    => "An estimate was withheld or left blank. That isn’t the same as zero."
  :off_scale   => "The survey says only that a median is beyond the end of its scale."
  :unreadable  => "What was pasted couldn’t be read as a number."
  :not_pasted  => "The table for this column had no row for an area."
  :not_addable => "Medians, averages and percentages can’t be added across areas. Only counts can."
  :no_base     => "This would mean dividing by a figure of zero or less."
  :not_a_part  => "The part is negative or larger than the whole, so it can’t be a share of it."
  :overlapping => "Going by their names, one of its areas may include another. Take one out."
}

expect Style.usual(:dollars).value(-52_100.4) == "−$52,100"

expect [4.0, -0.01].map(it => Style.usual(:points, is_signed: true).value(it))
  == ["+4.0 points", "0.0 points"]

expect [2.0, 0.02, 0.0].map(it => Style.usual(:percent).distance(it))
  == ["2.0 points", "0.02 points", "0.0 points"]

expect Style.usual(:percent).telling_apart(12.31, 12.34).value(12.31) == "12.31%"
expect listed(["a", "b", "c", "d", "e", "f", "g"]) == "a, b, c, d, e and 2 more"
