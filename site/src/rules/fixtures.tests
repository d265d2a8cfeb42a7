// Small sheets whose answers are easy to work out by hand, and ways to read a sheet's sentences.
import ../paste/bureau { Line, line }
import ../paste/pasted { Pasted }
import ./area { Area }
import ./cell { Cell, CellId }
import ./column { Formula }
import ./finding { Finding }
import ./lead { Lead }
import ./league { End, leagues }
import ./place { places_in }
import ./sheet { Sheet }

pub const small_table = """
  Area,Poor people 2018,Poor people 2023,Residents 2023,Median rent 2018,Median rent 2023
  Ash,200 ±20,300 ±30,1000 ±60,$800 ±30,$900 ±40
  Birch,100 ±60,40 ±10,1000 ±50,$700 ±30,$850 ±30
  Cedar,260 ±30,245 ±40,1180 ±80,$600 ±30,$650 ±30
  Dogwood,50 ±9,N,500,$500 ±30,-
  """

pub fn small_sheet() -> Sheet {
  var sheet = Pasted.read(small_table).added_to(Sheet {})
  sheet.add_column("Poverty rate", Formula { step: :share, first: 1, second: 2 })
  sheet.add_column("Growth", Formula { step: :percent_change, first: 0, second: 1 })
  sheet.combine("North", [Area("Ash"), Area("Cedar")])
  sheet.combine("South", [Area("Birch"), Area("Dogwood")])
  sheet
}

// `heading` is the whole of its column's, or else the start of it.
pub fn cell_at(sheet: Sheet, name: Str, heading: Str) -> Cell {
  places = places_in(sheet)
  place = places.first_where(it => it.name == name) else panic("no such place")
  column = sheet.columns.first_where(it => it.heading() == heading)
    else sheet.columns.first_where(it => it.heading().starts_with(heading))
    else panic("no such column")
  Cell.find(sheet, places, CellId { place: place.id, column: column.id }) else panic("no such cell")
}

// What Compare says of two cells, each given by its place and its heading.
pub fn compare(sheet: Sheet, first: (Str, Str), second: (Str, Str)) -> Finding {
  (one, other) = (cell_at(sheet, first.0, first.1), cell_at(sheet, second.0, second.1))
  Finding.find(sheet, places_in(sheet), one.id(), other.id()) else panic("both cells exist")
}

// Each of a column's charts in Ranks, with its sentence if it has one.
pub fn leads_in(sheet: Sheet, heading: Str, end: End) -> List<Lead?> {
  (places, id) = (places_in(sheet), id_of(sheet, heading))
  leagues(sheet, places, id).map(league => Lead.find(sheet, places, id, league, end))
}

// What each chart gives to be copied, which is blank if it has no sentence.
pub fn chart_lines(sheet: Sheet, heading: Str, end: End) -> List<Text> {
  leads_in(sheet, heading, end).map(lead => lead?.text() else "")
}

// Under Total, these lines' headings may only describe who's counted.
pub fn rent_burden() -> List<Line> {
  [
    line(0, "Total:", "1,500 ±120; 1,200 ±90"),
    line(1, "30.0 to 34.9 percent", "120 ±30; 60 ±40"),
    line(1, "35.0 to 39.9 percent", "80 ±40; 50 ±20"),
    line(1, "40.0 to 49.9 percent", "100 ±40; 70 ±40"),
    line(1, "50.0 percent or more", "600 ±120; 200 ±50"),
  ]
}

pub fn young_children() -> List<Line> {
  [
    line(0, "Total:", "4,000 ±200; 3,000 ±150"),
    line(1, "Male:", "1,900 ±120; 1,400 ±90"),
    line(2, "Under 5 years", "220 ±40; 90 ±30"),
    line(2, "5 to 9 years", "200 ±120; 100 ±40"),
    line(1, "Female:", "2,100 ±160; 1,600 ±120"),
    line(2, "Under 5 years", "80 ±30; 210 ±40"),
  ]
}

pub const transit = """
  Area,Bus,Rail,Ferry
  Ash,0 ±12,0 ±12,40 ±21
  Birch,N,10 ±8,40 ±21
  Cedar,10,20 ±10,30 ±15
  """

pub const children = """
  Area,Boys 2014-2018,Girls 2014-2018,Residents 2014-2018,Boys 2019-2023,Girls 2019-2023,Teens 2019-2023,Residents 2019-2023
  Ash,100 ±30,200 ±40,2000 ±100,250 ±60,350 ±80,100 ±75,2000 ±100
  """

pub fn sheet_of_counts(text: Str) -> Sheet {
  var pasted = Pasted.read(text)
  for edit measure in pasted.measures { measure.unit = measure.unit else :count }
  pasted.added_to(Sheet {})
}

pub fn id_of(sheet: Sheet, heading: Str) -> Size {
  sheet.columns[sheet.find_heading(heading) else panic("no such column")].id
}

pub const four_areas = """
  Area,People in poverty 2019–2023,Residents 2019–2023,Median household income 2019–2023,People in poverty 2014–2018
  Ash,900 ±90,"3,000 ±100","$38,000 ±3,000",400 ±50
  Birch,500 ±60,"2,500 ±100","$52,000 ±4,000",300 ±40
  Cedar,300 ±40,"2,000 ±80","$61,000 ±4,000",150 ±30
  Dale,100 ±20,"2,000 ±80","$95,000 ±6,000",400 ±50
  """
