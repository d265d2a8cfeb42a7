// A small sheet whose answers are easy to work out by hand.
import ../paste/pasted { Pasted }
import ./area { Area }
import ./cell { Cell, CellId }
import ./column { Formula }
import ./place { places_in }
import ./sheet { Sheet }

pub const small_table = """
  Area,Poor people 2018,Poor people 2023,Residents 2023,Median rent 2018,Median rent 2023
  Ash,200 ±20,300 ±30,1000 ±60,$800 ±30,$900 ±40
  Birch,100 ±60,40 ±10,1000 ±50,$700 ±30,$850 ±30
  Cedar,260 ±30,245 ±40,1180 ±80,$600 ±30,$650 ±30
  Dogwood,50 ±9,N,500,$500 ±30,-
  """

pub fn small_sheet() -> Sheet {
  var sheet = Pasted.read(small_table).added_to(Sheet {})
  sheet.add_column("Poverty rate", Formula { step: :share, first: 1, second: 2 })
  sheet.add_column("Growth", Formula { step: :percent_change, first: 0, second: 1 })
  sheet.combine("North", [Area("Ash"), Area("Cedar")])
  sheet.combine("South", [Area("Birch"), Area("Dogwood")])
  sheet
}

pub fn cell_at(sheet: Sheet, name: Str, heading: Str) -> Cell {
  places = places_in(sheet)
  place = places.first_where(it => it.name == name) else panic("no such place")
  column =
    sheet.columns.first_where(it => it.heading().starts_with(heading)) else panic("no such column")
  Cell.find(sheet, places, CellId { place: place.id, column: column.id }) else panic("no such cell")
}
