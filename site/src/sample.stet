// The sheet that a first visit opens on. The town and its figures are made up.
import ./paste/pasted { Pasted }
import ./rules/area { Area }
import ./rules/cell { CellId }
import ./rules/column { Formula }
import ./rules/sheet { Sheet }

const table_text: Str = embed "sample.csv"

pub fn sample_sheet() -> Sheet {
  build() catch _ { panic("the sample is valid") }
}

fn build() -> Sheet {
  var sheet = Pasted.read(table_text).added_to(Sheet { is_sample: true })
  sheet.add_column("Poverty rate", Formula { step: :share, first: 0, second: 1 })
  sheet.add_column("Poverty rate", Formula { step: :share, first: 2, second: 3 })
  sheet.add_column("", Formula { step: :change, first: 5, second: 6 })
  sheet.combine("Millrace", tracts([101, 102, 103]))
  sheet.combine("Old Harbor", tracts([201, 202, 203]))
  sheet.combine("Alder Heights", tracts([301, 302]))
  sheet.combine("Fairground", tracts([401, 402]))
  sheet
}

fn tracts(numbers: [Int]) -> List<Area> { numbers.map(number => Area("Tract {number}")) }

// The sample opens with two neighborhoods' latest poverty rates picked, to show what the page does.
pub fn opening_picks(sheet: Sheet) -> List<CellId> {
  if not sheet.is_sample or sheet.neighborhoods.size < 2 { return [] }
  sheet.neighborhoods[..2].map(it => CellId { place: :neighborhood(it.id), column: 6 })
}
