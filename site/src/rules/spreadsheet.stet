// The sheet as a CSV file.
import csv
import ./amounts { plain }
import ./cell { Reading }
import ./column { Column }
import ./league { leagues }
import ./place { Place }
import ./sheet { Sheet }

const usual_places = 4

// The rows come in the order of the `ranked` column, with their ranks in it.
pub fn as_csv(sheet: Sheet, places: [Place], ranked: Column) -> Text {
  var writer = csv.Writer.for_people(',', [:words])
  var headings: List<Text> = ["Place", "Made of", "Plausible ranks by {ranked.heading()}"]
  for column in sheet.columns { headings += [column.heading(), "{column.heading()} MOE"] }
  writer.write_row(headings)

  for league in leagues(sheet, places, ranked.id) {
    for at, position in league.positions {
      place = places[position]
      range = league.range_at(at)
      var cells: List<Text> = [
        place.name,
        made_of(place),
        "{range.text()} of {range.out_of.with_noun(place.tier.noun())}",
      ]
      for column in sheet.columns { cells += two_cells(Reading(sheet, place, column)) }
      writer.write_row(cells)
    }
  }

  // Without this mark, Excel doesn't read the file as UTF-8.
  "\u{feff}{writer.take_text()}"
}

fn made_of(place: Place) -> Text { place.members.areas.map(area => area.name).join(" + ") }

// What isn't known is written in words, since a spreadsheet would take a blank for zero.
fn two_cells(reading: Reading) -> List<Text> {
  margin = reading.figure.margin()
  [
    reading.figure.value().map(it => plain(it, margin, usual_places)) else reading.value_text(),
    margin.map(it => plain(it, margin, usual_places)) else "no margin",
  ]
}
