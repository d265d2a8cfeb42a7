// The open sheet. Every change goes through `keep`, which saves it.
import storage
import ./rules/place { places_in }
import ./rules/sheet { Sheet }
import ./sample { sample_sheet }

live saved = storage.slot("sheet", sample_sheet())

pub live sheet = @saved.value
pub live places = places_in(@sheet)
