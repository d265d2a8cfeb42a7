// The open sheet. Every change goes through `keep`, which saves it.
import storage
import ./rules/place { places_in }
import ./rules/sheet { Sheet }
import ./rules/significance { Level }
import ./sample { sample_sheet }

live saved = storage.slot("sheet", sample_sheet())

pub live sheet = @saved.value
pub live places = places_in(@sheet)

pub fn keep(changed: Sheet) { @saved.set(changed) }

pub fn set_level(level: Level) { keep(Sheet { ..@sheet, level }) }
