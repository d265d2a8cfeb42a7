// The cells that are picked. Only their ids are kept, so what's said of them follows the sheet.
import ./desk
import ./rules/cell { Cell, CellId }
import ./rules/finding { Finding }
import ./sample

var ids = sample.opening_picks(desk.sheet)

// A pick whose row or column has been removed drops out.
pub live cells = @ids.filter_map(id => Cell.find(desk.sheet, desk.places, id))

// A change that's picked alone is a comparison of its two ends.
pub live finding: Finding? = match @cells {
  [first, second] => finding_for(first.id(), second.id())
  [only] if only.ends() is some((later, earlier)) => finding_for(later, earlier)
  else => none
}

pub fn finding_for(first: CellId, second: CellId) -> Finding? {
  Finding.find(desk.sheet, desk.places, first, second)
}

// Picking a cell again drops it, and a third cell starts a new pair.
pub fn toggle(id: CellId) {
  picked = @cells.map(it => it.id())
  @ids = if picked.has(id) {
    picked.filter(it => it != id)
  } else if picked is [first] {
    [first, id]
  } else {
    [id]
  }
}

pub fn pick_pair(first: CellId, second: CellId) { @ids = [first, second] }

pub fn clear() { @ids = [] }
