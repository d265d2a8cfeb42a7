// What a pasted text comes to, for the reader's tests.
import ../rules/figure { Figure }
import ../rules/sheet { Sheet }
import ./pasted { Pasted }

pub fn figures_of(text: Str) -> List<List<Figure>> {
  Pasted.read(text).measures.map(it => it.figures())
}

pub fn refusal_of(text: Str) -> Text {
  _ = Pasted.read(text).added_to(Sheet {}) catch e { return e.reason }
  ""
}
