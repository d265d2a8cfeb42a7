// A comparison with its cautions, and the stamp that they earn it.
import ./cautions { for_comparison }
import ./cell { Cell, CellId }
import ./comparison { Comparison, Sentence, are_alike }
import ./place { Place }
import ./sheet { Sheet }
import ./significance { Verdict, judge, passes_test }

pub table Ruling | label: Str {
  solid          | "Solid enough to print"
  with_care      | "Passes, but check first"
  too_close      | "Too close to call"
  untestable     | "Can’t be tested"
}

pub fn Ruling.new(verdict: Verdict, cautions: [Text]) -> Ruling {
  match verdict {
    :higher | :lower => if cautions.is_empty() { :solid } else { :with_care }
    :too_close => :too_close
    :untestable => :untestable
  }
}

pub type Finding {
  pub readonly comparison: Comparison,
  pub readonly ruling: Ruling,
  pub readonly cautions: List<Text>,
}

// Compare's only way to a sentence. Its claims reach from the verdict back to what was pasted.
pub fn Finding.find(sheet: Sheet, places: [Place], first: CellId, second: CellId) -> Finding? {
  claim (result is none)
    == (Cell.find(sheet, places, first) is none or Cell.find(sheet, places, second) is none)
  claim if result is some(found) and are_alike(found.comparison.first, found.comparison.second) {
    found.comparison.verdict == judge(
      found.comparison.first.reading.figure, found.comparison.second.reading.figure, sheet.level,
    )
  }

  claim if result is some(found) {
    found.comparison.first.id() == first and found.comparison.second.id() == second
  }

  claim if result is some(found) and found.comparison.verdict == :higher {
    is_shown_above(sheet, found.comparison.first, found.comparison.second)
  }

  claim if result is some(found) and found.comparison.verdict == :lower {
    is_shown_above(sheet, found.comparison.second, found.comparison.first)
  }

  Finding(sheet, try Cell.find(sheet, places, first), try Cell.find(sheet, places, second))
}

spec fn is_shown_above(sheet: Sheet, high: Cell, low: Cell) -> Bool {
  high.is_sound(sheet)
    and low.is_sound(sheet)
    and passes_test(high.reading.figure, low.reading.figure, sheet.level)
}

fn Finding.new(sheet: Sheet, first: Cell, second: Cell) -> Finding {
  claim identical(result.comparison.first, first) and identical(result.comparison.second, second)
  claim result.comparison.level == sheet.level
  claim (result.ruling == :solid)
    == (result.comparison.verdict.is_clear() and result.cautions.is_empty())

  comparison = Comparison(first, second, sheet.level)
  cautions = for_comparison(sheet, comparison)
  Finding { comparison, ruling: Ruling(comparison.verdict, cautions), cautions }
}

// The cautions go wherever the sentence is copied to.
pub fn Finding.text(self) -> Text {
  claim result.starts_with(@comparison.sentence().text())
  claim if not @cautions.is_empty() { result.ends_with("{@cautions.join(" ")}]") }

  with_cautions(@comparison.sentence(), @cautions)
}

pub fn with_cautions(sentence: Sentence, cautions: [Text]) -> Text {
  text = sentence.text()
  if cautions.is_empty() { text } else { "{text} [Check first: {cautions.join(" ")}]" }
}
