import ./column { Formula }
import ./fixtures { cell_at, small_sheet }

test "a change's working runs from the earlier figure to the later" {
  var sheet = small_sheet()
  sheet.add_column("Rise", Formula { step: :change, first: 0, second: 1 })
  expect working_for(sheet, cell_at(sheet, "Ash", "Rise"))
    == Working { estimate: "300 − 200", margin: "√(30² + 20²)" }
  expect working_for(sheet, cell_at(sheet, "Ash", "Growth")) == Working {
    estimate: "(300 − 200) ÷ 200 × 100",
    margin: "√(30² + (1.5000 × 20)²) ÷ 200 × 100",
  }
}

test "a total with a margin missing shows no working that leaves it out" {
  sheet = small_sheet()
  expect working_for(sheet, cell_at(sheet, "South", "Residents")) is none
}
