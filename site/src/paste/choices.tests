const pay = "Area,Pay 2023,MOE,Resdents 2023,MOE\nAsh,40000,1000,1000,20"

// The first column once she has changed it, and then typed each of these in the Table box.
fn pay_after(edits: [Text]) -> (Text, Unit?) {
  var choices = Choices(Draft(pay))
  (choices.columns[0].title, choices.columns[0].unit) = ("Median pay", :dollars)
  for text in edits { choices.follow(Draft(text)) }
  first = choices.applied_to(Draft(pay).pasted()).measures[0]
  (first.title, first.unit)
}

test "choices outlast a mended figure, and a text that can't be read for a while" {
  expect pay_after([pay.replace("40000", "41000")]) == ("Median pay", :dollars)
  expect pay_after([each("", "Area"), pay]) == ("Median pay", :dollars)
}

// README.md lists this among the known faults.
test "mending one column's heading resets the choices for the others too" {
  expect pay_after([pay.replace("Resdents", "Residents")]) == ("Pay", :count)
}
