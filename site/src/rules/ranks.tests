fn ranges(figures: [Figure], level: Level = :ninety) -> List<Text> {
  List.filled_by(figures.size, at => rank_range(figures, at, level).text())
}

const spread = [Figure(100.0, 30.0), Figure(500.0, 30.0), Figure(155.0, 40.0), Figure(130.0, 40.0)]

test "places that the test can't tell apart share their ranks" {
  expect ranges(spread) == ["3rd to 4th", "1st", "2nd to 3rd", "2nd to 4th"]
  expect ranges(spread, :ninety_five) == ["2nd to 4th", "1st", "2nd to 4th", "2nd to 4th"]
}

test "a place with no figure or no margin could be anywhere, so nobody is surely first" {
  unknown = each(Figure.missing(:withheld), Figure(1.0, none))
  expect ranges([Figure(900.0, 5.0), unknown, Figure(10.0, 5.0)])
    == ["1st to 2nd", "1st to 3rd", "2nd to 3rd"]
}

test "exact ties share their ranks" {
  expect ranges([Figure(5.0, 0.0), Figure(5.0, 0.0)]) == ["1st to 2nd", "1st to 2nd"]
}

test "a range includes the rank that a plain sort gives" (pairs: List<(u8, u8)>, level: Level) {
  sorted = pairs.sorted_by(((value, _)) => -Int(value))
  figures = sorted.map(((value, margin)) => Figure(F64(value), F64(margin) / 8.0))
  for at in 0..figures.size {
    range = rank_range(figures, at, level)
    expect range.best <= at + 1 <= range.worst
  }
}

expect [11, 12, 21, 112, 1003].map(ordinal) == ["11th", "12th", "21st", "112th", "1,003rd"]
