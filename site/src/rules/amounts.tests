test "two numbers that are told apart are written differently" {
  (a, b) = (F64(each(-6..=6)) / 100.0, F64(each(-6..=6)) / 100.0)
  style = Style.usual(each(Unit.all)).telling_apart(a, b)
  expect (style.value(a) == style.value(b)) == (a == b)
}
