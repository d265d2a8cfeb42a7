fn pasted(id: Size, unit: Unit, cells: [(Str, Figure)]) -> Column {
  figures = Map.of(cells, ((name, cell)) => (Area(name).key, cell))
  Column { id, title: "Pasted", period: "", unit, source: :pasted(figures) }
}

fn columns() -> List<Column> {
  [
    pasted(0, :count, [
      ("A", Figure(90.0, 30.0)), ("B", Figure(110.0, 40.0)), ("C", :missing(:withheld)),
    ]),
    pasted(1, :count, [
      ("A", Figure(100.0, 90.0)), ("B", Figure(900.0, 120.0)), ("C", Figure(50.0, none)),
    ]),
    pasted(2, :dollars, [("A", Figure(40_000.0, 900.0)), ("B", Figure(60_000.0, 900.0))]),
    Column {
      id: 3,
      title: "Rate",
      period: "",
      unit: :percent,
      source: :worked_out(Formula { step: :share, first: 0, second: 1 }),
    },
  ]
}

fn cell(id: Size, names: [Str]) -> Figure {
  figure_for(columns(), id, Members.covering(names.map(name => Area(name))))
}

test "a combined share is the total part over the total whole" {
  expect cell(0, ["A", "B"]) == Figure(200.0, 50.0)
  expect cell(1, ["A", "B", "A"]) == Figure(1000.0, 150.0)
  expect cell(3, ["A", "B"]) == Figure(20.0, 4.0)
}

test "medians aren't added" {
  expect cell(2, ["A"]) == Figure(40_000.0, 900.0)
  expect cell(2, ["A", "B"]) == :missing(:not_addable)
}

test "one area's gap is the whole row's" {
  expect cell(3, ["A", "C"]) == :missing(:withheld)
  expect cell(1, ["A", "C"]) == :no_margin(150.0)
  expect cell(1, ["A", "Elsewhere"]) == :missing(:not_pasted)
  expect cell(1, []) == :missing(:not_pasted)
}
