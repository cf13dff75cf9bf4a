import ./samples { walls_of }

test "a bank runs past fillers, and ends at anything else" {
  (cupboard, upper) = ("unit H-B500 500 0.00", "unit H-U500 500 0.00")
  lines = [
    "wall 3350",
    cupboard,
    "filler H-FB 50 0.00",
    "unit H-B300 300 0.00",
    "fixed H-B500 500 0.00",
    cupboard,
    "open",
    cupboard,
    upper,
    upper,
  ]
  found = of(walls_of(lines)[0].pieces)
  expect found.map(bank => bank.units.map(unit => unit.line)) == [[2, 4], [6], [8], [9, 10]]
  expect found.map(bank => bank.min_merged_width()) == [501, 1, 1, 501]
}

test "a bank ends at a filler just if one of them is tall and the other isn't" {
  (unit, filler, count) =
    each(("H-B500", "H-FU", 1), ("H-B500", "H-FT", 2), ("H-L500", "H-FT", 1), ("H-L500", "H-FB", 2))
  lines = ["wall 1050", "unit {unit} 500 0.00", "filler {filler} 50 0.00", "unit {unit} 500 0.00"]
  expect of(walls_of(lines.map(line => line[..]))[0].pieces).size == count
}
