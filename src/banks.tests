import ./samples { walls_of }

test "a bank runs past fillers, and ends at anything else" {
  (cupboard, upper) = ("unit H-B500 500 0.00", "unit H-U500 500 0.00")
  lines = [
    "wall 3350",
    cupboard,
    "filler H-FB 50 0.00",
    "unit H-B300 300 0.00",
    "fixed H-B500 500 0.00",
    cupboard,
    "open",
    cupboard,
    upper,
    upper,
  ]
  found = of(walls_of(lines)[0].pieces)
  expect found.map(bank => bank.units.map(unit => unit.line)) == [[2, 4], [6], [8], [9, 10]]
  expect found.map(bank => bank.min_merged_width()) == [501, 1, 1, 501]
}
