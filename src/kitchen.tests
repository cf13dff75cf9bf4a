import ./samples { walls_of }

fn refusal(lines: [Str]) -> Text {
  _ = walls_of(lines) catch problem { return "{problem.line}: {problem.message}" }
  "accepted"
}

test "a wall has the pieces below it, whatever comes between them" {
  found = walls_of([
    "wall 1250 North",
    "filler H-FB 50 0.00",
    "# a note",
    "charge Plumbing 90.00",
    "appliance - 600 0.00",
    "unit H-B600 600 0.00",
    "open",
    "wall 900 South",
    "gap 900",
  ])
  expect found.map(wall => wall.pieces.map(listed => (listed.line, listed.piece.width())))
    == [[(2, 50), (5, 600), (6, 600), (7, 0)], [(9, 900)]]
}

test "either the quote or the catalog can pin a cabinet" {
  lines = ["wall 2000", "unit H-S800 800 0.00", "fixed H-D600 600 0.00", "unit H-D600 600 0.00"]
  expect walls_of(lines)[0].pieces.map(listed => listed.piece.is_fixed()) == [true, true, false]
}

test "a wall that disagrees with itself or its catalog is refused" {
  (line, message) = each(
    ("unit H-B500 500 0.00", "1: this wall is 600 mm long, but its lines add up to 500 mm"),
    ("gap 601", "1: this wall is 600 mm long, but its lines add up to 601 mm"),
    ("unit H-B500 600 0.00", "2: H-B500 is 500 mm wide, not 600 mm"),
    ("unit M-B600 600 0.00", "2: Heritage has no unit M-B600"),
    ("filler H-B600 600 0.00", "2: Heritage has no filler H-B600"),
    ("filler H-FB 600 0.00", "2: H-FB can only be 10 to 150 mm wide"),
  )
  expect refusal(["wall 600", line]) == message
  expect refusal(["gap 600"]) == "1: there has to be a wall line above this one"
}
