import ./samples { walls_of }

fn refusal(lines: [Str]) -> Text {
  _ = walls_of(lines) catch problem { return "{problem.line}: {problem.message}" }
  "accepted"
}

test "a wall has the pieces below it, whatever comes between them" {
  found = walls_of([
    "wall 1250 North",
    "filler H-FB 50 0.00",
    "# a note",
    "charge Plumbing 90.00",
    "appliance - 600 0.00",
    "unit H-B600 600 0.00",
    "open",
    "wall 900 South",
    "gap 900",
  ])
  expect found.map(wall => wall.pieces.map(listed => (listed.line, listed.piece.width())))
    == [[(2, 50), (5, 600), (6, 600), (7, 0)], [(9, 900)]]
}

test "either the quote or the catalog can pin a cabinet" {
  lines = ["wall 2000", "unit H-S800 800 0.00", "fixed H-D600 600 0.00", "unit H-D600 600 0.00"]
  expect walls_of(lines)[0].pieces.map(listed => listed.piece.is_fixed()) == [true, true, false]
}

test "a wall that disagrees with itself or its catalog is refused" {
  (line, message) = each(
    ("unit H-B500 500 0.00", "1: this wall is 600 mm long, but its lines add up to 500 mm"),
    ("gap 601", "1: this wall is 600 mm long, but its lines add up to 601 mm"),
    ("unit H-B500 600 0.00", "2: H-B500 is 500 mm wide, not 600 mm"),
    ("unit M-B600 600 0.00", "2: Heritage has no unit M-B600"),
    ("filler H-B600 600 0.00", "2: Heritage has no filler H-B600"),
    ("filler H-FB 600 0.00", "2: H-FB can only be 10 to 150 mm wide"),
  )
  expect refusal(["wall 600", line]) == message
  expect refusal(["gap 600"]) == "1: there has to be a wall line above this one"
}

test "a holds line belongs to the piece above it, past any notes" {
  piece = each("sink H-B600 600 0.00", "fixed H-B600 600 0.00", "gap 600")
  wall = walls_of([
    "wall 50",
    "gap 50",
    "wall 700",
    "gap 100",
    piece,
    "# a note",
    "",
    "holds 100 700",
  ])[1]
  expect wall.pieces.map(listed => listed.hold)
    == [none, Hold { line: 8, span: Span { from: 100, to: 700 } }]
}

test "a holds line under anything else is refused" {
  above = each(
    "unit H-B600 600 0.00",
    "unit H-S800 800 0.00",
    "filler H-FB 50 0.00",
    "appliance - 600 0.00",
    "open",
    "holds 0 600",
    "charge 1.00",
    "handles H-CUP 1 0.00",
    "subtotal 0.00",
    "wall 600",
  )
  message = "a holds line has to be under a sink, fixed or gap line"
  expect refusal(["wall 600", "gap 600", above, "holds 0 600"]) == "4: {message}"
  expect refusal(["holds 0 600"]) == "1: {message}"
  expect refusal(["wall 600", "fixed H-O600 600 0.00", "holds 0 600"])
    == "3: a holds line can't be under a tall cabinet"
}

test "a span that's backwards, empty or outside its piece is refused" {
  (outside, backwards) = ("this span has to be", "FROM has to be below TO, and both")
  (line, rule) = each(
    ("holds 99 700", outside),
    ("holds 100 701", outside),
    ("holds 100 99999999999", outside),
    ("holds 300 300", backwards),
    ("holds 700 100", backwards),
  )
  expect refusal(["wall 800", "gap 100", "gap 600", line, "gap 100"])
    == "4: {rule} inside the piece above, which is from 100 to 700 mm"
}
