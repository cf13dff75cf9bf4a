import ./quote { Kind }

fn item(kind: Kind, code: Str, number: u32) -> Item {
  Item { kind, code, number, description: "White", price: 9 }
}

// Replaces the line, which is that of a product that its catalog calls "Oak unit".
fn replaced(line: Str, items: [Item]) -> Text {
  var draft = Draft(quote.parse("range Oak\r\n{line}\r\ntotal 0.00"))
  draft.replace(2, Product { code: "B10", description: "Oak unit", price: 360 }, items)
  draft.text().trim_prefix("range Oak\r\n").trim_suffix("total 0.00")
}

test "new lines follow the old one's columns, and the first unit has its note" {
  items = [item(:filler, "F", 50), item(:unit, "B4", 400), item(:unit, "B55", 550)]
  expect replaced("  Unit      B10   1000  Oak unit   360.00  # bin", items)
    == "  filler    F       50  White        9.00\r\n"
      + "  Unit      B4     400  White        9.00  # bin\r\n"
      + "  Unit      B55    550  White        9.00\r\n"
}

test "a note outlives its line" {
  expect replaced("  unit B10 1000 Oak unit 360.00 # bin", []) == "  # bin\r\n"
  expect replaced("  unit B10 1000 Oak unit 360.00  ", []) == ""
}

test "a description that was written by hand becomes a note" {
  expect replaced("unit B10 1000 For the bin 360.00 # ask", [item(:unit, "W", 1000)])
    == "unit W 1000 White 9.00 # ask  # was: For the bin\r\n"
  expect replaced("unit B10 1000 360.00", [item(:unit, "W", 1000)]) == "unit W 1000  White 9.00\r\n"
}

test "renames the range" {
  var draft = Draft(quote.parse("Range   Urban Oak # her choice\ntotal 0.00"))
  draft.rename_range("Metro")
  expect draft.text() == "Range   Metro # her choice\ntotal 0.00"
}

test "only a gap's width changes" {
  (before, after) = each(
    ("  Gap 1000 Bay  window # tiled", "  Gap 900 Bay   window # tiled"),
    ("gap\t1000\tWindow", "gap\t900\tWindow"),
    ("gap     1000  Window", "gap      900  Window"),
    ("gap 0900", "gap 0900"),
  )
  var draft = Draft(quote.parse("range Oak\r\n{before}\r\ntotal 0.00"))
  draft.resize_gap(2, 900)
  expect draft.text() == "range Oak\r\n{after}\r\ntotal 0.00"
}

test "only a wall's number changes" {
  (before, after) = each(
    (" Wall  1000  Bay  1000 # 1000?", " Wall  900  Bay  1000 # 1000?"),
    ("wall\t080\tBay", "wall\t900\tBay"),
  )
  var draft = Draft(quote.parse("range Oak\r\n{before}\r\ntotal 0.00"))
  draft.resize_wall(2, 900)
  expect draft.text() == "range Oak\r\n{after}\r\ntotal 0.00"
}
