import ./samples { heritage, metro }

fn to_metro(text: Str) -> Text { switch(quote.parse(text), heritage(), metro()).text }

fn surveyed(text: Str, given: [Str]) -> Switched {
  switch(quote.parse(text), heritage(), metro(), given.map(one => lengths.read(one)))
}

test "products are replaced, and notes and charges stay where they are" {
  before = """
    range Heritage
    wall 2700 North
      filler     H-FB    100  Oak base filler    38.00  # scribe to the wall
      unit       H-B500  500  Oak base unit     210.00
      # The stopcock is behind this.
      sink       H-S800  800  Oak sink base     310.00
      charge     Plumbing                        90.00
      appliance  DW-60   700  Dishwasher        449.00
      fixed      H-D600  600  Oak drawers       375.00  # hob
    handles    H-KNOB      6  Pewter knob        51.00
    total                                      1523.00
    """
  after = """
    range Metro
    wall 2700 North
      # scribe to the wall
      unit       M-B600  600  White base unit    99.00
      # The stopcock is behind this.
      sink       M-S800  800  White sink base   129.00
      charge     Plumbing                        90.00
      appliance  DW-60   700  Dishwasher        449.00
      fixed      M-D600  600  White drawers     169.00  # hob
    handles    M-KNOB      7  Steel knob         16.80
    total                                       952.80
    """
  expect to_metro(before) == after
}

test "every wall that can't be fitted is reported" {
  text = samples.quote_of([
    "wall 150 North",
    "unit H-R150 150 0.00",
    "wall 600 East",
    "unit H-B600 600 0.00",
    "wall 500",
    "fixed H-D500 500 0.00",
  ])
  _ = to_metro(text) catch CannotFit(refusal) {
    expect refusal.problems == [
      Problem(2, "can't fit North: Metro has no wine rack (base)"),
      Problem(
        6,
        "can't fit the wall at line 5: Metro has no 500 mm drawers (base), and this one has to "
          + "stay put. To let it change, list it as sink or fixed, with a holds line below it",
      ),
    ]
    return
  }

  panic("the quote was switched")
}

test "a sink that only the first catalog pins can't move in a second switch" {
  rows = samples.metro_csv.lines()[0] + "\nS800,unit,sink,base,800,,,,1.00,\n"
  plain = catalog.parse("Plain", rows + "B500,unit,cupboard,base,500,,,,1.00,")
  other = catalog.parse(
    "Other",
    rows + "B400,unit,cupboard,base,400,,,,1.00,\nB600,unit,cupboard,base,600,,,,1.00,",
  )
  cupboard = "unit H-B500 500 0.00"
  text = samples.quote_of(["wall 1800", cupboard, "unit H-S800 800 0.00", cupboard])
  once = switch(quote.parse(text), heritage(), plain).text
  expect switch(quote.parse(once), plain, other) fails CannotFit { .. }
}

test "a sum that's too large is reported at its line in the unchanged quote" {
  text = samples.quote_of(["wall 1000", "unit H-B1000 1000 0.00", "charge 92233720368547758.07"])
  expect to_metro(text) fails Problem { line: 3, .. }
}

test "a holds line is kept word for word, and no line is added between it and its piece" {
  holds = "\n  Holds  20 780\tSink 99.00 # ask\n"
  expect to_metro("range Heritage\nwall 800\nsink H-S800 800 Oak sink base 1.00\n{holds}total 1.00")
    == "range Metro\nwall 800\nsink M-S800 800 White sink base 129.00\n{holds}"
      + "handles M-BAR 2 Steel bar handle 7.80\ntotal 136.80"
}

test "a held gap may grow until it meets an open end" {
  expect to_metro(
    "range Heritage\nwall 910\nopen\nfiller H-FB 10 0.00\ngap 900\nholds 10 910\ntotal 0.00"
  ) == "range Metro\nwall 910\nopen\ngap 910\nholds 10 910\ntotal 0.00"
}

test "giving a wall the length that it has is the same as not naming it" {
  last = each("gap 500", "gap 500\nopen", "unit H-L500 500 0.00", "appliance - 500 0.00")
  text = samples.quote_of(["wall 01000 East", "unit H-B500 500 0.00", last])
  expect surveyed(text, ["East=1000"]) == surveyed(text, [])
}

test "a wall has to add up as typed, even if it adds up to its new length" {
  text = samples.quote_of(["wall 650 East", "unit H-B600 600 0.00"])
  expect surveyed(text, ["East=600"]) fails Problem { line: 1, .. }
}

test "a filler goes below a last appliance, whose line stays as it is" {
  washer = "appliance WM 600 Washer 399.00 # hers"
  expect surveyed("range Heritage\nwall 600 East\n{washer}\ntotal 0.00", ["East=650"]).text
    == "range Metro\nwall 650 East\n{washer}\nfiller M-FB 50 White base filler 14.00\ntotal 413.00"
}

test "a held gap may grow by 150 mm in each switch" {
  text = "range Heritage\nwall 900 East\ngap 900\nholds 0 800\ntotal 0.00"
  expect surveyed(text, ["East=1051"]) fails CannotFit { .. }
  once = surveyed(text, ["East=1050"])
  expect once.summary.contains("moved  gap from 0-900 to 0-1050")
  expect switch(quote.parse(once.text), metro(), metro(), [lengths.read("East=1200")]).text
    == "range Metro\nwall 1200 East\ngap 1200\nholds 0 800\ntotal 0.00"
}
