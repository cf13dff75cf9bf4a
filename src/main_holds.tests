// The whole command, on quotes that have holds lines.
import server/scenarios { CommandResult, run_command }
import ./command { expect_misfit, expect_refusal, expect_switch, with_quote }

const held_sink = """
  range Heritage
  wall 2600 Window wall
  unit H-D500 500 Oak drawers 340.00
  sink H-S1000 1000 Oak sink base 355.00
  holds 620 1380 Steel sink  # measured on site
  unit H-B500 500 Oak base unit 210.00
  appliance DW-60 600 Dishwasher 449.00
  handles H-KNOB 6 Pewter knob 51.00
  total 1405.00

  """

test "a held sink's move is reported, and the quote can be switched again" with scenarios {
  stdout = """
    Window wall, 2600 mm
      was  drawers 500, sink 1000, cupboard 500, appliance 600
      now  drawers 600, sink 800, cupboard 600, appliance 600
      moved  sink from 500-1500 to 600-1400

                Heritage   Metro
    Handles            6       7
    End panels         0       0
    Total       1,405.00  862.80

    """
  back = """
    range Heritage
    wall 2600 Window wall
    unit H-D600 600 Oak drawers 375.00
    sink H-S800 800 Oak sink base 310.00
    holds 620 1380 Steel sink  # measured on site
    unit H-B600 600 Oak base unit 235.00
    appliance DW-60 600 Dishwasher 449.00
    handles H-KNOB 6 Pewter knob 51.00
    total 1420.00

    """
  with_quote(held_sink, () => {
    expect run_command("quote --to Metro") == CommandResult { stdout }
    run = run_command("quote --to Heritage --dry-run")
    expect (run.exit_code, run.stdout) == (0, back)
  })
}

test "a held sink gets a filler on each side, and the right one goes below its holds line"
    with scenarios {
  before = """
    range Heritage
    wall 2200 Utility
    appliance WM-60 600 Washer 399.00
    sink H-S1000 1000 Oak sink base 355.00  # cut out for the waste
    # The customer keeps her own sink.
    holds 700 1500
    appliance DW-60 600 Dishwasher 449.00
    total 1203.00

    """
  after = """
    range Metro
    wall 2200 Utility
    appliance WM-60 600 Washer 399.00
    filler M-FB 100 White base filler 14.00
    sink M-S800 800 White sink base 129.00  # cut out for the waste
    # The customer keeps her own sink.
    holds 700 1500
    filler M-FB 100 White base filler 14.00
    appliance DW-60 600 Dishwasher 449.00
    handles M-BAR 2 Steel bar handle 7.80
    total 1012.80

    """
  expect_switch(before, "--to Metro", after, ["  moved  sink from 600-1600 to 700-1500"])
}

test "a sink and a hob that share a neighbor are fitted together" with scenarios {
  before = """
    range Heritage
    wall 3900 Long wall
    unit H-D500 500 Oak drawers 340.00
    sink H-S1000 1000 Oak sink base 355.00
    holds 620 1380 Sink
    unit H-B300 300 Oak base unit 165.00
    fixed H-B1000 1000 Oak double base unit 360.00
    holds 2010 2590 Hob
    unit H-B1000 1000 Oak double base unit 360.00
    filler H-FB 100 Oak base filler 38.00
    total 1618.00

    """
  after = """
    range Metro
    wall 3900 Long wall
    unit M-D600 600 White drawers 169.00
    sink M-S800 800 White sink base 129.00
    holds 620 1380 Sink
    unit M-B600 600 White base unit 99.00
    fixed M-B600 600 White base unit 99.00
    holds 2010 2590 Hob
    unit M-B600 600 White base unit 99.00
    unit M-B600 600 White base unit 99.00
    filler M-FB 100 White base filler 14.00
    handles M-BAR 10 Steel bar handle 39.00
    total 747.00

    """
  expect_switch(before, "--to Metro", after, [
    "  moved  sink from 500-1500 to 600-1400",
    "  moved  cupboard from 1800-2800 to 2000-2600",
  ])
}

test "wall units grow toward a held window" with scenarios {
  before = """
    range Metro
    wall 2000 Above the sink
    unit M-U400 400 White wall unit 64.00
    gap 1200 Window  # tiled reveal
    holds 500 1500 Frame
    unit M-U400 400 White wall unit 64.00
    wall 1500 Above the hob
    unit M-U600 600 White wall unit 79.00
    gap 900 Hood
    holds 750 1350
    total 207.00

    """
  after = """
    range Heritage
    wall 2000 Above the sink
    unit H-U500 500 Oak wall unit 175.00
    gap 1000 Window  # tiled reveal
    holds 500 1500 Frame
    unit H-U500 500 Oak wall unit 175.00
    wall 1500 Above the hob
    filler H-FU 100 Oak wall filler 38.00
    unit H-U500 500 Oak wall unit 175.00
    gap 900 Hood
    holds 750 1350
    handles H-CUP 3 Pewter cup handle 34.50
    total 597.50

    """
  expect_switch(before, "--to Heritage", after, ["  moved  gap from 400-1600 to 500-1500"])
}

test "a span that no cabinet covers leaves the quote unchanged" with scenarios {
  text = held_sink.replace("620 1380", "600 1401")
  message = "quote:3: can't fit Window wall: "
    + "no Metro units and fillers make up the 2000 mm of lines 3 to 6 around what's held"
  expect_misfit(text, "--to Metro", message)
}

test "a span that's measured from its cabinet's edge is refused" with scenarios {
  text = held_sink.replace("620 1380", "120 880")
  message = "quote:5: this span has to be inside the piece above, which is from 500 to 1500 mm"
  expect_refusal(text, "--to Metro", message)
}
