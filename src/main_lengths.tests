// The whole command, with --length.
import server/scenarios { CommandResult, read_file, run_command }
import ./command { expect_misfit, expect_refusal, expect_switch, with_quote }

const side = """
  range Metro
  wall 1200 Side
  unit M-D600 600 White drawers 169.00
  unit M-B600 600 White base unit 99.00
  handles M-KNOB 5 Steel knob 12.00
  total 280.00

  """

test "a filler is recut for a wall's surveyed length" with scenarios {
  before = """
    range Metro
    wall 2050 Window wall  # check at survey
    sink M-S800 800 White sink base 129.00
    appliance DW-60 600 Dishwasher 449.00
    unit M-B600 600 White base unit 99.00
    filler M-FB 50 White base filler 14.00  # scribe
    handles M-KNOB 3 Steel knob 7.20
    total 698.20

    """
  stdout = """
    Window wall, 2080 mm (was 2050)
      was  sink 800, appliance 600, cupboard 600, filler 50
      now  sink 800, appliance 600, cupboard 600, filler 80

                 Metro   Metro
    Handles          3       3
    End panels       0       0
    Total       698.20  698.20

    """
  after = before.replace("wall 2050", "wall 2080").replace("M-FB 50", "M-FB 80")
  command = "quote --to Metro --length 'Window wall=2080'"
  with_quote(before, () => {
    expect run_command("{command} -n") == CommandResult { stdout: after, stderr: stdout }
    expect read_file("quote") == before
    expect run_command(command) == CommandResult { stdout }
    expect read_file("quote") == after
  })
}

test "a longer wall gets a filler at its right end" with scenarios {
  after = """
    range Metro
    wall 1260 Side
    unit M-D600 600 White drawers 169.00
    unit M-B600 600 White base unit 99.00
    filler M-FB 60 White base filler 14.00
    handles M-KNOB 5 Steel knob 12.00
    total 294.00

    """
  expect_switch(side, "--to Metro --length Side=1260", after)
}

test "a shorter wall gets a narrower last cabinet" with scenarios {
  after = """
    range Metro
    wall 1000 Side
    unit M-D600 600 White drawers 169.00
    unit M-B400 400 White base unit 81.00
    handles M-KNOB 5 Steel knob 12.00
    total 262.00

    """
  expect_switch(side, "--to Metro --length Side=1000", after)
}

test "several walls are fitted straight to a new range and new lengths" with scenarios {
  before = """
    range Heritage
    wall 1550 Back
    appliance DW-60 600 Dishwasher 449.00
    sink H-S800 800 Oak sink base 310.00
    filler H-FB 150 Oak base filler 38.00
    wall 1550 Back upper
    gap 1000 Window
    unit H-U500 500 Oak wall unit 175.00
    filler H-FU 50 Oak wall filler 38.00
    handles H-KNOB 3 Pewter knob 25.50
    total 1035.50

    """
  after = """
    range Metro
    wall 1510 Back
    appliance DW-60 600 Dishwasher 449.00
    sink M-S800 800 White sink base 129.00
    filler M-FB 110 White base filler 14.00
    wall 1515 Back upper
    gap 1000 Window
    unit M-U400 400 White wall unit 64.00
    filler M-FU 115 White wall filler 14.00
    handles M-KNOB 3 Steel knob 7.20
    panels M-PU 1 White wall end panel 24.00
    total 701.20

    """
  expect_switch(before, "--to Metro --length 'Back upper=1515' --length Back=1510", after)
}

test "a surveyed wall's new filler goes at the wall, and not beside the hob" with scenarios {
  before = """
    range Heritage
    wall 1600 Oven wall
    fixed H-D600 600 Oak drawers 375.00 # the hob goes here
    unit H-B1000 1000 Oak double base unit 360.00 # pan storage
    handles H-KNOB 5 Pewter knob 42.50
    total 777.50

    """
  after = """
    range Heritage
    wall 1570 Oven wall
    fixed H-D600 600 Oak drawers 375.00 # the hob goes here
    unit H-B300 300 Oak base unit 165.00 # pan storage
    unit H-B600 600 Oak base unit 235.00
    filler H-FB 70 Oak base filler 38.00
    handles H-KNOB 5 Pewter knob 42.50
    total 855.50

    """
  expect_switch(before, "--to Heritage --length 'Oven wall=1570'", after)
}

test "only a wall whose length changes has its filler moved to the wall" with scenarios {
  before = """
    range Heritage
    wall 1700 Left
    appliance DW-60 600 Dishwasher 449.00
    unit H-D500 500 Oak drawers 340.00
    unit H-B600 600 Oak base unit 235.00
    wall 1700 Right
    appliance WM-60 600 Washer 399.00
    unit H-D500 500 Oak drawers 340.00
    unit H-B600 600 Oak base unit 235.00
    handles H-KNOB 8 Pewter knob 68.00
    total 2066.00

    """
  stdout = """
    Left, 1680 mm (was 1700)
      was  appliance 600, drawers 500, cupboard 600
      now  appliance 600, drawers 450, cupboard 600, filler 30

    Right, 1700 mm
      was  appliance 600, drawers 500, cupboard 600
      now  appliance 600, filler 50, drawers 450, cupboard 600

                Heritage     Metro
    Handles            8        10
    End panels         0         0
    Total       2,066.00  1,396.00

    """
  with_quote(before, () => {
    expect run_command("quote --to Metro --length Left=1680") == CommandResult { stdout }
  })
}

test "a wall that ends with an appliance gets longer by a filler below it" with scenarios {
  before = """
    range Metro
    wall 1200 Utility
    unit M-B600 600 White base unit 99.00
    appliance WM-60 600 Washer 399.00 # her own
    handles M-KNOB 1 Steel knob 2.40
    total 500.40

    """
  after = """
    range Metro
    wall 1250 Utility
    unit M-B600 600 White base unit 99.00
    appliance WM-60 600 Washer 399.00 # her own
    filler M-FB 50 White base filler 14.00
    handles M-KNOB 1 Steel knob 2.40
    total 514.40

    """
  expect_switch(before, "--to Metro --length Utility=1250", after)
}

test "a surveyed wall's new filler goes at the wall, and not beside a held sink" with scenarios {
  before = """
    range Heritage
    wall 1900 Window wall
    sink H-S800 800 Oak sink base 310.00
    holds 20 780 Sink
    unit H-D500 500 Oak drawers 340.00 # cutlery
    unit H-B600 600 Oak base unit 235.00
    total 885.00

    """
  after = """
    range Metro
    wall 1880 Window wall
    sink M-S800 800 White sink base 129.00
    holds 20 780 Sink
    unit M-D450 450 White drawers 149.00 # cutlery
    unit M-B600 600 White base unit 99.00
    filler M-FB 30 White base filler 14.00
    handles M-BAR 7 Steel bar handle 27.30
    total 418.30

    """
  expect_switch(before, "--to Metro --length 'Window wall=1880'", after)
}

test "a wall that ends with a tall filler can't have a new length" with scenarios {
  text = """
    range Heritage
    wall 1200 Back
    unit H-B600 600 Oak base unit 235.00
    unit H-L500 500 Oak larder 610.00
    filler H-FT 100 Oak tall filler 72.00
    total 917.00

    """
  message = "quote:5: can't fit Back: "
    + "what's tall has to cover just what it did, so it can't take up a new length"
  expect_misfit(text, "--to Heritage --length Back=1230", message)
}

test "a length that can't be fitted leaves the quote unchanged" with scenarios {
  text = """
    range Metro
    wall 600 Alcove
    unit M-D600 600 White drawers 169.00
    handles M-KNOB 4 Steel knob 9.60
    total 178.60

    """
  message = "quote:3: can't fit Alcove: no Metro units and fillers make up the 460 mm of this line"
  expect_misfit(text, "--to Metro --length Alcove=460", message)
}

test "a wrong --length is quoted, and the quote is unchanged" with scenarios {
  (given, message) = each(
    ("Pantry=1260", `"Pantry=1260": no wall has this name`),
    ("-Side=1260", `"-Side=1260": no wall has this name`),
    ("Side=126cm", `"Side=126cm": expected NAME=MM, in whole millimeters above zero`),
    ("Side", `"Side": expected NAME=MM, in whole millimeters above zero`),
    ("Side=1200 --length Side=1260", `"Side=1200": this wall is named again by "Side=1260"`),
  )
  expect_refusal(side, "--to Metro --length {given}", "--length {message}")
}

test "a wall that only adds up to its new length is refused" with scenarios {
  text = """
    range Heritage
    wall 1200 Side
    unit H-B600 600 Oak base unit 235.00
    unit H-D500 500 Oak drawers 340.00
    total 575.00

    """
  message = "quote:2: this wall is 1200 mm long, but its lines add up to 1100 mm"
  expect_refusal(text, "--to Metro --length Side=1100", message)
}
