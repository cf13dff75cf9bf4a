// The whole command, on walls that have tall units.
import server/scenarios
import ./command { expect_misfit, expect_switch }

test "a larder doesn't run into the upper cupboards" with scenarios {
  before = """
    range Heritage
    wall 1600 Base
    unit H-B1000 1000 Oak double base unit 360.00
    unit H-L500 500 Oak larder 610.00
    filler H-FT 100 Oak tall filler 72.00
    wall 1600 Upper
    unit H-U1000 1000 Oak double wall unit 290.00
    gap 600 Larder
    total 1332.00

    """
  after = """
    range Metro
    wall 1600 Base
    unit M-B400 400 White base unit 81.00
    unit M-B600 600 White base unit 99.00
    unit M-L600 600 White larder 279.00
    wall 1600 Upper
    unit M-U400 400 White wall unit 64.00
    unit M-U600 600 White wall unit 79.00
    gap 600 Larder
    handles M-BAR 6 Steel bar handle 23.40
    panels M-PU 1 White wall end panel 24.00
    panels M-PT 1 White tall end panel 75.00
    total 724.40

    """
  expect_switch(before, "--to Metro", after)
}

test "a larder that shrinks leaves no hole in the upper row" with scenarios {
  before = """
    range Heritage
    wall 1040 Base
    filler H-FT 20 Oak tall filler 72.00
    unit H-L500 500 Oak larder 610.00
    unit H-B500 500 Oak base unit 210.00
    filler H-FB 20 Oak base filler 38.00
    total 930.00

    """
  after = """
    range Metro
    wall 1040 Base
    filler M-FT 120 White tall filler 29.00
    unit M-L400 400 White larder 229.00
    unit M-B400 400 White base unit 81.00
    filler M-FB 120 White base filler 14.00
    handles M-BAR 3 Steel bar handle 11.70
    panels M-PT 1 White tall end panel 75.00
    total 439.70

    """
  expect_switch(before, "--to Metro", after)
}

test "a base unit may get a filler beside a larder" with scenarios {
  before = """
    range Heritage
    wall 1100 Base
    open
    unit H-D500 500 Oak drawers 340.00
    unit H-L500 500 Oak larder 610.00
    filler H-FT 100 Oak tall filler 72.00
    total 1022.00

    """
  after = """
    range Metro
    wall 1100 Base
    open
    unit M-D450 450 White drawers 149.00
    filler M-FB 50 White base filler 14.00
    unit M-L600 600 White larder 279.00
    handles M-BAR 6 Steel bar handle 23.40
    panels M-PB 1 White base end panel 32.00
    panels M-PT 1 White tall end panel 75.00
    total 572.40

    """
  expect_switch(before, "--to Metro", after)
}

test "a wall is refused if it only fits by moving a larder's edge" with scenarios {
  text = """
    range Metro
    wall 1000 Base
    unit M-L400 400 White larder 229.00
    unit M-B600 600 White base unit 99.00
    total 328.00
    """
  message = "quote:3: can't fit Base: no Heritage units and fillers make up the 400 mm of this line"
  expect_misfit(text, "--to Heritage", message)
}

test "a larder doesn't grow into a held gap" with scenarios {
  text = """
    range Metro
    wall 1400 Door wall
    unit M-L400 400 White larder 229.00
    gap 1000 Door
    holds 600 1400
    total 229.00

    """
  message = "quote:3: can't fit Door wall: "
    + "no Heritage units and fillers make up the 400 mm of this line"
  expect_misfit(text, "--to Heritage", message)
}
