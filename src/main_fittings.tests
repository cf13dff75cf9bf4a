// The whole command, on the lines for handles and end panels.
import server/scenarios
import ./command { expect_refusal, expect_switch }
import ./samples

const heritage_extras = "H-PBG,panel,,base,,,,,160.00,Oak grooved end panel\n"
  + "H-BRASS,handle,knob,,,,,,19.00,Brass knob\n"

const fuller_heritage: Str = samples.heritage_csv + heritage_extras

test "a new price list keeps the chosen handle and panel" with scenarios {
  before = """
    range Heritage
    wall 600 Island
    unit H-B600 600 Oak base unit 235.00
    open
    handles H-BRASS 1 Brass knob 19.00
    panels H-PBG 1 Oak grooved end panel 160.00
    total 414.00

    """
  after = """
    range Heritage27
    wall 600 Island
    unit H-B600 600 Oak base unit 235.00
    open
    handles H-BRASS 1 Brass knob 21.00
    panels H-PBG 1 Oak grooved end panel 170.00
    total 426.00

    """
  raised =
    samples.heritage_csv + heritage_extras.replace("19.00", "21.00").replace("160.00", "170.00")
  catalogs = [("heritage.csv", fuller_heritage), ("heritage27.csv", raised[..])]
  expect_switch(before, "--to Heritage27", after, catalogs: catalogs)
}

test "repeats with no sum or percentage between them are merged" with scenarios {
  before = """
    range Heritage
    wall 600 Left
    unit H-B600 600 Oak base unit 235.00
    open
    handles H-KNOB 1 Pewter knob 8.50
    panels H-PB 1 Oak base end panel 85.00
    wall 1100 Right
    open
    unit H-D600 600 Oak drawers 375.00
    unit H-L500 500 Oak larder 610.00
    handles H-KNOB 5 Pewter knob 42.50
    panels H-PB 1 Oak base end panel 85.00
    subtotal Furniture 1441.00
    panels H-PT 1 Oak tall end panel 190.00
    total 1631.00

    """
  after = """
    range Heritage
    wall 600 Left
    unit H-B600 600 Oak base unit 235.00
    open
    handles H-KNOB 6 Pewter knob 51.00
    panels H-PB 2 Oak base end panel 170.00
    wall 1100 Right
    open
    unit H-D600 600 Oak drawers 375.00
    unit H-L500 500 Oak larder 610.00
    subtotal Furniture 1441.00
    panels H-PT 1 Oak tall end panel 190.00
    total 1631.00

    """
  expect_switch(before, "--to Heritage", after)
}

test "a second kind of end panel is refused" with scenarios {
  text = """
    range Heritage
    wall 600 Island
    open
    unit H-B600 600 Oak base unit 235.00
    open
    handles H-KNOB 1 Pewter knob 8.50
    panels H-PB 1 Oak base end panel 85.00
    panels H-PBG 1 Oak grooved end panel 160.00 # faces the dining room
    total 488.50

    """
  message = "quote:8: there's no telling which units have this second kind of base end panel. "
    + "List the same one as on line 7, and put any difference in price on a charge line"
  catalogs = [("heritage.csv", fuller_heritage)]
  expect_refusal(text, "--to {each("Heritage", "Metro")}", message, catalogs)
}

test "rooms that are priced separately can't each have a handles line" with scenarios {
  text = """
    range Heritage
    wall 600 Kitchen
    unit H-B600 600 Oak base unit 235.00
    handles H-KNOB 1 Pewter knob 8.50
    percent -20 Kitchen offer -48.70
    subtotal Kitchen 194.80
    wall 600 Utility
    unit H-D600 600 Oak drawers 375.00
    handles H-KNOB 3 Pewter knob 25.50
    subtotal Utility 400.50
    total 595.30

    """
  message = "quote:9: handles are counted for the whole quote, "
    + "but a sum or a percentage comes between this line and line 4. "
    + "List them all on one line, or give each room a quote of its own"
  expect_refusal(text, "--to {each("Heritage", "Metro")}", message)
}
