// These tests run the real main on a simulated machine.
import server/scenarios {
  CommandResult, check_all_or_nothing, check_concurrent, read_file, run_command, write_file,
}
import ./command { expect_misfit, expect_refusal, expect_switch, with_quote }
import ./samples

const oak_quote = "range Heritage\nwall 500 North\nunit H-U500 500 175.00\ntotal 175.00\n"
const white_quote = """
  range Metro
  wall 500 North
  unit M-U400 400  White wall unit 64.00
  filler M-FU 100  White wall filler 14.00
  handles M-BAR 1  Steel bar handle 3.90
  total 81.90

  """

const changes = """
  North, 500 mm
    was  cupboard 500
    now  cupboard 400, filler 100

              Heritage  Metro
  Handles            0      1
  End panels         0      0
  Total         175.00  81.90

  """

test "the quote is switched in place" with scenarios {
  with_quote(oak_quote, () => {
    expect run_command("quote --to Metro") == CommandResult { stdout: changes }
    expect read_file("quote") == white_quote
  })
}

test "a dry run prints the new quote, and keeps the old one" with scenarios {
  with_quote(oak_quote, () => {
    expect run_command("quote --to Metro --dry-run")
      == CommandResult { stdout: white_quote, stderr: changes }
    expect read_file("quote") == oak_quote
  })
}

test "one wall that can't be fitted leaves the whole quote unchanged" with scenarios {
  text = oak_quote + "wall 150 South\nunit H-R150 150 120.00\ntotal 295.00\n"
  expect_misfit(text, "--to Metro", "quote:6: can't fit South: Metro has no wine rack (base)")
}

test "a file that's missing or wrong is named" with scenarios {
  (arguments, message) = each(
    ("lost --to Metro", "lost: no such file or folder"),
    ("quote --to Pine", "catalogs/pine.csv: no such file or folder"),
    ("quote --to Metro --catalogs other", "other/heritage.csv:1: there's no column named code"),
    ("typo --to Metro", "typo:2: expected wall LENGTH NAME"),
  )
  with_quote(oak_quote, () => {
    write_file("other/heritage.csv", "sku\nB600\n")
    write_file("typo", oak_quote.replace("wall 500", "wall"))
    expect run_command(arguments)
      == CommandResult { exit_code: 2, stderr: "switch-range: {message}\n" }
    expect read_file("quote") == oak_quote
  })
}

test "a range's name can't begin a note or leave the catalogs' folder" with scenarios {
  with_quote(oak_quote, () => {
    write_file("catalogs/#2.csv", samples.metro_csv)
    write_file("catalogs/1.50#2.csv", samples.metro_csv)
    write_file("metro.csv", samples.metro_csv)
    expect run_command("quote --to={each("#2", "1.50#2", "../metro", "")}").exit_code == 2
    expect read_file("quote") == oak_quote
  })
}

test "whatever fails, the quote is the old one or the new one" with scenarios {
  with_quote(oak_quote, () => check_all_or_nothing("quote --to Metro"))
}

test "two switches at once act as if one ran after the other" with scenarios {
  second = each(
    "quote --to Metro",
    "quote --to Heritage",
    "quote --to Heritage --dry-run",
    "quote --to Metro --length North=600",
  )
  with_quote(oak_quote, () => check_concurrent("quote --to Metro", second, busy: ["changed"]))
}

test "a catalog is named in lower case, in any alphabet" with scenarios {
  with_quote(oak_quote, catalogs: [("élan.csv", samples.metro_csv)], () => {
    expect run_command("quote --to Élan").stderr == ""
    expect read_file("quote") == white_quote.replace("Metro", "Élan")
  })
}

test "an empty catalog is a wrong file, and not a kitchen that won't fit" with scenarios {
  csv = each("", "<html>Not found</html>\n")
  message = "catalogs/metro.csv:1: there are no products in this catalog"
  expect_refusal(oak_quote, "--to Metro", message, catalogs: [("metro.csv", csv)])
}

test "a larder doesn't run into the upper cupboards" with scenarios {
  before = """
    range Heritage
    wall 1600 Base
    unit H-B1000 1000 Oak double base unit 360.00
    unit H-L500 500 Oak larder 610.00
    filler H-FT 100 Oak tall filler 72.00
    wall 1600 Upper
    unit H-U1000 1000 Oak double wall unit 290.00
    gap 600 Larder
    total 1332.00

    """
  after = """
    range Metro
    wall 1600 Base
    unit M-B400 400 White base unit 81.00
    unit M-B600 600 White base unit 99.00
    unit M-L600 600 White larder 279.00
    wall 1600 Upper
    unit M-U400 400 White wall unit 64.00
    unit M-U600 600 White wall unit 79.00
    gap 600 Larder
    handles M-BAR 6 Steel bar handle 23.40
    panels M-PU 1 White wall end panel 24.00
    panels M-PT 1 White tall end panel 75.00
    total 724.40

    """
  expect_switch(before, "--to Metro", after)
}

test "a larder that shrinks leaves no hole in the upper row" with scenarios {
  before = """
    range Heritage
    wall 1040 Base
    filler H-FT 20 Oak tall filler 72.00
    unit H-L500 500 Oak larder 610.00
    unit H-B500 500 Oak base unit 210.00
    filler H-FB 20 Oak base filler 38.00
    total 930.00

    """
  after = """
    range Metro
    wall 1040 Base
    filler M-FT 120 White tall filler 29.00
    unit M-L400 400 White larder 229.00
    unit M-B400 400 White base unit 81.00
    filler M-FB 120 White base filler 14.00
    handles M-BAR 3 Steel bar handle 11.70
    panels M-PT 1 White tall end panel 75.00
    total 439.70

    """
  expect_switch(before, "--to Metro", after)
}

test "a base unit may get a filler beside a larder" with scenarios {
  before = """
    range Heritage
    wall 1100 Base
    open
    unit H-D500 500 Oak drawers 340.00
    unit H-L500 500 Oak larder 610.00
    filler H-FT 100 Oak tall filler 72.00
    total 1022.00

    """
  after = """
    range Metro
    wall 1100 Base
    open
    unit M-D450 450 White drawers 149.00
    filler M-FB 50 White base filler 14.00
    unit M-L600 600 White larder 279.00
    handles M-BAR 6 Steel bar handle 23.40
    panels M-PB 1 White base end panel 32.00
    panels M-PT 1 White tall end panel 75.00
    total 572.40

    """
  expect_switch(before, "--to Metro", after)
}

test "a wall is refused if it only fits by moving a larder's edge" with scenarios {
  text = """
    range Metro
    wall 1000 Base
    unit M-L400 400 White larder 229.00
    unit M-B600 600 White base unit 99.00
    total 328.00
    """
  message = "quote:3: can't fit Base: no Heritage units and fillers make up the 400 mm of this line"
  expect_misfit(text, "--to Heritage", message)
}

test "a line with a split amount is refused, and the quote is unchanged" with scenarios {
  cupboard = "wall 600 Base\nunit H-B600 600 Oak base unit 235.00"
  (spaces, word) = ("put two spaces before it", "add a word after the -")
  (lines, line, remedy) = each(
    ("{cupboard}\ncharge Worktop 1 250.00\ntotal 1485.00", 4, "{spaces} to keep 1"),
    ("{cupboard}\ncharge Discount -   50.00  # agreed\ntotal 185.00", 4, "{word} to keep it"),
    (
      "wall 900 Base\nappliance RC-90 900 Range cooker 1, 299.00\ntotal 1299.00",
      3,
      "{spaces} to keep 1,",
    ),
  )
  text = "range Heritage\n{lines}\n"
  message = "quote:{line}: write the amount as one word, or {remedy} in the description"
  expect_refusal(text, "--to Metro", message)
}

test "a number or a dash that isn't part of the amount is left alone" with scenarios {
  charges = """
    charge Delivery zone 2  120.00
    charge Parking bay 2 60.00
    charge Worktop 3000 250.00
    charge Fitting - two days 400.00
    charge Discount -50.00
    """
  wall = "wall 1200 Base\nappliance DW-60 600 449.00"
  expect_switch(
    "range Heritage\n{wall}\nunit H-B600 600 Oak base unit 235.00\n{charges}\ntotal 1464.00\n",
    "--to Metro",
    "range Metro\n{wall}\nunit M-B600 600 White base unit 99.00\n"
      + "handles M-BAR 1 Steel bar handle 3.90\n{charges}\ntotal 1331.90\n",
  )
}

const held_sink = """
  range Heritage
  wall 2600 Window wall
  unit H-D500 500 Oak drawers 340.00
  sink H-S1000 1000 Oak sink base 355.00
  holds 620 1380 Steel sink  # measured on site
  unit H-B500 500 Oak base unit 210.00
  appliance DW-60 600 Dishwasher 449.00
  handles H-KNOB 6 Pewter knob 51.00
  total 1405.00

  """

test "a held sink gets a filler on each side, and the right one goes below its holds line"
    with scenarios {
  before = """
    range Heritage
    wall 2200 Utility
    appliance WM-60 600 Washer 399.00
    sink H-S1000 1000 Oak sink base 355.00  # cut out for the waste
    # The customer keeps her own sink.
    holds 700 1500
    appliance DW-60 600 Dishwasher 449.00
    total 1203.00

    """
  after = """
    range Metro
    wall 2200 Utility
    appliance WM-60 600 Washer 399.00
    filler M-FB 100 White base filler 14.00
    sink M-S800 800 White sink base 129.00  # cut out for the waste
    # The customer keeps her own sink.
    holds 700 1500
    filler M-FB 100 White base filler 14.00
    appliance DW-60 600 Dishwasher 449.00
    handles M-BAR 2 Steel bar handle 7.80
    total 1012.80

    """
  expect_switch(before, "--to Metro", after, ["  moved  sink from 600-1600 to 700-1500"])
}

test "a sink and a hob that share a neighbor are fitted together" with scenarios {
  before = """
    range Heritage
    wall 3900 Long wall
    unit H-D500 500 Oak drawers 340.00
    sink H-S1000 1000 Oak sink base 355.00
    holds 620 1380 Sink
    unit H-B300 300 Oak base unit 165.00
    fixed H-B1000 1000 Oak double base unit 360.00
    holds 2010 2590 Hob
    unit H-B1000 1000 Oak double base unit 360.00
    filler H-FB 100 Oak base filler 38.00
    total 1618.00

    """
  after = """
    range Metro
    wall 3900 Long wall
    unit M-D600 600 White drawers 169.00
    sink M-S800 800 White sink base 129.00
    holds 620 1380 Sink
    unit M-B600 600 White base unit 99.00
    fixed M-B600 600 White base unit 99.00
    holds 2010 2590 Hob
    unit M-B600 600 White base unit 99.00
    unit M-B600 600 White base unit 99.00
    filler M-FB 100 White base filler 14.00
    handles M-BAR 10 Steel bar handle 39.00
    total 747.00

    """
  expect_switch(before, "--to Metro", after, [
    "  moved  sink from 500-1500 to 600-1400",
    "  moved  cupboard from 1800-2800 to 2000-2600",
  ])
}

test "a span that no cabinet covers leaves the quote unchanged" with scenarios {
  text = held_sink.replace("620 1380", "600 1401")
  message = "quote:3: can't fit Window wall: "
    + "no Metro units and fillers make up the 2000 mm of lines 3 to 6 around what's held"
  expect_misfit(text, "--to Metro", message)
}

test "a span that's measured from its cabinet's edge is refused" with scenarios {
  text = held_sink.replace("620 1380", "120 880")
  message = "quote:5: this span has to be inside the piece above, which is from 500 to 1500 mm"
  expect_refusal(text, "--to Metro", message)
}

test "wall units grow toward a held window" with scenarios {
  before = """
    range Metro
    wall 2000 Above the sink
    unit M-U400 400 White wall unit 64.00
    gap 1200 Window  # tiled reveal
    holds 500 1500 Frame
    unit M-U400 400 White wall unit 64.00
    wall 1500 Above the hob
    unit M-U600 600 White wall unit 79.00
    gap 900 Hood
    holds 750 1350
    total 207.00

    """
  after = """
    range Heritage
    wall 2000 Above the sink
    unit H-U500 500 Oak wall unit 175.00
    gap 1000 Window  # tiled reveal
    holds 500 1500 Frame
    unit H-U500 500 Oak wall unit 175.00
    wall 1500 Above the hob
    filler H-FU 100 Oak wall filler 38.00
    unit H-U500 500 Oak wall unit 175.00
    gap 900 Hood
    holds 750 1350
    handles H-CUP 3 Pewter cup handle 34.50
    total 597.50

    """
  expect_switch(before, "--to Heritage", after, ["  moved  gap from 400-1600 to 500-1500"])
}

test "a larder doesn't grow into a held gap" with scenarios {
  text = """
    range Metro
    wall 1400 Door wall
    unit M-L400 400 White larder 229.00
    gap 1000 Door
    holds 600 1400
    total 229.00

    """
  message = "quote:3: can't fit Door wall: "
    + "no Heritage units and fillers make up the 400 mm of this line"
  expect_misfit(text, "--to Heritage", message)
}

test "a held sink's move is reported, and the quote can be switched again" with scenarios {
  stdout = """
    Window wall, 2600 mm
      was  drawers 500, sink 1000, cupboard 500, appliance 600
      now  drawers 600, sink 800, cupboard 600, appliance 600
      moved  sink from 500-1500 to 600-1400

                Heritage   Metro
    Handles            6       7
    End panels         0       0
    Total       1,405.00  862.80

    """
  back = """
    range Heritage
    wall 2600 Window wall
    unit H-D600 600 Oak drawers 375.00
    sink H-S800 800 Oak sink base 310.00
    holds 620 1380 Steel sink  # measured on site
    unit H-B600 600 Oak base unit 235.00
    appliance DW-60 600 Dishwasher 449.00
    handles H-KNOB 6 Pewter knob 51.00
    total 1420.00

    """
  with_quote(held_sink, () => {
    expect run_command("quote --to Metro") == CommandResult { stdout }
    run = run_command("quote --to Heritage --dry-run")
    expect (run.exit_code, run.stdout) == (0, back)
  })
}

test "a filler is recut for a wall's surveyed length" with scenarios {
  before = """
    range Metro
    wall 2050 Window wall  # check at survey
    sink M-S800 800 White sink base 129.00
    appliance DW-60 600 Dishwasher 449.00
    unit M-B600 600 White base unit 99.00
    filler M-FB 50 White base filler 14.00  # scribe
    handles M-KNOB 3 Steel knob 7.20
    total 698.20

    """
  stdout = """
    Window wall, 2080 mm (was 2050)
      was  sink 800, appliance 600, cupboard 600, filler 50
      now  sink 800, appliance 600, cupboard 600, filler 80

                 Metro   Metro
    Handles          3       3
    End panels       0       0
    Total       698.20  698.20

    """
  after = before.replace("wall 2050", "wall 2080").replace("M-FB 50", "M-FB 80")
  command = "quote --to Metro --length 'Window wall=2080'"
  with_quote(before, () => {
    expect run_command("{command} -n") == CommandResult { stdout: after, stderr: stdout }
    expect read_file("quote") == before
    expect run_command(command) == CommandResult { stdout }
    expect read_file("quote") == after
  })
}

test "several walls are fitted straight to a new range and new lengths" with scenarios {
  before = """
    range Heritage
    wall 1550 Back
    appliance DW-60 600 Dishwasher 449.00
    sink H-S800 800 Oak sink base 310.00
    filler H-FB 150 Oak base filler 38.00
    wall 1550 Back upper
    gap 1000 Window
    unit H-U500 500 Oak wall unit 175.00
    filler H-FU 50 Oak wall filler 38.00
    handles H-KNOB 3 Pewter knob 25.50
    total 1035.50

    """
  after = """
    range Metro
    wall 1510 Back
    appliance DW-60 600 Dishwasher 449.00
    sink M-S800 800 White sink base 129.00
    filler M-FB 110 White base filler 14.00
    wall 1515 Back upper
    gap 1000 Window
    unit M-U400 400 White wall unit 64.00
    filler M-FU 115 White wall filler 14.00
    handles M-KNOB 3 Steel knob 7.20
    panels M-PU 1 White wall end panel 24.00
    total 701.20

    """
  expect_switch(before, "--to Metro --length 'Back upper=1515' --length Back=1510", after)
}

const side = """
  range Metro
  wall 1200 Side
  unit M-D600 600 White drawers 169.00
  unit M-B600 600 White base unit 99.00
  handles M-KNOB 5 Steel knob 12.00
  total 280.00

  """

test "a longer wall gets a filler at its right end" with scenarios {
  after = """
    range Metro
    wall 1260 Side
    unit M-D600 600 White drawers 169.00
    unit M-B600 600 White base unit 99.00
    filler M-FB 60 White base filler 14.00
    handles M-KNOB 5 Steel knob 12.00
    total 294.00

    """
  expect_switch(side, "--to Metro --length Side=1260", after)
}

test "a shorter wall gets a narrower last cabinet" with scenarios {
  after = """
    range Metro
    wall 1000 Side
    unit M-D600 600 White drawers 169.00
    unit M-B400 400 White base unit 81.00
    handles M-KNOB 5 Steel knob 12.00
    total 262.00

    """
  expect_switch(side, "--to Metro --length Side=1000", after)
}

test "a length that can't be fitted leaves the quote unchanged" with scenarios {
  text = """
    range Metro
    wall 600 Alcove
    unit M-D600 600 White drawers 169.00
    handles M-KNOB 4 Steel knob 9.60
    total 178.60

    """
  message = "quote:3: can't fit Alcove: no Metro units and fillers make up the 460 mm of this line"
  expect_misfit(text, "--to Metro --length Alcove=460", message)
}

test "a wrong --length is quoted, and the quote is unchanged" with scenarios {
  (given, message) = each(
    ("Pantry=1260", `"Pantry=1260": no wall has this name`),
    ("-Side=1260", `"-Side=1260": no wall has this name`),
    ("Side=126cm", `"Side=126cm": expected NAME=MM, in whole millimeters above zero`),
    ("Side", `"Side": expected NAME=MM, in whole millimeters above zero`),
    ("Side=1200 --length Side=1260", `"Side=1200": this wall is named again by "Side=1260"`),
  )
  expect_refusal(side, "--to Metro --length {given}", "--length {message}")
}

test "a discount whose minus is only on its amount is refused" with scenarios {
  text = """
    range Heritage
    wall 600 A
    unit H-B600 600 Oak base unit 235.00
    handles H-KNOB 1 Pewter knob 8.50
    percent 10% Trade discount -24.35
    total 219.15

    """
  message = "quote:5: this amount is below zero, but its rate isn't. "
    + "For a discount, put a minus before the rate, and otherwise take it off the amount"
  expect_refusal(text, "--to {each("Metro", "Heritage")}", message)
}

test "a tax on a bill below zero is worked out again" with scenarios {
  before = """
    range Heritage
    wall 600 A
    unit H-B600 600 Oak base unit 235.00
    handles H-KNOB 1 Pewter knob 8.50
    percent -10% Trade discount -24.35
    charge Credit for returns -300.00
    percent 20% VAT -16.17
    total -97.02

    """
  after = """
    range Metro
    wall 600 A
    unit M-B600 600 White base unit 99.00
    handles M-KNOB 1 Steel knob 2.40
    percent -10% Trade discount -10.14
    charge Credit for returns -300.00
    percent 20% VAT -41.75
    total -250.49

    """
  expect_switch(before, "--to Metro", after)
}

const heritage_extras = "H-PBG,panel,,base,,,,,160.00,Oak grooved end panel\n"
  + "H-BRASS,handle,knob,,,,,,19.00,Brass knob\n"

const fuller_heritage: Str = samples.heritage_csv + heritage_extras

test "a second kind of end panel is refused" with scenarios {
  text = """
    range Heritage
    wall 600 Island
    open
    unit H-B600 600 Oak base unit 235.00
    open
    handles H-KNOB 1 Pewter knob 8.50
    panels H-PB 1 Oak base end panel 85.00
    panels H-PBG 1 Oak grooved end panel 160.00 # faces the dining room
    total 488.50

    """
  message = "quote:8: there's no telling which units have this second kind of base end panel. "
    + "List the same one as on line 7, and put any difference in price on a charge line"
  catalogs = [("heritage.csv", fuller_heritage)]
  expect_refusal(text, "--to {each("Heritage", "Metro")}", message, catalogs)
}

test "a new price list keeps the chosen handle and panel" with scenarios {
  before = """
    range Heritage
    wall 600 Island
    unit H-B600 600 Oak base unit 235.00
    open
    handles H-BRASS 1 Brass knob 19.00
    panels H-PBG 1 Oak grooved end panel 160.00
    total 414.00

    """
  after = """
    range Heritage27
    wall 600 Island
    unit H-B600 600 Oak base unit 235.00
    open
    handles H-BRASS 1 Brass knob 21.00
    panels H-PBG 1 Oak grooved end panel 170.00
    total 426.00

    """
  raised =
    samples.heritage_csv + heritage_extras.replace("19.00", "21.00").replace("160.00", "170.00")
  catalogs = [("heritage.csv", fuller_heritage), ("heritage27.csv", raised[..])]
  expect_switch(before, "--to Heritage27", after, catalogs: catalogs)
}

test "rooms that are priced separately can't each have a handles line" with scenarios {
  text = """
    range Heritage
    wall 600 Kitchen
    unit H-B600 600 Oak base unit 235.00
    handles H-KNOB 1 Pewter knob 8.50
    percent -20 Kitchen offer -48.70
    subtotal Kitchen 194.80
    wall 600 Utility
    unit H-D600 600 Oak drawers 375.00
    handles H-KNOB 3 Pewter knob 25.50
    subtotal Utility 400.50
    total 595.30

    """
  message = "quote:9: handles are counted for the whole quote, "
    + "but a sum or a percentage comes between this line and line 4. "
    + "List them all on one line, or give each room a quote of its own"
  expect_refusal(text, "--to {each("Heritage", "Metro")}", message)
}

test "repeats with no sum or percentage between them are merged" with scenarios {
  before = """
    range Heritage
    wall 600 Left
    unit H-B600 600 Oak base unit 235.00
    open
    handles H-KNOB 1 Pewter knob 8.50
    panels H-PB 1 Oak base end panel 85.00
    wall 1100 Right
    open
    unit H-D600 600 Oak drawers 375.00
    unit H-L500 500 Oak larder 610.00
    handles H-KNOB 5 Pewter knob 42.50
    panels H-PB 1 Oak base end panel 85.00
    subtotal Furniture 1441.00
    panels H-PT 1 Oak tall end panel 190.00
    total 1631.00

    """
  after = """
    range Heritage
    wall 600 Left
    unit H-B600 600 Oak base unit 235.00
    open
    handles H-KNOB 6 Pewter knob 51.00
    panels H-PB 2 Oak base end panel 170.00
    wall 1100 Right
    open
    unit H-D600 600 Oak drawers 375.00
    unit H-L500 500 Oak larder 610.00
    subtotal Furniture 1441.00
    panels H-PT 1 Oak tall end panel 190.00
    total 1631.00

    """
  expect_switch(before, "--to Heritage", after)
}

test "a surveyed wall's new filler goes at the wall, and not beside the hob" with scenarios {
  before = """
    range Heritage
    wall 1600 Oven wall
    fixed H-D600 600 Oak drawers 375.00 # the hob goes here
    unit H-B1000 1000 Oak double base unit 360.00 # pan storage
    handles H-KNOB 5 Pewter knob 42.50
    total 777.50

    """
  after = """
    range Heritage
    wall 1570 Oven wall
    fixed H-D600 600 Oak drawers 375.00 # the hob goes here
    unit H-B300 300 Oak base unit 165.00 # pan storage
    unit H-B600 600 Oak base unit 235.00
    filler H-FB 70 Oak base filler 38.00
    handles H-KNOB 5 Pewter knob 42.50
    total 855.50

    """
  expect_switch(before, "--to Heritage --length 'Oven wall=1570'", after)
}

test "only a wall whose length changes has its filler moved to the wall" with scenarios {
  before = """
    range Heritage
    wall 1700 Left
    appliance DW-60 600 Dishwasher 449.00
    unit H-D500 500 Oak drawers 340.00
    unit H-B600 600 Oak base unit 235.00
    wall 1700 Right
    appliance WM-60 600 Washer 399.00
    unit H-D500 500 Oak drawers 340.00
    unit H-B600 600 Oak base unit 235.00
    handles H-KNOB 8 Pewter knob 68.00
    total 2066.00

    """
  stdout = """
    Left, 1680 mm (was 1700)
      was  appliance 600, drawers 500, cupboard 600
      now  appliance 600, drawers 450, cupboard 600, filler 30

    Right, 1700 mm
      was  appliance 600, drawers 500, cupboard 600
      now  appliance 600, filler 50, drawers 450, cupboard 600

                Heritage     Metro
    Handles            8        10
    End panels         0         0
    Total       2,066.00  1,396.00

    """
  with_quote(before, () => {
    expect run_command("quote --to Metro --length Left=1680") == CommandResult { stdout }
  })
}
