// The whole command, on prices, charges and percentages.
import server/scenarios { run_command, write_file }
import ./command { expect_refusal, expect_switch, with_quote }
import ./samples

test "a price that was edited by hand is replaced, and a description becomes a note"
    with scenarios {
  before = """
    range Heritage
    wall 1200 Side
    unit H-B600 600 Bin cupboard 235.00 # by the door
    unit H-D600 600 Oak drawers 300.00
    handles H-CUP 4 Pewter cup handle 46.00
    total 581.00

    """
  after = """
    range Metro
    wall 1200 Side
    unit M-B600 600 White base unit 99.00 # by the door  # was: Bin cupboard
    unit M-D600 600 White drawers 169.00
    handles M-BAR 5 Steel bar handle 19.50
    total 287.50

    """

  // The prices come from the folder that's named, and not from the usual one.
  with_quote(before, catalogs: [("heritage.csv", ""), ("metro.csv", "")], () => {
    write_file("lists/heritage.csv", samples.heritage_csv)
    write_file("lists/metro.csv", samples.metro_csv)
    run = run_command("quote --to Metro --catalogs lists --dry-run")
    expect (run.exit_code, run.stdout) == (0, after)
  })
}

test "a discount is its rate of a bill that the switch takes below zero" with scenarios {
  before = """
    range Heritage
    wall 600 A
    unit H-B600 600 Oak base unit 235.00
    handles H-KNOB 1 Pewter knob 8.50
    charge Deposit -200.00
    percent -10 Sale -4.35
    total 39.15

    """
  after = """
    range Metro
    wall 600 A
    unit M-B600 600 White base unit 99.00
    handles M-KNOB 1 Steel knob 2.40
    charge Deposit -200.00
    percent -10 Sale 9.86
    total -88.74

    """
  expect_switch(before, "--to Metro", after)
}

test "a tax on a bill below zero is worked out again" with scenarios {
  before = """
    range Heritage
    wall 600 A
    unit H-B600 600 Oak base unit 235.00
    handles H-KNOB 1 Pewter knob 8.50
    percent -10% Trade discount -24.35
    charge Credit for returns -300.00
    percent 20% VAT -16.17
    total -97.02

    """
  after = """
    range Metro
    wall 600 A
    unit M-B600 600 White base unit 99.00
    handles M-KNOB 1 Steel knob 2.40
    percent -10% Trade discount -10.14
    charge Credit for returns -300.00
    percent 20% VAT -41.75
    total -250.49

    """
  expect_switch(before, "--to Metro", after)
}

test "a discount whose minus is only on its amount is refused" with scenarios {
  text = """
    range Heritage
    wall 600 A
    unit H-B600 600 Oak base unit 235.00
    handles H-KNOB 1 Pewter knob 8.50
    percent 10% Trade discount -24.35
    total 219.15

    """
  message = "quote:5: this amount is below zero, but its rate isn't. "
    + "For a discount, put a minus before the rate, and otherwise take it off the amount"
  expect_refusal(text, "--to {each("Metro", "Heritage")}", message)
}

test "a line with a split amount is refused, and the quote is unchanged" with scenarios {
  cupboard = "wall 600 Base\nunit H-B600 600 Oak base unit 235.00"
  (spaces, word) = ("put two spaces before it", "add a word after the -")
  (lines, line, remedy) = each(
    ("{cupboard}\ncharge Worktop 1 250.00\ntotal 1485.00", 4, "{spaces} to keep 1"),
    ("{cupboard}\ncharge Discount -   50.00  # agreed\ntotal 185.00", 4, "{word} to keep it"),
    (
      "wall 900 Base\nappliance RC-90 900 Range cooker 1, 299.00\ntotal 1299.00",
      3,
      "{spaces} to keep 1,",
    ),
  )
  text = "range Heritage\n{lines}\n"
  message = "quote:{line}: write the amount as one word, or {remedy} in the description"
  expect_refusal(text, "--to Metro", message)
}

test "a number or a dash that isn't part of the amount is left alone" with scenarios {
  charges = """
    charge Delivery zone 2  120.00
    charge Parking bay 2 60.00
    charge Worktop 3000 250.00
    charge Fitting - two days 400.00
    charge Discount -50.00
    """
  wall = "wall 1200 Base\nappliance DW-60 600 449.00"
  expect_switch(
    "range Heritage\n{wall}\nunit H-B600 600 Oak base unit 235.00\n{charges}\ntotal 1464.00\n",
    "--to Metro",
    "range Metro\n{wall}\nunit M-B600 600 White base unit 99.00\n"
      + "handles M-BAR 1 Steel bar handle 3.90\n{charges}\ntotal 1331.90\n",
  )
}

test "the typing that README.md lists under Limits is read as it says" with scenarios {
  rest = "charge Worktop 3.60 #W12 oak 450.00\ncharge Fitting 96.40\npercent 12 1/2% Service"
  expect_switch(
    "range Heritage\n{rest} 0.00\ntotal 1 100.00\n",
    "--to Metro",
    "range Metro\n{rest} 12.00\ntotal 1 112.00\n",
  )
}
