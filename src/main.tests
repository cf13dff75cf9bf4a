// The whole command: its options, the files that it reads, and how it saves. Each main_*.tests file
// runs it on one part of a quote.
import server/scenarios {
  CommandResult, check_all_or_nothing, check_concurrent, read_file, run_command, write_file,
}
import ./command { expect_misfit, expect_refusal, expect_switch, with_quote }
import ./samples

const oak_quote = "range Heritage\nwall 500 North\nunit H-U500 500 175.00\ntotal 175.00\n"

const white_quote = """
  range Metro
  wall 500 North
  unit M-U400 400  White wall unit 64.00
  filler M-FU 100  White wall filler 14.00
  handles M-BAR 1  Steel bar handle 3.90
  total 81.90

  """

const changes = """
  North, 500 mm
    was  cupboard 500
    now  cupboard 400, filler 100

              Heritage  Metro
  Handles            0      1
  End panels         0      0
  Total         175.00  81.90

  """

test "the quote is switched in place" with scenarios {
  with_quote(oak_quote, () => {
    expect run_command("quote --to Metro") == CommandResult { stdout: changes }
    expect read_file("quote") == white_quote
  })
}

test "a dry run prints the new quote, and keeps the old one" with scenarios {
  with_quote(oak_quote, () => {
    expect run_command("quote --to Metro --dry-run")
      == CommandResult { stdout: white_quote, stderr: changes }
    expect read_file("quote") == oak_quote
  })
}

test "one wall that can't be fitted leaves the whole quote unchanged" with scenarios {
  text = oak_quote + "wall 150 South\nunit H-R150 150 120.00\ntotal 295.00\n"
  expect_misfit(text, "--to Metro", "quote:6: can't fit South: Metro has no wine rack (base)")
}

test "the line that can't be fitted is named, even after others that can" with scenarios {
  text = """
    range Heritage
    wall 600 North
    unit H-B600 600 Oak base unit 235.00
    wall 750 South
    unit H-B600 600 Oak base unit 235.00
    unit H-R150 150 Oak wine rack 120.00
    total 590.00

    """
  expect_misfit(text, "--to Metro", "quote:6: can't fit South: Metro has no wine rack (base)")
}

test "a unit that only the old catalog fixes is written as fixed, below its note" with scenarios {
  (note, note_line) = each(("", ""), (" # left-hand bowl", "# left-hand bowl\n"))
  before = """
    range Heritage
    wall 1400 A
    unit H-B600 600 Oak base unit 235.00
    unit H-S800 800 Oak sink base 310.00{note}
    handles H-KNOB 3 Pewter knob 25.50
    total 570.50

    """
  after = """
    range Loose
    wall 1400 A
    unit M-B600 600 White base unit 99.00
    {note_line}fixed M-S800 800 White sink base 129.00
    handles M-KNOB 3 Steel knob 7.20
    total 235.20

    """
  loose = samples.metro_csv.replace("M-S800,sink", "M-S800,unit")
  expect_switch(before, "--to Loose", after, catalogs: [("loose.csv", loose)])
}

test "whatever fails, the quote is the old one or the new one" with scenarios {
  with_quote(oak_quote, () => check_all_or_nothing("quote --to Metro"))
}

test "two switches at once act as if one ran after the other" with scenarios {
  second = each(
    "quote --to Metro",
    "quote --to Heritage",
    "quote --to Heritage --dry-run",
    "quote --to Metro --length North=600",
  )
  with_quote(oak_quote, () => check_concurrent("quote --to Metro", second, busy: ["changed"]))
}

test "a catalog is named in lower case, in any alphabet" with scenarios {
  with_quote(oak_quote, catalogs: [("élan.csv", samples.metro_csv)], () => {
    expect run_command("quote --to Élan").stderr == ""
    expect read_file("quote") == white_quote.replace("Metro", "Élan")
  })
}

test "a file that's missing or wrong is named" with scenarios {
  (arguments, message) = each(
    ("lost --to Metro", "lost: no such file or folder"),
    ("quote --to Pine", "catalogs/pine.csv: no such file or folder"),
    ("quote --to Metro --catalogs other", "other/heritage.csv:1: there's no column named code"),
    ("typo --to Metro", "typo:2: expected wall LENGTH NAME"),
  )
  with_quote(oak_quote, () => {
    write_file("other/heritage.csv", "sku\nB600\n")
    write_file("typo", oak_quote.replace("wall 500", "wall"))
    expect run_command(arguments)
      == CommandResult { exit_code: 2, stderr: "switch-range: {message}\n" }
    expect read_file("quote") == oak_quote
  })
}

test "an empty catalog is a wrong file, and not a kitchen that won't fit" with scenarios {
  csv = each("", "<html>Not found</html>\n")
  message = "catalogs/metro.csv:1: there are no products in this catalog"
  expect_refusal(oak_quote, "--to Metro", message, catalogs: [("metro.csv", csv)])
}

test "a range's name can't begin a note or leave the catalogs' folder" with scenarios {
  with_quote(oak_quote, () => {
    write_file("catalogs/#2.csv", samples.metro_csv)
    write_file("catalogs/1.50#2.csv", samples.metro_csv)
    write_file("metro.csv", samples.metro_csv)
    expect run_command("quote --to={each("#2", "1.50#2", "../metro", "")}").exit_code == 2
    expect read_file("quote") == oak_quote
  })
}
