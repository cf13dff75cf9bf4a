import ./samples { heritage, metro }
import ./switch { CannotFit }

// A cupboard with one handle and one open side.
const wall = "range Heritage\nwall 600\n  unit    H-B600  600  235.00\n  open\n"

// Returns what follows the wall in the switched quote, up to its total.
fn below_wall(rest: Str, target: Catalog) -> Text {
  text = switch.switch(quote.parse("{wall}{rest}total 0.00"), heritage(), target).text
  (text.cut_text("open\n").1 else "").cut_text("total ").0
}

fn metro_edited(from: Str, to: Str) -> Catalog {
  catalog.parse("Metro", samples.metro_csv.replace(from, to))
}

test "the counts are corrected on their own lines" {
  expect below_wall("panels H-PB 5 0.00 # left\ncharge 1.00\nhandles H-KNOB 9 0.00\n", metro())
    == "panels M-PB 1  White base end panel 32.00 # left\n"
      + "charge 1.00\nhandles M-KNOB 1  Steel knob 2.40\n"
}

test "a style of handle that the range lacks becomes its first" {
  expect below_wall("handles H-CUP 1 0.00\n", metro()).starts_with("handles M-BAR 1 ")
}

test "lines that are missing are added below the walls" {
  lines = below_wall("# a note\n\ncharge 1.00\n", metro())
  expect lines.lines().map(line => line.words().list().join(" ")) == [
    "# a note",
    "handles M-BAR 1 Steel bar handle 3.90",
    "panels M-PB 1 White base end panel 32.00",
    "",
    "charge 1.00",
  ]
}

test "a line that's repeated or not needed is removed, apart from its note" {
  plain = metro_edited("600,,1,,99.00", "600,,0,finished,99.00")
  expect below_wall("handles H-CUP 1 0.00 # pewter\npanels H-PB 1 0.00\n", plain) == "# pewter\n"
  expect below_wall("panels H-PT 1 0.00\n" + "handles H-KNOB 1 0.00\n".repeat(2), metro())
    == "handles M-KNOB 1  Steel knob 2.40\npanels M-PB 1  White base end panel 32.00\n"
}

test "handles and panels that can't be recounted are refused" {
  expect below_wall(each("handles X 1 0.00\n", "panels X 1 0.00\n"), metro()) fails Problem {
    line: 5,
    ..,
  }

  expect below_wall("handles H-CUP 1 0.00\nhandles H-KNOB 1 0.00\n", metro()) fails Problem {
    line: 6,
    ..,
  }

  expect below_wall("", metro_edited("M-PB,panel,,base", "M-PB,panel,,tall")) fails CannotFit {
    problems: [Problem { line: 3, .. }],
  }

  expect below_wall(
    "",
    catalog.parse("Metro", samples.metro_csv.cut_text("M-BAR").0),
  ) fails CannotFit { problems: [Problem { line: 2, .. }] }
}
