fn rewritten(line: Str, description: Str, price: Str) -> Text {
  var columns = Columns(line)
  last = columns.words().size - 1
  columns.set_number(last, price)
  columns.set_text(1, last, description)
  columns.text()
}

test "a note begins at a word that begins with #" {
  expect Columns("  charge Flat no#4 60.00 #paid 10.00\r").words()
    == ["charge", "Flat", "no#4", "60.00"]
  expect Columns(each("", " \t", "# a note", "\r")).words().is_empty()
}

test "the columns stay where they were" {
  expect rewritten("  unit  Base unit     189.00  # bin\r", "Café", "9.00")
    == "  unit  Café            9.00  # bin\r"
  expect rewritten("unit          189.00", "Door", "9.00") == "unit  Door      9.00"
  expect rewritten("unit  Door    189.00", "", "9.00") == "unit            9.00"
}

test "a long text pushes the next column along" {
  expect rewritten("unit  Door  189.00", "Three drawers", "9.00") == "unit  Three drawers  9.00"
}

test "single spaces and tabs are kept" {
  expect rewritten("unit Base unit\t189.00", "Door", "9.00") == "unit Door\t9.00"
  expect Columns("a \rb").text() == "a \rb"
}

table Fragment | text: Str {
  word         | "né"
  space        | " "
  tab          | "\t"
  hash         | "#"
  line_end     | "\r"
}

test "a line that isn't edited is written as it was read" (fragments: List<Fragment>, other: Text) {
  line = fragments.map(fragment => fragment.text).join("") + other
  expect Columns(line).text() == line
}
