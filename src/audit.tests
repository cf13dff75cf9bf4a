import ./samples { heritage }

const text = """
  range Heritage
  wall 2550
  unit H-B500 500 0.00
  unit H-D600 600 0.00
  filler H-FB 50 0.00
  sink H-S800 800 0.00
  appliance - 600 0.00
  # a note
  charge Delivery 60.00
  total 60.00
  """

fn breach_after(from: Str, to: Str) -> Breach? {
  original = quote.parse(text)
  find_breach(original, kitchen.walls(original, heritage()), text.replace(from, to), heritage())
}

test "a fair refit passes" {
  expect breach_after("H-B500 500 0.00\nunit H-D600 600", "H-B600 600 0.00\nunit H-D500 500")
    is none
  expect breach_after("H-D600 600 0.00\nfiller H-FB 50", "H-D500 500 0.00\nfiller H-FB 150") is none
}

test "each broken rule is noticed" {
  expect breach_after("H-FB 50", "H-FB 51") == :unreadable
  expect breach_after("wall 2550", "wall 2560\ngap 10") == :wall_changed
  expect breach_after(
    "filler H-FB 50 0.00\nsink H-S800 800",
    "sink H-S800 800 0.00\nfiller H-FB 50",
  ) == :fixed_piece_moved
  expect breach_after("appliance - 600", "unit H-B600 600") == :fixed_piece_moved
  expect breach_after("H-D600", "H-B600") == :purpose_changed
  expect breach_after(each("# a note", "Delivery"), "") == :line_lost
}
