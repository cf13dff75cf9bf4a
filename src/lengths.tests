import ./samples

fn outcome(names: [Str], given: [Str]) -> Text {
  walls = samples.walls_of([names.map(name => "wall 600 {name}\ngap 600").join("\n")])
  found = for_walls(walls, given.map(text => read(text))) catch BadLength(bad) {
    return "{bad.given}: {bad.reason}"
  }

  found.map(length => "{length}").join(" ")
}

test "each length goes to the wall with just that name" {
  expect outcome(["Back upper", "", "Back"], ["Back=700", "Back upper=800"]) == "800 600 700"
  expect outcome(["Back", "Back", "A=B"], ["A=B=0700"]) == "600 600 700"
}

test "a name is matched exactly as it's typed, without its note" {
  names = [each("  Bay  no#4", "Bay  no#4\r", "Bay  no#4\t# check")]
  expect outcome(names, ["Bay  no#4=700"]) == "700"
  for other in ["Bay", "Bay no#4", "bay  no#4", "Bay  no#4 ", " Bay  no#4", "Bay  no#4\t# check"] {
    expect outcome(names, ["{other}=700"]) == "{other}=700: no wall has this name"
  }
}

test "a name that's shared or repeated is refused, whatever its length" {
  expect outcome(["Back", "Back"], ["Back=600"]) == "Back=600: 2 walls have this name"
  again = each("Back=600", "Back=700")
  expect outcome(["Back", "Side"], ["Back=600", "Side=700", again])
    == "Back=600: this wall is named again by \"{again}\""
}

test "anything but a name and whole millimeters is refused" {
  given = each(
    "",
    "A",
    "700",
    "=700",
    "A=",
    "A=0",
    "A=-7",
    "A=+7",
    "A= 7",
    "A=7.5",
    "A=7cm",
    "A=7=",
    "A=4294967296",
  )
  expect outcome(["A", ""], [given]) == "{given}: expected NAME=MM, in whole millimeters above zero"
}
