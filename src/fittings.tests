import ./samples { walls_of }

const base = "unit H-B500 500 0.00"
const tall = "unit H-L500 500 0.00"

// Returns the line and level of each side that needs a panel.
fn panels(lines: [Str]) -> Text {
  bare_sides(walls_of(lines)[0]).map(side => "{side.line}:{side.level.name}").join(" ")
}

test "handles are counted on every wall" {
  lines = ["wall 1000", base, "unit H-D500 500 0.00", "wall 600", "appliance - 100 0.00", tall]
  expect count_handles(walls_of(lines)) == 6
}

test "a side needs a panel at an open end or a gap" {
  expect panels(["wall 1000", base, base]) == ""
  expect panels(["wall 500", "open", base, "open"]) == "3:base 3:base"
  expect panels(["wall 1900", base, "gap 900", base]) == "2:base 4:base"
  expect panels(["wall 550", base, "filler H-FB 50 0.00", "open"]) == "2:base"
}

test "only a tall cabinet covers a tall one" {
  expect panels(["wall 1500", base, tall, tall]) == "3:tall"
  expect panels(["wall 1600", base, "appliance - 600 0.00", tall]) == "4:tall"
}

test "a finished side needs no panel" {
  expect panels(["wall 500", "unit H-U500 500 0.00", "open"]) == ""
}
