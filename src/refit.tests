import ./samples { metro, range_of, walls_of }

fn label(listed: Listed) -> Text {
  match listed.piece {
    :cabinet(cabinet) => "{listed.line}:{cabinet.product.code}"
    :filler(strip, width) => "{listed.line}:{strip.product.code}/{width}"
    :appliance(width) | :gap(width) => "{listed.line}:{width}"
  }
}

// Takes a wall's lines without their prices.
fn outcome(lines: [Str], target: Catalog, growth: Int = 0) -> Text {
  priced = lines.map(line => if line == "open" { "open" } else { "{line} 0.00" })
  wall = walls_of(priced.map(line => line[..]))[0]
  fitted = refit(wall, target, growth) catch e { return "{e.problem.line}: {e.problem.message}" }
  fitted.map(label).join(" ")
}

fn metro_with(row: Str) -> Catalog { catalog.parse("Metro", samples.metro_csv + row) }

test "each side of a sink or an appliance is fitted by itself" {
  lines = [
    "wall 2950",
    "filler H-FB 50",
    "unit H-D500 500",
    "sink H-S800 800",
    "appliance - 600",
    "unit H-B1000 1000",
    "open",
  ]
  expect outcome(lines, metro()) == "2:M-FB/100 3:M-D450 4:M-S800 5:600 6:M-B400 6:M-B600 7:0"
}

test "each side of a tall edge may get a filler, even beside one on the other side" {
  lines = ["wall 1000", "open", "unit H-D500 500", "unit H-L500 500", "open"]
  expect outcome(lines, metro()) == "2:0 3:M-D450 3:M-FB/50 4:M-FT/100 4:M-L400 5:0"
  expect outcome(["wall 550", "filler H-FB 50", "unit H-L500 500", "open"], metro())
    == "2:M-FB/50 3:M-FT/100 3:M-L400 4:0"
}

test "a tall filler by itself keeps its place and its width" {
  lines = ["wall 1050", "unit H-B500 500", "filler H-FT 50", "unit H-B500 500"]
  expect outcome(lines, metro()) == "2:M-B400 2:M-FB/100 3:M-FT/50 4:M-B400 4:M-FB/100"
  expect outcome(["wall 750", "unit H-B600 600", "filler H-FT 150"], metro())
    == "3: no Metro units and fillers make up the 150 mm of this line"
}

test "a side that can't be filled is named by its own lines" {
  lines = ["wall 1110", "unit H-B600 600", "unit H-L500 500", "filler H-FT 10"]
  expect outcome(lines, catalog.parse("Metro", samples.metro_csv.replace("tall,400", "tall,700")))
    == "3: no Metro units and fillers make up the 510 mm of lines 3 to 4"
}

test "only neighbors with the same purpose merge" {
  target = catalog.parse("Metro", samples.metro_csv.replace("base,300", "base,900"))
  expect outcome(["wall 600", "unit H-B300 300", "unit H-B300 300"], target) == "2:M-B600"
  expect outcome(["wall 800", "unit H-B300 300", "unit H-D500 500"], target)
    == "2: no Metro units and fillers make up the 800 mm of lines 2 to 3"
}

test "a merge doesn't give a unit up for a filler" {
  (narrow, wide) = ("unit H-B300 300", "unit H-B600 600")
  lines = each(["wall 900", wide, narrow], ["wall 900", narrow, wide])
  expect outcome(lines, range_of([600]))
    == "2: no Test units and fillers make up the 900 mm of lines 2 to 3"
  expect outcome(lines, range_of([600, 601])).contains("2:B601")
}

test "a merge doesn't give a unit up for a neighbor with another purpose" {
  lines = ["wall 1600", "unit H-B500 500", "unit H-B500 500", "unit H-D600 600"]
  expect outcome(lines, range_of([500], [1100]))
    == "2: no Test units and fillers make up the 1600 mm of lines 2 to 4"
}

test "three units may become two that are no wider than the widest" {
  lines = ["wall 1200", "unit H-B300 300", "unit H-B600 600", "unit H-B300 300"]
  expect outcome(lines, range_of([600])) == "2:B600 3:B600"
}

test "a new filler matches its unit's level, and keeps away from an open end" {
  expect outcome(["wall 500", "unit H-L500 500", "open"], metro()) == "2:M-FT/100 2:M-L400 3:0"
  expect outcome(["wall 500", "open", "unit H-U500 500"], metro()) == "2:0 3:M-U400 3:M-FU/100"
}

test "the cheapest equivalent is chosen, unless the original is on offer" {
  target = metro_with("X,unit,cupboard,base,600,,1,,98.00,\nY,filler,,base,60,40,,,5.00,\n")
  expect outcome(["wall 650", "unit H-B600 600", "filler H-FB 50"], target) == "2:X 3:Y/50"

  same = catalog.parse("Heritage", samples.heritage_csv + "X,unit,cupboard,base,600,,1,,1.00,")
  expect outcome(["wall 600", "unit H-B600 600"], same) == "2:H-B600"
}

test "a filler that's on offer isn't swapped for a cheaper one" {
  same = catalog.parse("Heritage", samples.heritage_csv + "Y,filler,,base,60,40,,,5.00,")
  expect outcome(["wall 650", "unit H-B600 600", "filler H-FB 50"], same) == "2:H-B600 3:H-FB/50"
}

const remedy = "To let it change, list it as sink or fixed, with a holds line below it"

test "says why a wall can't be fitted" {
  expect outcome(["wall 150", "unit H-R150 150"], metro()) == "2: Metro has no wine rack (base)"
  expect outcome(["wall 1000", "sink H-S1000 1000"], metro())
    == "2: Metro has no 1000 mm sink (base), and this one has to stay put. {remedy}"
  expect outcome(["wall 500", "fixed H-L500 500"], metro())
    == "2: Metro has no 500 mm larder (tall), and this one has to stay put"
  expect outcome(["wall 10", "filler H-FB 10"], metro())
    == "2: no Metro units and fillers make up the 10 mm of this line"
}

test "a purpose that the new catalog pins isn't resized" {
  expect outcome(["wall 500", "unit H-D500 500"], metro_with("X,fixed,drawers,base,250,,1,,1.00,"))
    == "2: Metro has no 500 mm drawers (base), and this one has to stay put. {remedy}"
}

test "a held cabinet stays as it is if it can, though moving it would spare other units" {
  lines = ["wall 1410", "filler H-FB 10", "unit H-B600 600", "sink H-S800 800", "holds 700 1300"]
  expect outcome(lines, metro()) == outcome(lines[..4], metro())
  expect outcome(lines, metro()).contains("3:M-B400")
}

test "a held cabinet may move without changing its width" {
  lines = ["wall 950", "filler H-FB 150", "sink H-S800 800", "holds 200 900"]
  expect outcome(lines, metro()) == "2:M-FB/120 3:M-S800 3:M-FB/30"
}

test "a held cabinet is neither split nor merged" {
  expect outcome(["wall 1000", "fixed H-B1000 1000", "holds 0 600"], metro())
    == "2: no Metro units and fillers make up the 1000 mm of this line around what's held"
  expect outcome(["wall 600", "unit H-B300 300", "fixed H-B300 300", "holds 300 600"], range_of([
    600,
  ])) == "2: no Test units and fillers make up the 600 mm of lines 2 to 3 around what's held"
}

test "held cabinets that touch are fitted together" {
  lines = ["wall 1500", "sink H-S1000 1000", "holds 0 800", "fixed H-D500 500", "holds 1000 1500"]
  expect outcome(lines, metro()) == "2:M-S800 2:M-FB/100 4:M-D600"
}

test "a held cabinet never gets two fillers side by side" {
  sink = ["sink H-S1000 1000", "holds 0 800"]
  expect outcome(["wall 1020", sink[0], sink[1], "filler H-FB 20"], metro())
    .starts_with("2: no Metro")
  expect outcome(["wall 1600", sink[0], sink[1], "unit H-D600 600"], metro())
    == "2:M-S800 2:M-FB/120 4:M-D600 4:M-FB/80"
}

test "a held cabinet is refused if a strip on each side isn't enough" {
  lines = ["wall 1085", "filler H-FB 20", "sink H-S1000 1000", "holds 200 800", "filler H-FB 65"]
  expect outcome(lines, metro())
    == "2: no Metro units and fillers make up the 1085 mm of lines 2 to 5 around what's held"
}

test "a held cabinet takes no room from what's pinned or tall" {
  neighbor =
    each("fixed H-B600 600", "appliance - 600", "gap 600", "unit H-L500 500 0.00\nfiller H-FT 100")
  expect outcome(["wall 1100", "fixed H-D500 500", "holds 0 500", neighbor], metro())
    == "2: no Metro units and fillers make up the 500 mm of this line around what's held"
}

test "a held gap may shrink to its span, and no further" {
  (unit, target) = ("unit H-B500 500", range_of([600]))
  expect outcome(["wall 2000", unit, "gap 1000", "holds 600 1400", unit], target)
    == "2:B600 3:800 5:B600"
  expect outcome(
    ["wall 2000", unit, "gap 1000", each("holds 599 1400", "holds 600 1401"), unit],
    target,
  ) == "2: no Test units and fillers make up the 2000 mm of lines 2 to 5 around what's held"
}

test "a held gap may grow by 150 mm at each edge, and no more" {
  lines = ["wall 2000", "unit H-B500 500", "gap 1000", "holds 500 1500", "unit H-D500 500"]
  expect outcome(lines, range_of([350], [350], min_filler: 300)) == "2:B350 3:1300 5:D350"
  (left, right) = each((349, 350), (350, 349))
  expect outcome(lines, range_of([left], [right], min_filler: 300)).starts_with("2: no Test units")
}

test "a filler goes between a cabinet and a held gap, sooner than the gap changes" {
  target = catalog.parse("Metro", samples.metro_csv.replace("450", "260"))
  lines = ["wall 1500", "unit H-D500 500", "gap 1000", "holds 700 1400"]
  expect outcome(lines, target) == "2:M-FB/120 2:M-D260 2:M-FB/120 3:1000"
}

test "a held cabinet may grow into a held gap" {
  lines = ["wall 1500", "gap 1000", "holds 0 900", "fixed H-D500 500", "holds 1000 1500"]
  expect outcome(lines, metro()) == "2:900 4:M-D600"
}

test "a huge held gap that needn't change isn't searched" {
  lines = ["wall 4000000500", "gap 4000000000", "holds 0 1", "unit H-D500 500"]
  expect outcome(lines, metro()) == "2:4000000000 4:M-D450 4:M-FB/50"
}

test "only the last stretch takes up a new length" {
  lines = ["wall 900", "filler H-FB 50", "sink H-S800 800", "filler H-FB 50"]
  expect outcome(lines, metro(), 70) == "2:M-FB/50 3:M-S800 4:M-FB/120"
  expect outcome(lines, metro(), -50) == "2:M-FB/50 3:M-S800"
  expect outcome(lines, metro(), 71)
    == "4: no Metro units and fillers make up the 121 mm of this line"
  expect outcome(lines, metro(), -51) == "4: the 850 mm before this line can't be made any shorter"
}

test "no unit is dropped to shorten a wall" {
  lines = ["wall 900", "unit H-B600 600", "unit H-B300 300"]
  expect outcome(lines, metro(), -300) == "2:M-B300 3:M-B300"
  expect outcome(lines, range_of([600]), -300)
    == "2: no Test units and fillers make up the 600 mm of lines 2 to 3"
}

test "a row that doesn't reach the corner can't have a new length" {
  lines = each(["wall 600", "unit H-B600 600", "open"], ["wall 900", "unit H-B600 600", "gap 300"])
  expect outcome(lines, metro(), each(-200, 50))
    == "3: the row doesn't reach the corner, so it can't take up a new length"
}

test "a held gap follows the wall's end as far as its span, or for 150 mm" {
  lines = ["wall 1600", "unit H-B600 600", "gap 1000", "holds 900 1500"]
  expect outcome(lines, metro(), -100) == "2:M-B600 3:900"
  expect outcome(lines, metro(), 150) == "2:M-B600 3:1150"
  expect outcome(lines, metro(), each(-1000, -101, 151)).ends_with("around what's held")
}

test "a new length never changes what's tall" {
  (larder, strip) = ("unit H-L500 500", "filler H-FT 100")
  expect outcome(
    each(["wall 600", larder, strip], ["wall 600", strip, larder]),
    metro(),
    each(-100, 20),
  ) == "3: what's tall has to cover just what it did, so it can't take up a new length"

  lines = ["wall 650", larder, strip, "filler H-FB 50"]
  expect outcome(lines, metro(), 30) == "2:M-L600 4:M-FB/80"
  expect outcome(lines, metro(), -50) == "2:M-L600"
  expect outcome(lines, metro(), -150) == "4: the 600 mm before this line can't be made any shorter"
}

test "a last piece that stays put gets a filler after it, or the wall is refused" {
  lines = ["wall 1400", "unit H-B600 600", each("sink H-S800 800", "appliance - 800")]
  width = each(20, 120)
  expect outcome(lines, metro(), width) == "{outcome(lines, metro())} 3:M-FB/{width}"
  for room in [19, 121] {
    expect outcome(lines, metro(), room)
      == "3: no Metro base filler makes up the {room} mm after this line"
  }

  expect outcome(lines, metro(), -200)
    == "3: this has to stay put, so the wall can't be any shorter"
}

test "a filler after an appliance has its row's level, and is never tall" {
  (first, code) =
    each(("unit H-U500 500", "M-FU"), ("unit H-L500 500", "M-FB"), ("gap 500", "M-FB"))
  expect outcome(["wall 1100", first, "appliance - 600"], metro(), 50)
    .ends_with("3:600 3:{code}/50")
}

test "a surveyed wall's new filler moves past all that's right of what's tall, held or fixed" {
  (first, fitted) = each(
    ("appliance - 600", "2:600"),
    ("fixed H-B600 600 0.00\nholds 0 600", "2:M-B600"),
    ("gap 600 0.00\nholds 0 600", "2:600"),
    ("unit H-L500 500 0.00\nfiller H-FT 100", "2:M-L600"),
  )
  lines = ["wall 2300", first, "unit H-D500 500", "unit H-B600 600", "unit H-D600 600"]
  at = first.count("\n") + 3
  expect outcome(lines, metro(), -10)
    == "{fitted} {at}:M-D450 {at + 1}:M-B600 {at + 2}:M-D600 {at + 2}:M-FB/40"
}

test "a surveyed wall's filler stays if it's old, or the wall doesn't end in its kind of cabinet" {
  (drawers, cupboard) = ("unit H-D500 500", "unit H-B600 600")
  expect outcome(["wall 650", "filler H-FB 50", cupboard], metro(), -20) == "2:M-FB/30 3:M-B600"
  expect outcome(["wall 1500", drawers, "unit H-U1000 1000"], metro(), -20)
    == "2:M-FB/30 2:M-D450 3:M-U400 3:M-U600"
  expect outcome(["wall 1100", drawers, "fixed H-B600 600", "holds 500 1000"], metro(), -20)
    == "2:M-FB/30 2:M-D450 3:M-B600"
  expect outcome(["wall 1220", drawers, cupboard, "filler H-FB 120"], metro(), 10)
    == "2:M-FB/60 2:M-D450 3:M-B600 4:M-FB/120"
}

test "a new filler that moves to the wall doesn't take the line of one that's removed" {
  (cupboard, drawers) = ("unit H-B600 600", "unit H-D600 600")
  lines = ["wall 2320", "unit H-D500 500", cupboard, drawers, cupboard, "filler H-FB 20"]
  expect outcome(lines, metro(), -35) == "2:M-D450 3:M-B600 4:M-D600 5:M-B600 5:M-FB/35"
}
