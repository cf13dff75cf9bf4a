import ./samples { heritage, metro }

const text = """
  range Heritage
  wall 2550
  unit H-B500 500 0.00
  unit H-D600 600 0.00
  filler H-FB 50 0.00
  sink H-S800 800 0.00
  appliance - 600 0.00
  handles H-CUP 6 0.00
  # a note
  charge Delivery 60.00
  total 60.00
  """

fn breach_after(from: Str, to: Str, typed: Str = text, given: [Str] = []) -> Breach? {
  // With everything free, a wall can change and leave the bill right.
  var free = heritage()
  for edit cabinet in free.cabinets { cabinet.product.price = 0 }
  for edit strip in free.strips { strip.product.price = 0 }
  for edit handle in free.handles { handle.product.price = 0 }
  find_breach(
    quote.parse(typed),
    free,
    typed.replace(from, to),
    free,
    given.map(one => lengths.read(one)),
  )
}

test "a fair refit passes" {
  expect breach_after("H-B500 500 0.00\nunit H-D600 600", "H-B600 600 0.00\nunit H-D500 500")
    is none
  expect breach_after("H-D600 600 0.00\nfiller H-FB 50", "H-D500 500 0.00\nfiller H-FB 150") is none
}

test "each broken rule is noticed" {
  expect breach_after("H-FB 50", "H-FB 51") == :unreadable
  expect breach_after("wall 2550", "wall 2560\ngap 10") == :wall_changed
  expect breach_after(
    "filler H-FB 50 0.00\nsink H-S800 800",
    "sink H-S800 800 0.00\nfiller H-FB 50",
  ) == :fixed_piece_moved
  expect breach_after("appliance - 600", "unit H-B600 600") == :fixed_piece_moved
  expect breach_after("H-D600", "H-B600") == :purpose_changed
  expect breach_after(each("# a note", "Delivery"), "") == :line_lost
}

// Takes one wall's lines without their prices, before and after.
fn breach_between(
  length: Int,
  before: [Str],
  after: [Str],
  source: Catalog,
  target: Catalog,
) -> Breach? {
  was = audit_reader.walls(wall_quote(length, before), source) else return :unreadable
  now = audit_reader.walls(wall_quote(length, after), target) else return :unreadable
  compare_walls(was[0], now[0], target)
}

fn wall_quote(length: Int, lines: [Str]) -> Quote {
  quote.parse(samples.quote_of(["wall {length}", lines.map(line => "{line} 0.00").join("\n")]))
}

test "one of two like neighbors can't go, though they may merge" {
  before = ["unit H-B300 300", "unit H-B300 300"]
  dropped = ["filler H-FB 150", "unit H-B300 300", "filler H-FB 150"]
  merged = ["unit H-B500 500", "filler H-FB 100"]
  expect breach_between(600, before, dropped, heritage(), heritage()) == :unit_dropped
  expect breach_between(600, before, merged, heritage(), heritage()) is none
}

test "what's tall may change within its stretch, but has to cover just that" {
  (cupboard, larder) = ("unit H-B500 500", "unit H-L500 500")
  before = ["filler H-FB 50", cupboard, larder, "filler H-FT 100"]
  moved = some(Breach.tall_edge_moved)
  (after, breach): (List<Str>, Breach?) = each(
    ([cupboard, "filler H-FB 50", "filler H-FT 100", larder], none),
    (["filler H-FB 100", cupboard, larder, "filler H-FT 50"], moved),
    ([cupboard, larder, "filler H-FT 100", "filler H-FB 50"], moved),
    (["filler H-FB 50", cupboard, larder, "filler H-FB 100"], moved),
    (["filler H-FT 50", cupboard, larder, "filler H-FT 100"], moved),
  )
  expect breach_between(1150, before, after, heritage(), heritage()) == breach
}

test "a unit can't be dropped because one beyond a tall filler has grown" {
  (narrow, strip) = ("unit H-B300 300", "filler H-FB 150")
  before = [narrow, narrow, "filler H-FT 50", narrow, strip, strip]
  after = [strip, narrow, strip, "filler H-FT 50", "unit H-B600 600"]
  expect breach_between(1250, before, after, heritage(), heritage()) == :unit_dropped
}

test "the quote or either catalog can pin a cabinet" {
  pinning = catalog.parse("Heritage", samples.heritage_csv.replace("H-D600,unit", "H-D600,fixed"))
  (keyword, is_in_source, is_in_target) =
    (each("unit", "sink", "fixed"), each(true, false), each(true, false))
  (drawers, filler) = ("{keyword} H-D600 600", "filler H-FB 50")
  source = if is_in_source { copy pinning } else { heritage() }
  target = if is_in_target { copy pinning } else { heritage() }
  expect breach_between(650, [drawers, filler], [filler, drawers], source, target)
    == if keyword != "unit" or is_in_source or is_in_target {
      some(Breach.fixed_piece_moved)
    } else {
      none
    }
}

test "a pin that's lost, changed or made up is noticed" {
  loose = catalog.parse("Heritage", samples.heritage_csv.replace("sink,sink", "unit,sink"))
  (before, after, breach): (Str, Str, Breach?) = each(
    ("unit H-S800 800", "fixed H-S800 800", none),
    ("unit H-S800 800", "unit H-S800 800", some(Breach.pin_changed)),
    ("sink H-S800 800", "unit H-S800 800", some(Breach.pin_changed)),
    ("sink H-S800 800", "fixed H-S800 800", some(Breach.pin_changed)),
  )
  expect breach_between(800, [before], [after], heritage(), loose) == breach
  expect breach_between(800, ["unit H-S800 800"], ["fixed H-S800 800"], loose, loose)
    == :pin_changed
}

test "a width that the catalog doesn't sell is noticed" {
  after = each(
    ["unit H-B300 300", "filler H-FB 200"],
    ["unit H-B300 450", "filler H-FB 50"],
    ["gap 495", "filler H-FB 5"],
  )
  expect audit_reader.walls(wall_quote(500, after), heritage()) is none
}

const example: Str = embed "../example/quote.txt"
const example_in_metro: Str = embed "../example/quote-metro.txt"

// Audits the example's switch, with its result single-spaced and then edited.
fn breach_in_example(from: Str, to: Str) -> Breach? {
  edited = single_spaced(example_in_metro).replace(from, to)
  find_breach(quote.parse(single_spaced(example)), heritage(), edited, metro())
}

fn single_spaced(lines: Str) -> Text {
  lines.lines().map(line => line.words().list().join(" ")).join("\n")
}

test "each mistake in a bill is noticed" {
  expect breach_in_example("Metro", "Metro") is none
  (from, to, breach) = each(
    ("range Metro", "range Heritage", Breach.wrong_range),
    ("larder 229.00", "larder 229.01", Breach.wrong_price),
    ("wall filler 14.00", "wall filler 38.00", Breach.wrong_price),
    ("knob 55.20", "knob 2.40", Breach.wrong_price),
    ("panel 72.00", "panel 24.00", Breach.wrong_price),
    ("M-KNOB", "H-KNOB", Breach.wrong_price),
    ("23 Steel knob 55.20", "21 Steel knob 50.40", Breach.wrong_handles),
    ("3 White wall end panel 72.00", "4 White wall end panel 96.00", Breach.wrong_panels),
    ("M-PT 1 White tall end panel 75.00", "M-PB 1 White base end panel 32.00", Breach.wrong_panels),
    ("2429.20", "2429.21", Breach.wrong_sum),
    ("547.84\ntotal 3287.04", "547.85\ntotal 3287.05", Breach.wrong_sum),
    ("3287.04", "6162.60", Breach.wrong_sum),
  )
  expect breach_in_example(from, to) == breach
}

test "a note that's lost, changed, repeated or moved is noticed, and so is a new charge or rate" {
  (from, to) = each(
    (" # cutlery tray", ""),
    ("cutlery tray", "cutlery"),
    ("larder 229.00", "larder 229.00 # the hob goes here"),
    (
      " # scribe to the wall\nunit M-D600 600 White drawers 169.00 # cutlery tray",
      " # cutlery tray\nunit M-D600 600 White drawers 169.00 # scribe to the wall",
    ),
    ("Furniture and appliances", "Furniture"),
    ("percent 20%", "charge 0.00\npercent 20%"),
    ("20% VAT 547.84\ntotal 3287.04", "0% VAT 0.00\ntotal 2739.20"),
  )
  expect breach_in_example(from, to) == :wording_changed
}

const hob = "filler H-FB 100 0.00\nfixed H-B500 500 0.00\nholds 150 500 Hob"

const window =
  "filler H-FB 150 0.00\ngap 1000 Window # tiled\nholds 1400 2100\nfiller H-FB 150 0.00"

fn breach_when_held(from: Str, to: Str) -> Breach? {
  wall =
    "wall 2420\n{hob}\nunit H-B500 500 0.00\nfiller H-FB 10 0.00\n{window}\nfiller H-FB 10 0.00"
  breach_after(
    from,
    to,
    "range Heritage\n{wall}\nhandles H-CUP 2 0.00\npanels H-PB 1 85.00\ntotal 85.00",
  )
}

test "a held cabinet may change, so long as it has its span, purpose and keyword" {
  broken = some(Breach.hold_broken)
  (after, breach): (Str, Breach?) = each(
    ("fixed H-B600 600 0.00\nholds 150 500 Hob", none),
    ("fixed H-B500 500 0.00\nholds 150 500 Hob\nfiller H-FB 100 0.00", none),
    ("fixed H-B500 500 0.00\nfiller H-FB 100 0.00\nholds 150 500 Hob", broken),
    ("fixed H-B300 300 0.00\nholds 150 500 Hob\nunit H-B300 300 0.00", broken),
    ("unit H-B300 300 0.00\nfixed H-B300 300 0.00\nholds 150 500 Hob", broken),
    ("fixed H-D600 600 0.00\nholds 150 500 Hob", broken),
    ("sink H-B600 600 0.00\nholds 150 500 Hob", broken),
    ("fixed H-B600 600 0.00\nholds 100 450 Hob", broken),
    ("fixed H-B600 600 0.00\nhandles H-CUP 0 0.00\nholds 150 500 Hob", broken),
    ("fixed H-B600 600 0.00", broken),
    ("fixed H-B600 600 0.00\nholds 150 500", some(Breach.line_lost)),
  )
  expect breach_when_held(hob, after) == breach
}

// Fillers that make up this width.
fn strips(width: Int) -> Text {
  if width == 0 { return "" }
  if width <= 150 { "filler H-FB {width} 0.00\n" } else { strips(100) + strips(width - 100) }
}

test "a held gap may shrink to its span, or grow by 150 mm at each edge" {
  (from, to) = (each(1100, 1110, 1400, 1401), each(2099, 2100, 2410, 2420))
  after =
    "{strips(from - 1100)}gap {to - from} Window # tiled\nholds 1400 2100\n{strips(2420 - to)}"
  is_fair = from is 1110 | 1400 and to is 2100 | 2410
  expect breach_when_held("filler H-FB 10 0.00\n{window}\nfiller H-FB 10 0.00\n", after)
    == if is_fair { none } else { some(Breach.hold_broken) }
}

test "only the width of a held gap's line may change" {
  expect breach_when_held(each(" Window", " # tiled"), "") == :line_lost
}

test "a wall has just the length that was asked for, and the rest of its line stays" {
  (before, after) = ("50 East # ask\nfiller H-FB 50", "80 East # ask\nfiller H-FB 80")
  typed = samples.quote_of(["wall 50 West\nfiller H-FB 50 0.00", "wall {before} 0.00"])
  expect breach_after(before, after, typed, ["East=80"]) is none
  expect breach_after(before, before, typed, ["East=80"]) == :wall_changed
  expect breach_after(before, after, typed, [each("East=50", "East=81", "West=80")])
    == :wall_changed
  expect breach_after(before, after.replace(each("East", "# ask"), ""), typed, ["East=80"])
    == :line_lost
}

test "a new length doesn't excuse a change to what's tall" {
  (before, after) = ("50 East\nfiller H-FT 50", "80 East\nfiller H-FT 80")
  expect breach_after(before, after, samples.quote_of(["wall {before} 0.00"]), ["East=80"])
    == :tall_edge_moved
}
