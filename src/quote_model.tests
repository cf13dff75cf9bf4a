// A model of a whole switch. It types up random ranges and walls, with every kind of line, and
// works out just what the quote should become. The layouts come from `checked_refit`, and the rest
// from README.md and NOTES.md.
import random { Rng }
import ./catalog { Cabinet, Catalog, Level, Product }
import ./random_kitchens { pick }
import ./kitchen { Listed, Piece }
import ./layouts
import ./lengths { NewLength }
import ./problem { Problem }
import ./quote
import ./switch { CannotFit }

fn money(cents: Int) -> Text {
  (if cents < 0 { "-" } else { "" }) + "{cents.abs() / 100}.{(cents.abs() % 100).zero_pad(2)}"
}

fn csv_row(product: Product, rest: Str) -> Text {
  "{product.code},{product.description},{money(product.price.units)},{rest}\n"
}

fn read_from_csv(range: Catalog) -> Catalog {
  var text = "code,description,price,kind,purpose,level,width,min_width,handles,sides\n"
  for unit in range.cabinets {
    kind = if not unit.is_fixed {
      "unit"
    } else if unit.purpose.name == "sink" {
      "sink"
    } else {
      "fixed"
    }

    purpose = "{unit.purpose.name},{unit.purpose.level.name}"
    sides = if unit.has_finished_sides { "finished" } else { "" }
    text.add(csv_row(unit.product, "{kind},{purpose},{unit.width},,{unit.handles},{sides}"))
  }

  for strip in range.strips {
    text.add(
      csv_row(strip.product, "filler,,{strip.level.name},{strip.max_width},{strip.min_width},,")
    )
  }

  for handle in range.handles {
    text.add(csv_row(handle.product, "handle,{handle.style},,,,,"))
  }

  for panel in range.panels {
    text.add(csv_row(panel.product, "panel,,{panel.level.name},,,,"))
  }

  catalog.parse(range.name, text)
}

type Amount = nothing | cents(Int) | tenths_of_a_percent(Int) | subtotal | total

// A line that the switched quote should have.
data Row { words: Text = "", amount: Amount = :nothing, note: Text = "" }

fn product_row(keyword: Str, product: Product, number: Int, count: Int) -> Row {
  Row {
    words: "{keyword} {product.code} {number} {product.description}",
    amount: :cents(product.price.units * count),
  }
}

fn piece_row(piece: Piece, cabinet_keyword: Str) -> Row {
  match piece {
    :cabinet(cabinet) => product_row(cabinet_keyword, cabinet.product, cabinet.width, 1)
    :filler(strip, width) => product_row("filler", strip.product, width, 1)
    :appliance(width) => Row { words: "appliance DW {width} Dishwasher", amount: :cents(44900) }
    :gap(0) => Row { words: "open" }
    :gap(width) => Row { words: "gap {width} Window" }
  }
}

// A quote as it's typed, beside what it should become.
data Case {
  has_holds: Bool,
  has_lengths: Bool,
  asked: List<NewLength> = [],
  typed: List<Text> = [],
  expected: List<Row> = [],
  unmergeable: List<Int> = [],  // The lines that should get the quote refused.
}

// Types a line, usually with a numbered note, which it returns.
fn Case.type_line(edit self, edit rng: Rng, words: Str) -> Text {
  note = if rng.chance(0.7) { "# note {@typed.size}" } else { "" }
  space = pick(edit rng, [" ", "   ", "\t"])
  @typed.push(pick(edit rng, ["", "  "]) + words.replace(" ", space) + " " + note)
  note
}

// Adds a line that stays, though if it's a sum it's typed wrong.
fn Case.keep(edit self, edit rng: Rng, row: Row) {
  amount: Text = match row.amount {
    :nothing => ""
    :cents(cents) => money(cents)
    else => "7.77"
  }

  note = @type_line(edit rng, "{row.words} {amount}")
  @expected.push(Row { ..row, note })
}

// Adds a product's line, at the wrong price, that should become `rows`.
fn Case.replace(edit self, edit rng: Rng, was: Row, take rows: List<Row>) {
  is_reworded = rng.chance(0.2)
  words = was.words + if is_reworded { " in blue" } else { "" }
  var note = @type_line(edit rng, "{words} 1,000.01")
  if is_reworded { note.add(" # was: {words.words().list()[3..].join(" ")}") }
  match rows.find_where(row => row.words.cut(' ').0 == words.cut(' ').0) {
    some(at) => rows[at].note = note
    none => if not note.is_empty() { @expected.push(Row { note }) }
  }

  @expected.append(rows)
}

fn Case.add_other_lines(edit self, edit rng: Rng) {
  while rng.chance(0.3) {
    row = pick(edit rng, [
      Row {},
      Row { words: "charge Plumbing", amount: :cents(9005) },
      Row { words: "charge Deposit", amount: :cents(-100_000) },
      Row { words: "percent 17.5% VAT", amount: :tenths_of_a_percent(175) },
      Row { words: "percent -10 Sale", amount: :tenths_of_a_percent(-100) },
      Row { words: "subtotal", amount: :subtotal },
      Row { words: "total so far", amount: :total },
    ])
    @keep(edit rng, row)
  }
}

// Adds a wall, and returns its new pieces, or none if it can't be fitted.
fn Case.add_wall(edit self, edit rng: Rng, source: Catalog, target: Catalog) -> List<Piece>? {
  wall = random_kitchens.wall(edit rng, source, @has_holds)
  var name = "North", growth = 0
  if @has_lengths and rng.chance(0.7) {
    (name, growth) = ("East{@asked.size}", random_kitchens.growth(edit rng, wall))
    @asked.push(lengths.read("{name}={wall.length + growth}"))
  }

  fitted = layouts.checked_refit(wall, target, growth)
  pieces: List<Listed> = copy fitted else []
  wall_note = @type_line(edit rng, "wall {wall.length} {name}")
  @expected.push(Row { words: "wall {wall.length + growth} {name}", note: wall_note })
  for listed in wall.pieces {
    // If the catalog pins a cabinet, the quote needn't, unless it has a holds line.
    keyword = match listed.piece {
      :cabinet(Cabinet { is_fixed: false, .. }) => "unit"
      :cabinet(cabinet) if source.cabinets.has(cabinet) and listed.hold is none =>
        pick(edit rng, ["unit", "sink", "fixed"])
      else => pick(edit rng, ["sink", "fixed"])
    }

    @add_other_lines(edit rng)
    was = piece_row(listed.piece, keyword)
    var own = pieces.filter(new => new.line == listed.line)
    below_holds = if listed.hold is not none and own.last()?.piece is some(:filler(..)) {
      own.pop()
    } else {
      none
    }

    if listed.hold is not none and own is [new] and new.piece is :gap(_) {
      note = @type_line(edit rng, was.words)
      @expected.push(Row { ..piece_row(new.piece, keyword), note })
    } else if listed.piece is :appliance(_) | :gap(_) {
      @keep(edit rng, was)
      if own is [_, closing] { @expected.push(piece_row(closing.piece, keyword)) }
    } else {
      needs_pin =
        keyword == "unit" and listed.piece.is_fixed() and not own.any(new => new.piece.is_fixed())
      new_keyword = if needs_pin { "fixed" } else { keyword }
      @replace(edit rng, was, own.map(new => piece_row(new.piece, new_keyword)))
    }

    hold = listed.hold else continue
    while rng.chance(0.3) { @keep(edit rng, Row {}) }
    @keep(edit rng, Row { words: "holds {hold.span.from} {hold.span.to} Sink" })
    if below_holds is some(new) { @expected.push(piece_row(new.piece, keyword)) }
  }

  (try fitted).map(new => copy new.piece)
}

// Counts the panels at each joint between two neighbors.
fn panels_needed(wall: [Piece], level: Level) -> Int {
  row = wall.filter(piece => piece is not :filler(..))
  var count = 0
  for at in 1..row.size {
    if shows_side(row[at - 1], row[at], level) { count += 1 }
    if shows_side(row[at], row[at - 1], level) { count += 1 }
  }

  count
}

fn shows_side(piece: Piece, beside: Piece, level: Level) -> Bool {
  :cabinet(cabinet) = piece else return false
  cabinet.purpose.level == level and not cabinet.has_finished_sides and match beside {
    :cabinet(other) => other.purpose.level != level and other.purpose.level != :tall
    :appliance(_) => level == :tall
    else => true
  }
}

// The products on a fitting's lines, of which there are up to three. They're usually all the same.
fn some_lines<T: Copy>(edit rng: Rng, listed: [T]) -> List<T> {
  usual = pick(edit rng, listed)
  List.filled_by(pick(edit rng, [0, 0, 0, 1, 1, 1, 2, 2, 3]), _ => {
    if rng.chance(0.1) { pick(edit rng, listed) } else { usual }
  })
}

// Types a fitting's lines. Returns what's still to be added to the quote.
fn Case.add_fitting(
  edit self,
  edit rng: Rng,
  keyword: Str,
  products: [Product],
  take rows: List<Row>,
) -> List<Row> {
  var is_past_sum = false
  for at, product in products {
    start = @expected.size
    @add_other_lines(edit rng)
    if at > 0 and @expected[start..].any(row => row.amount is not :nothing | :cents(_)) {
      is_past_sum = true
    }

    @replace(edit rng, product_row(keyword, product, 9, 9), replace(edit rows, []))
    if is_past_sum or product != products[0] { @unmergeable.push(@typed.size) }
  }

  rows
}

fn fitting_rows(keyword: Str, product: Product, count: Int) -> List<Row> {
  if count == 0 { [] } else { [product_row(keyword, product, count, count)] }
}

fn Case.add_fittings(
  edit self,
  edit rng: Rng,
  source: Catalog,
  target: Catalog,
  walls: [List<Piece>],
) {
  typed = some_lines(edit rng, source.handles)
  in_style = target.handles.filter(new => new.style == typed.first()?.style)
  same = in_style.first_where(new => new.product.code == typed[0].product.code)
  handle = same else in_style.first() else target.handles[0]
  count = walls.sum(wall => wall.sum(piece => if piece is :cabinet(unit) {
    Int(unit.handles)
  } else {
    0
  }))

  handles = fitting_rows("handles", handle.product, count)
  var missing = @add_fitting(edit rng, "handles", typed.map(was => copy was.product), handles)

  for level in Level.all {
    lines = some_lines(edit rng, source.panels.filter(was => was.level == level))
    options = target.panels.filter(new => new.level == level)
    chosen = options.find_where(new => new.product.code == lines.first()?.product.code) else 0
    panels =
      fitting_rows("panels", options[chosen].product, walls.sum(wall => panels_needed(wall, level)))
    missing.append(@add_fitting(edit rng, "panels", lines.map(was => copy was.product), panels))
  }

  @expected.append(missing)
}

fn tidy(line: Str) -> Text { line.words().list().join(" ") }

fn Case.expected_lines(self) -> List<Text> {
  var lines = List<Text>(), total = 0, at_last_sum = 0
  for row in @expected {
    cents = match row.amount {
      :nothing => 0
      :cents(amount) => amount
      :tenths_of_a_percent(rate) => (total * rate + 500 * (total * rate).sign()) / 1000
      :subtotal => total - at_last_sum
      :total => total
    }

    if row.amount is :subtotal | :total { at_last_sum = total } else { total += cents }
    lines.push(
      tidy("{row.words} {if row.amount is :nothing { "" } else { money(cents) }} {row.note}")
    )
  }

  lines
}

fn check_generated_quote(seed: u64, is_crlf: Bool, has_holds: Bool, has_lengths: Bool = false) {
  var rng = random.new(seed)
  source = random_kitchens.range(edit rng, "Old")
  target = if rng.chance(0.15) { copy source } else { random_kitchens.range(edit rng, "New") }
  var case = Case {
    has_holds,
    has_lengths,
    typed: ["range Old"],
    expected: [Row { words: "range {target.name}" }],
  }

  walls = List.filled_by(rng.between(1, 2), _ => case.add_wall(edit rng, source, target))
  case.add_fittings(edit rng, source, target, walls.filter_map(wall => copy wall))
  case.keep(edit rng, Row { words: "total", amount: :total })

  ending = if is_crlf { "\r\n" } else { "\n" }
  original = quote.parse(case.typed.join(ending))
  misfits = walls.count(wall => wall is none)
  switched = switch.switch(
    original,
    read_from_csv(source),
    read_from_csv(target),
    case.asked,
  ) catch e {
    match e {
      CannotFit(refusal) => expect refusal.problems.size == misfits
      Problem(problem) => expect case.unmergeable.first() == problem.line
      else => panic("every new length is for one wall")
    }

    return
  }

  expect misfits == 0 and case.unmergeable.is_empty()
  expect switched.text.split_text(ending).map(tidy) == case.expected_lines()
  if has_lengths {
    again = switch.switch(quote.parse(switched.text), target, target)
    expect again.text.split_text(ending).map(tidy) == case.expected_lines()
  }
}

test "a generated quote becomes just what it should, line for line" (seed: u64, is_crlf: Bool) {
  set_time_limit(120s)
  check_generated_quote(seed, is_crlf, has_holds: false)
}

test "a generated quote with holds lines becomes just what it should" (seed: u64, is_crlf: Bool) {
  set_time_limit(120s)
  check_generated_quote(seed, is_crlf, has_holds: true)
}

test "a generated quote with new lengths becomes just what it should, and can be switched again" (
  seed: u64,
  is_crlf: Bool,
  has_holds: Bool,
) {
  set_time_limit(120s)
  check_generated_quote(seed, is_crlf, has_holds, has_lengths: true)
}
