// Draws random ranges and walls for the slow models, and has no tests of its own. They're built
// directly, and not by the code that reads files. Every width is a multiple of `grid`, and there
// are few of them, so that fits and ties are common.
import random { Rng }
import ./catalog { Cabinet, Catalog, Handle, Level, Panel, Product, Purpose, Strip }
import ./kitchen { Hold, Listed, Piece, Wall }
import ./numbers { Money, Span }

pub const grid = 50

table Job  | purpose: Str | level: Level | pin_chance: F64 {
  cupboard | "cupboard"   | :base        | 0.02
  drawers  | "drawers"    | :base        | 0.02
  overhead | "cupboard"   | :upper       | 0.02
  larder   | "larder"     | :tall        | 0.02
  sink     | "sink"       | :base        | 0.4
}

pub fn pick<T: Copy>(edit rng: Rng, items: [T]) -> T { items[rng.below(items.size)] }

// Ranges share their codes, so a product is often in both, at different prices.
fn product(edit rng: Rng, range: Str, code: Str) -> Product {
  Product { code, description: "{range} {code}", price: Money.units(rng.between(0, 12) * 1005) }
}

pub fn range(edit rng: Rng, name: Str) -> Catalog {
  var made = Catalog { name }
  for job in Job.all { made.cabinets.append(cabinets(edit rng, name, job)) }
  for level in Level.all {
    for variant in 0..pick(edit rng, [0, 1, 1, 2, 2]) {
      min_width = grid * rng.between(1, 2)
      max_width = min_width + grid * rng.between(0, 2)
      strip = product(edit rng, name, "filler-{level.name}-{variant}")
      made.strips.push(Strip { product: strip, level, min_width, max_width })
    }
  }

  // Another range may lack one of these codes, or give it to another level or style.
  for at, code in rng.sample(["P1", "P2", "P3", "P4", "P5", "P6", "P7"], 6) {
    made.panels.push(Panel { product: product(edit rng, name, code), level: Level.all[at % 3] })
  }

  for code in rng.sample(["H1", "H2", "H3", "H4"], 3) {
    style = pick(edit rng, ["bar", "cup", "knob", "knob"])
    made.handles.push(Handle { product: product(edit rng, name, code), style })
  }

  made
}

fn cabinets(edit rng: Rng, name: Str, job: Job) -> List<Cabinet> {
  var made = List<Cabinet>()
  for variant in 0..rng.between(1, 7) {
    width = pick(edit rng, [150, 200, 300, 450])
    made.push(Cabinet {
      product: product(edit rng, name, "{job.name}-{width}-{variant}"),
      purpose: Purpose { name: job.purpose, level: job.level },
      width,
      is_fixed: rng.chance(job.pin_chance),
      handles: u8(rng.below(4)),
      has_finished_sides: rng.chance(0.25),
    })
  }

  made
}

// The pieces are numbered from line 1.
pub fn wall(edit rng: Rng, source: Catalog, has_holds: Bool = false) -> Wall {
  if has_holds { held_wall(edit rng, source) } else { plain_wall(edit rng, source) }
}

// Neighbors often have one purpose, so that they can merge.
fn plain_wall(edit rng: Rng, source: Catalog) -> Wall {
  var pieces = List<Listed>(), purpose = pick(edit rng, source.cabinets).purpose, length = 0
  count = rng.between(1, 5)
  while pieces.size < count or length == 0 {
    if rng.chance(0.3) { purpose = pick(edit rng, source.cabinets).purpose }
    next = piece(edit rng, source, purpose)
    length += next.width()
    pieces.push(Listed { line: pieces.size + 1, piece: next })
  }

  Wall { line: 0, display_name: "", length, pieces }
}

// A wall with more gaps and fixed cabinets, most of which are held. A hold has its piece's line.
fn held_wall(edit rng: Rng, source: Catalog) -> Wall {
  var pieces = plain_wall(edit rng, source).pieces, start = 0
  for edit listed in pieces {
    if rng.chance(0.15) { listed.piece = :gap(300) }
    if rng.chance(0.3) and edit listed.piece is :cabinet(cabinet) { cabinet.is_fixed = true }
    steps = listed.piece.width() / grid
    can_be_held = match listed.piece {
      :cabinet(cabinet) => cabinet.is_fixed and cabinet.purpose.level != :tall
      :gap(width) => width > 0
      else => false
    }

    if can_be_held and rng.chance(0.85) {
      from = rng.below(steps)
      to = rng.between(from + 1, steps)
      listed.hold = Hold {
        line: listed.line,
        span: Span { from: start + grid * from, to: start + grid * to },
      }
    }

    start += listed.piece.width()
  }

  Wall { line: 0, display_name: "", length: start, pieces }
}

// How much longer a survey finds the wall, which always has some length left.
pub fn growth(edit rng: Rng, surveyed: Wall) -> Int {
  grid * rng.between(max(-4, 1 - surveyed.length / grid), 4)
}

fn piece(edit rng: Rng, source: Catalog, purpose: Purpose) -> Piece {
  match rng.below(14) {
    0 => :appliance(600)
    1 => :gap(900)
    2 => :gap(0)
    3 | 4 if not source.strips.is_empty() => {
      strip = pick(edit rng, source.strips)
      :filler(strip, grid * rng.between(strip.min_width / grid, strip.max_width / grid))
    }
    else => {
      cabinet = pick(edit rng, source.cabinets.filter(other => other.purpose == purpose))
      :cabinet(Cabinet { ..cabinet, is_fixed: cabinet.is_fixed or rng.chance(0.08) })
    }
  }
}
