// A slow model of a refit, written from NOTES.md. It starts from a wall and a catalog, and tries
// every layout. It only cuts fillers on the grid, where there's always a fit that's among the best.
import random
import ./catalog { Cabinet, Catalog, Level }
import ./generated { grid }
import ./kitchen { Listed, Piece, Wall }
import ./refit
import ./samples

// What each old piece of a stretch becomes, and the fillers that are added at its ends.
data Layout { left: List<Piece>, shares: List<List<Piece>>, right: List<Piece> }

fn width_of(pieces: [Piece]) -> Int { pieces.sum(piece => Int(piece.width())) }

fn is_pinned(piece: Piece, target: Catalog) -> Bool {
  match piece {
    :cabinet(was) =>
      was.is_fixed or target.cabinets.any(new => new.purpose == was.purpose and new.is_fixed)
    :filler(..) => false
    :appliance(_) | :gap(_) => true
  }
}

fn level_of(piece: Piece) -> Level? {
  match piece {
    :cabinet(cabinet) => cabinet.purpose.level
    :filler(strip, _) => strip.level
    :appliance(_) | :gap(_) => none
  }
}

fn equivalent(was: Cabinet, width: Int, target: Catalog) -> Piece? {
  options = target.cabinets.filter(new => new.purpose == was.purpose and new.width == width)
  same = options.first_where(new => new.product.code == was.product.code)
  :cabinet(try (same else options.min_by(new => new.product.price)))
}

fn filler(level: Level, code: Str, width: Int, target: Catalog) -> Piece? {
  options =
    target.strips.filter(new => new.level == level and new.min_width <= width <= new.max_width)
  same = options.first_where(new => new.product.code == code)
  :filler(try (same else options.min_by(new => new.product.price)), width)
}

// The piece of this width that may go in place of `was`, or be added beside it.
fn offer(was: Piece, is_beside: Bool, width: Int, target: Catalog) -> Piece? {
  match was {
    :cabinet(cabinet) if is_beside => filler(cabinet.purpose.level, "", width, target)
    :cabinet(cabinet) => equivalent(cabinet, width, target)
    :filler(strip, _) if not is_beside => filler(strip.level, strip.product.code, width, target)
    else => none
  }
}

// Every selection that fits in `room`: any number of cabinets, or at most one filler.
fn selections(offered: [Piece], room: Int) -> List<List<Piece>> {
  var found: List<List<Piece>> = [[]]
  for at, piece in offered {
    if piece.width() > room { continue }
    others = if piece is :filler(..) { offered[..0] } else { offered[at..] }
    for rest in selections(others, room - piece.width()) { found.push(rest + [copy piece]) }
  }

  found
}

// The units that changed, the distance, and the price of the cabinets.
type Score = (Int, Int, Int)

// A stretch has nothing pinned in it, and is either all tall or not tall at all. An end is exposed
// if it's beside a gap.
data Stretch { pieces: List<Listed>, is_exposed: [Bool; 2] }

fn stretches(wall: Wall, target: Catalog) -> List<Stretch> {
  parts = wall.pieces
    .split_where(listed => is_pinned(listed.piece, target))
    .flat_map(part => part.chunks_by(listed => level_of(listed.piece) == :tall))
  gaps = wall.pieces.filter(listed => listed.piece is :gap(_)).map(listed => listed.line)
  parts.map(part => Stretch {
    pieces: part,
    is_exposed: [gaps.has(part[0].line - 1), gaps.has(part[part.size - 1].line + 1)],
  })
}

fn Stretch.purpose(self, at: Int) -> Text? {
  if @pieces.get(at)?.piece is some(:cabinet(cabinet)) { "{cabinet.purpose}" } else { none }
}

fn Stretch.drops_a_unit(self, shares: [List<Piece>]) -> Bool {
  units = List.filled_by(@pieces.size, at => at).filter(at => @purpose(at) is not none)
  for row in units.chunks_by(at => @purpose(at)) {
    merged = row.filter(at => shares[at].is_empty())
    if merged.any(at => @purpose(at - 1) != @purpose(at)) { return true }
    lost = row.sum(at => @pieces[at].piece.width() - width_of(shares[at]))
    if not merged.is_empty() and row.any(at => lost >= @pieces[at].piece.width()) { return true }
  }

  false
}

fn Stretch.score(self, layout: Layout) -> Score {
  var changes = 0, distance = width_of(layout.left), price = 0, shift = width_of(layout.left)
  for side, added in [layout.left[..], layout.right[..]] {
    distance += 25 * added.size + width_of(added)
    if @is_exposed[side] { changes += added.size }
  }

  for at, share in layout.shares {
    was = @pieces[at].piece
    shift += width_of(share) - was.width()
    distance += shift.abs()
    if was is :filler(..) {
      distance += 25 * (1 - share.size) + max(width_of(share) - was.width(), 0)
      continue
    }

    takes_in_next =
      @pieces.get(at + 1)?.piece is some(:cabinet(_)) and layout.shares[at + 1].is_empty()
    if share.size != 1 or width_of(share) != was.width() or takes_in_next { changes += 1 }
    distance += 150 * (share.size - 1).abs()
    for piece in share {
      if piece is :cabinet(cabinet) { price += cabinet.product.price.units }
    }
  }

  (changes, distance, price)
}

// `offers` has what may go at the left end, in place of each piece, and at the right end.
fn Stretch.search(
  self,
  offers: [List<Piece>],
  edit chosen: List<List<Piece>>,
  room: Int,
  edit best: Score?,
) {
  if chosen.size < offers.size {
    for selection in take selections(offers[chosen.size], room) {
      rest = room - width_of(selection)
      chosen.push(selection)
      @search(offers, edit chosen, rest, edit best)
      _ = chosen.pop()
    }
  } else if room == 0 {
    last = chosen.size - 1
    layout = Layout { left: chosen[0], shares: chosen[1..last], right: chosen[last] }
    score = @score(layout)
    if best is some(known) and known <= score { return }
    if not @drops_a_unit(layout.shares) { best = score }
  }
}

fn Stretch.best_score(self, target: Catalog) -> Score? {
  originals = @pieces.map(listed => copy listed.piece)
  length = width_of(originals)
  widths = List.filled_by(length / grid, step => (step + 1) * grid)
  offers = List.filled_by(originals.size + 2, at => {
    was = originals[(at - 1).clamp(0, originals.size - 1)]
    widths.filter_map(width => offer(was, at == 0 or at > originals.size, width, target))
  })

  var chosen = List<List<Piece>>(), best: Score? = none
  @search(offers, edit chosen, length, edit best)
  best
}

// Takes this stretch's part of a refitted wall, and expects that each piece was on offer there.
fn Stretch.layout_in(self, fitted: [Listed], target: Catalog) -> Layout {
  var layout = Layout { left: [], shares: List.filled(@pieces.size, List<Piece>()), right: [] }
  own = fitted.filter(new => @pieces.any(was => was.line == new.line))
  for position, new in own {
    at = new.line - @pieces[0].line
    is_beside = new.piece is :filler(..) and @pieces[at].piece is :cabinet(_)
    expect offer(@pieces[at].piece, is_beside, new.piece.width(), target) == new.piece
    if not is_beside {
      expect new.piece is :cabinet(_) or layout.shares[at].is_empty()
      layout.shares[at].push(new.piece)
    } else if position == 0 {
      expect at == 0
      layout.left.push(new.piece)
    } else {
      expect position == own.size - 1 and at == @pieces.size - 1
      layout.right.push(new.piece)
    }
  }

  expect own.sum(new => Int(new.piece.width())) == @pieces.sum(was => Int(was.piece.width()))
  layout
}

fn in_place(pinned: Piece, target: Catalog) -> Piece? {
  if pinned is :cabinet(was) { equivalent(was, was.width, target) } else { pinned }
}

// Refits a wall, and expects the best layout, or a refusal only if the model has none either.
pub fn checked_refit(wall: Wall, target: Catalog) -> List<Listed>? {
  pinned = wall.pieces.filter(listed => is_pinned(listed.piece, target))
  fitted = refit.refit(wall, target) catch _ {
    expect pinned.any(listed => in_place(listed.piece, target) is none)
      or stretches(wall, target).any(stretch => stretch.best_score(target) is none)
    return none
  }

  expect fitted.map(new => new.line).is_sorted()
  for was in pinned {
    expect fitted.filter(new => new.line == was.line) is [only]
      and in_place(was.piece, target) == only.piece
  }

  for stretch in stretches(wall, target) {
    layout = stretch.layout_in(fitted, target)
    expect not stretch.drops_a_unit(layout.shares)
    expect stretch.best_score(target) == stretch.score(layout)
  }

  fitted
}

test "a wall gets the best of all its layouts, and is only refused if it has none" (seed: u64) {
  set_time_limit(120s)
  var rng = random.new(seed)
  (source, target) = (generated.range(edit rng, "Old"), generated.range(edit rng, "New"))
  for _ in 0..5 { _ = checked_refit(generated.wall(edit rng, source), target) }
}

fn range_with_widths(edit rng: random.Rng, widths: [Int]) -> Catalog {
  samples.range_of(rng.sample(widths, 3), rng.sample(widths, 2), min_filler: grid)
}

// Ordinary ranges seldom tempt the search to drop a unit, so here the new range is always wider.
test "narrow units get the best layout that drops none of them" (seed: u64) {
  set_time_limit(120s)
  var rng = random.new(seed)
  source = range_with_widths(edit rng, [100, 150, 300, 400])
  target = range_with_widths(edit rng, [300, 350, 400, 500, 600])
  for _ in 0..5 { _ = checked_refit(generated.wall(edit rng, source), target) }
}
