// A slow model of a refit, written from NOTES.md. It starts from a wall and a catalog, and tries
// every layout. It only cuts fillers on the grid, where there's always a fit that's among the best.
import random
import ./catalog { Cabinet, Catalog, Level, Strip }
import ./random_kitchens { grid, pick }
import ./kitchen { Listed, Piece, Wall }
import ./refit
import ./samples

// What each old piece of a stretch becomes, and the fillers that are added before each piece and
// after the last.
data Layout { added: List<List<Piece>>, shares: List<List<Piece>> }

fn width_of(pieces: [Piece]) -> Int { pieces.sum(piece => Int(piece.width())) }

fn length_of(pieces: [Listed]) -> Int { pieces.sum(listed => Int(listed.piece.width())) }

fn stays_put(listed: Listed, target: Catalog) -> Bool {
  listed.hold is none and match listed.piece {
    :cabinet(was) =>
      was.is_fixed or target.cabinets.any(new => new.purpose == was.purpose and new.is_fixed)
    :filler(..) => false
    :appliance(_) | :gap(_) => true
  }
}

fn level_of(piece: Piece) -> Level? {
  match piece {
    :cabinet(cabinet) => cabinet.purpose.level
    :filler(strip, _) => strip.level
    :appliance(_) | :gap(_) => none
  }
}

fn equivalent(was: Cabinet, width: Int, target: Catalog) -> Piece? {
  options = target.cabinets.filter(new => new.purpose == was.purpose and new.width == width)
  same = options.first_where(new => new.product.code == was.product.code)
  :cabinet(try (same else options.min_by(new => new.product.price)))
}

fn filler(level: Level, code: Str, width: Int, target: Catalog) -> Piece? {
  options =
    target.strips.filter(new => new.level == level and new.min_width <= width <= new.max_width)
  same = options.first_where(new => new.product.code == code)
  :filler(try (same else options.min_by(new => new.product.price)), width)
}

// The piece of this width that may go in place of `was`, or be added beside it.
fn offer(was: Piece, is_beside: Bool, width: Int, target: Catalog) -> Piece? {
  match was {
    :cabinet(cabinet) if is_beside => filler(cabinet.purpose.level, "", width, target)
    :cabinet(cabinet) => equivalent(cabinet, width, target)
    :filler(strip, _) if not is_beside => filler(strip.level, strip.product.code, width, target)
    :gap(_) if not is_beside => :gap(width)
    else => none
  }
}

// Every selection that fits in `room`: any number of cabinets, or at most one filler.
fn selections(offered: [Piece], room: Int) -> List<List<Piece>> {
  var found: List<List<Piece>> = [[]]
  for at, piece in offered {
    if piece.width() > room { continue }
    others = if piece is :filler(..) { offered[..0] } else { offered[at..] }
    for rest in selections(others, room - piece.width()) { found.push(rest + [copy piece]) }
  }

  found
}

// The held pieces that changed, the units that did, the distance, and the price of the cabinets.
type Score = (Int, Int, Int, Int)

// Nothing in a stretch stays put, and it's either all tall or not tall at all. An end is exposed
// if it's beside a gap. Only the one at the wall's right end grows or shrinks with the wall.
data Stretch { pieces: List<Listed>, start: Int, is_exposed: [Bool; 2], growth: Int }

fn Stretch.length(self) -> Int { length_of(@pieces) + @growth }

fn stretches(wall: Wall, target: Catalog, growth: Int) -> List<Stretch> {
  parts = wall.pieces
    .split_where(listed => stays_put(listed, target))
    .flat_map(part => part.chunks_by(listed => level_of(listed.piece) == :tall))
  gaps = wall.pieces.filter(listed => listed.piece is :gap(_)).map(listed => listed.line)
  parts.map(part => Stretch {
    pieces: part,
    start: length_of(wall.pieces.filter(listed => listed.line < part[0].line)),
    is_exposed: [gaps.has(part[0].line - 1), gaps.has(part[part.size - 1].line + 1)],
    growth: if part.last() == wall.pieces.last() { growth } else { 0 },
  })
}

fn Stretch.purpose(self, at: Int) -> Text? {
  if @pieces.get(at)?.piece is some(:cabinet(cabinet)) { "{cabinet.purpose}" } else { none }
}

fn Stretch.drops_a_unit(self, shares: [List<Piece>]) -> Bool {
  // A held piece is a row by itself.
  units = List.filled_by(@pieces.size, at => at).filter(at => @pieces[at].piece is not :filler(..))
  for row in units.chunks_by(at => (@purpose(at), @pieces[at].hold.map(_ => at))) {
    merged = row.filter(at => shares[at].is_empty())
    if merged.any(at => at == row[0] or @purpose(at - 1) != @purpose(at)) { return true }
    lost = row.sum(at => @pieces[at].piece.width() - width_of(shares[at]))
    if not merged.is_empty() and row.any(at => lost >= @pieces[at].piece.width()) { return true }
  }

  false
}

fn Stretch.is_beside_gap(self, joint: Int) -> Bool {
  (joint == 0 and @is_exposed[0])
    or (joint == @pieces.size and @is_exposed[1])
    or @sides_of(joint).any(side => side.piece is :gap(_))
}

fn Stretch.sides_of(self, joint: Int) -> [Listed] {
  @pieces[max(joint - 1, 0)..min(joint + 1, @pieces.size)]
}

fn Stretch.score(self, layout: Layout) -> Score {
  var moved = 0, changes = 0, distance = 0, price = 0, shift = 0
  for at, added in layout.added {
    for strip in added {
      shift += strip.width()
      distance += 25 + strip.width()
      if at < @pieces.size { distance += shift.abs() }
      if @is_beside_gap(at) { changes += 1 }
    }

    share = layout.shares.get(at) else break
    was = @pieces[at].piece
    if @pieces[at].hold is not none and (shift != 0 or width_of(share) != was.width()) {
      moved += 1
    }

    shift += width_of(share) - was.width()
    is_end = at == @pieces.size - 1 and layout.added[at + 1].is_empty()
    if not is_end { distance += shift.abs() }
    if was is :gap(_) { continue }
    if was is :filler(..) {
      distance += 25 * (1 - share.size) + max(width_of(share) - was.width(), 0)
      continue
    }

    takes_in_next =
      @pieces.get(at + 1)?.piece is some(:cabinet(_)) and layout.shares[at + 1].is_empty()
    if share.size != 1 or width_of(share) != was.width() or takes_in_next { changes += 1 }
    distance += 150 * (share.size - 1).abs()
    for piece in share {
      if piece is :cabinet(cabinet) { price += cabinet.product.price.units }
    }
  }

  (moved, changes, distance, price)
}

// Whether the held piece at `at` may run from `from` to `to`.
fn Stretch.may_lie(self, at: Int, from: Int, to: Int) -> Bool {
  hold = @pieces[at].hold else panic("this piece is held")
  old_from = @start + length_of(@pieces[..at])
  if @pieces[at].piece is :gap(width) and max(old_from - from, to - old_from - width) > 150 {
    return false
  }

  from <= hold.span.from and hold.span.to <= to
}

// `offers` has what may go before the first piece, in its place, before the second, and so on.
fn Stretch.search(
  self,
  offers: [List<Piece>],
  edit chosen: List<List<Piece>>,
  room: Int,
  edit best: Score?,
) {
  if chosen.size < offers.size {
    (offered, at) = (offers[chosen.size][..], chosen.size / 2)
    from = @start + @length() - room
    choices: List<List<Piece>> = if chosen.size % 2 == 1 and @pieces[at].hold is not none {
      offered
        .filter(piece => piece.width() <= room and @may_lie(at, from, from + piece.width()))
        .map(piece => [copy piece])
    } else if @pieces[at..].first_where(later => later.hold is not none)?.hold is some(next) {
      selections(offered, next.span.from - from)
    } else {
      selections(offered, room)
    }

    for selection in take choices {
      rest = room - width_of(selection)
      chosen.push(selection)
      @search(offers, edit chosen, rest, edit best)
      _ = chosen.pop()
    }
  } else if room == 0 {
    layout = Layout {
      added: chosen.chunks(2).map(pair => copy pair[0]),
      shares: chosen[1..].chunks(2).map(pair => copy pair[0]),
    }

    score = @score(layout)
    if best is some(known) and known <= score { return }
    if not @drops_a_unit(layout.shares) { best = score }
  }
}

// The fillers of this width that may be added: at a stretch's end, or beside something held.
fn Stretch.fillers_at(self, joint: Int, width: Int, target: Catalog) -> List<Piece> {
  sides = @sides_of(joint)
  if sides.any(side => side.piece is :filler(..)) { return [] }
  if sides.size == 2 and sides.all(side => side.hold is none) { return [] }
  sides.filter_map(side => offer(side.piece, true, width, target))
}

fn Stretch.best_score(self, target: Catalog) -> Score? {
  length = @length()
  if length < 0 { return none }
  widths = List.filled_by(length / grid, step => (step + 1) * grid)
  offers = List.filled_by(2 * @pieces.size + 1, at => if at % 2 == 0 {
    widths.flat_map(width => @fillers_at(at / 2, width, target))
  } else {
    widths.filter_map(width => offer(@pieces[at / 2].piece, false, width, target))
  })

  var chosen = List<List<Piece>>(), best: Score? = none
  @search(offers, edit chosen, length, edit best)
  best
}

// Takes this stretch's part of a refitted wall, and expects that each piece was on offer there.
fn Stretch.layout_in(self, fitted: [Listed], target: Catalog) -> Layout {
  var added = List.filled(@pieces.size + 1, List<Piece>())
  var shares = List.filled(@pieces.size, List<Piece>()), from = @start
  for new in fitted.filter(new => @pieces.any(was => was.line == new.line)) {
    (at, width) = (new.line - @pieces[0].line, new.piece.width())
    if new.piece is :filler(..) and @pieces[at].piece is :cabinet(_) {
      is_on_left = shares[at].is_empty() and (at == 0 or @pieces[at - 1].piece is :gap(_))
      joint = if is_on_left { at } else { at + 1 }
      expect added[joint].is_empty() and @fillers_at(joint, width, target).has(new.piece)
      added[joint].push(new.piece)
    } else {
      expect offer(@pieces[at].piece, false, width, target) == new.piece
      expect added[at + 1].is_empty() and (new.piece is :cabinet(_) or shares[at].is_empty())
      expect @pieces[at].hold is none or @may_lie(at, from, from + width)
      shares[at].push(new.piece)
    }

    from += width
  }

  expect from == @start + @length()
  for at, was in @pieces { expect was.hold is none or shares[at].size == 1 }
  Layout { added, shares }
}

// The joint after the last held piece, or else the first.
fn Stretch.last_run(self) -> Int {
  (@pieces.find_last_where(listed => listed.hold is not none) else -1) + 1
}

// Returns the layouts that this stretch's part of a refitted wall may have come from. On a wall
// with a new length, a new filler that begins the last run is moved after a last cabinet of its
// level.
fn Stretch.sources(self, fitted: [Listed], target: Catalog) -> List<Layout> {
  if @growth == 0 { return [@layout_in(fitted, target)] }
  start = @last_run()
  run = fitted.filter(new => @pieces[start..].any(was => was.line == new.line))
  if run is [.., cabinet, strip]
      and cabinet.piece is :cabinet(_)
      and strip.piece is :filler(_, width)
      and @pieces[strip.line - @pieces[0].line].piece is :cabinet(_)
      and level_of(strip.piece) == level_of(cabinet.piece) {
    rest = Stretch { ..self, growth: @growth - width }.layout_in(fitted[..fitted.size - 1], target)
    var found = List<Layout>()
    for joint in [start, @pieces.size] {
      if rest.added[joint].is_empty() and @fillers_at(joint, width, target).has(strip.piece) {
        found.push(copy rest)
        found[found.size - 1].added[joint].push(strip.piece)
      }
    }

    return found
  }

  layout = @layout_in(fitted, target)
  if layout.added[start] is [strip] and run.last()?.piece is some(:cabinet(last)) {
    expect level_of(strip) != last.purpose.level
  }

  [layout]
}

fn in_place(piece: Piece, target: Catalog) -> Piece? {
  if piece is :cabinet(was) { equivalent(was, was.width, target) } else { piece }
}

// The filler that goes after a wall's last piece, if that stays put and the wall grows.
fn closing(wall: Wall, growth: Int, target: Catalog) -> Piece? {
  var level = Level.base
  for listed in wall.pieces {
    if level_of(listed.piece) is some(own) {
      level = if own == :tall { :base } else { own }
    }
  }

  if wall.pieces.last()?.piece is some(:gap(_)) { none } else { filler(level, "", growth, target) }
}

// Refits a wall, and expects the best layout, or a refusal only if the model has none either.
pub fn checked_refit(wall: Wall, target: Catalog, growth: Int = 0) -> List<Listed>? {
  staying = wall.pieces.filter(listed => stays_put(listed, target))
  last = wall.pieces[wall.pieces.size - 1]
  needs_closing = growth != 0 and stays_put(last, target)
  is_stuck = (growth != 0 and level_of(last.piece) == :tall)
    or (needs_closing and closing(wall, growth, target) is none)
  fitted = refit.refit(wall, target, growth) catch _ {
    expect is_stuck
      or staying.any(listed => in_place(listed.piece, target) is none)
      or stretches(wall, target, growth).any(stretch => stretch.best_score(target) is none)
    return none
  }

  expect not is_stuck and length_of(fitted) == wall.length + growth
  expect fitted.map(new => new.line).is_sorted()
  for new in fitted {
    was = wall.pieces[new.line - 1]
    expect new.is_added == (new.piece is :filler(..) and was.piece is not :filler(..))
    expect new.hold == if new.is_added { none } else { was.hold }
  }

  for was in staying {
    var own = fitted.filter(new => new.line == was.line)
    if needs_closing and was == last { expect own.pop()?.piece == closing(wall, growth, target) }
    expect own is [only] and in_place(was.piece, target) == only.piece
  }

  for stretch in stretches(wall, target, growth) {
    sources = stretch.sources(fitted, target)
    expect sources.all(layout => not stretch.drops_a_unit(layout.shares))
    expect stretch.best_score(target) is some(best)
      and sources.any(layout => stretch.score(layout) == best)
  }

  fitted
}

test "a wall gets the best of all its layouts, and is only refused if it has none" (seed: u64) {
  set_time_limit(5m)  // The model can take a minute on the slowest of these walls.
  var rng = random.new(seed)
  (source, target) =
    (random_kitchens.range(edit rng, "Old"), random_kitchens.range(edit rng, "New"))
  for _ in 0..5 {
    _ = checked_refit(random_kitchens.wall(edit rng, source), target)
  }
}

fn range_with_widths(edit rng: random.Rng, widths: [Int]) -> Catalog {
  samples.range_of(rng.sample(widths, 3), rng.sample(widths, 2), min_filler: grid)
}

// Ordinary ranges seldom tempt the search to drop a unit, so here the new range is always wider.
test "narrow units get the best layout that drops none of them" (seed: u64) {
  set_time_limit(120s)
  var rng = random.new(seed)
  source = range_with_widths(edit rng, [100, 150, 300, 400])
  target = range_with_widths(edit rng, [300, 350, 400, 500, 600])
  for _ in 0..5 {
    _ = checked_refit(random_kitchens.wall(edit rng, source), target)
  }
}

// Where each of a wall's held pieces is in `pieces`, and its width there.
fn held_places(wall: Wall, pieces: [Listed]) -> List<(Int, Int)> {
  var found = List<(Int, Int)>()
  for at, new in pieces {
    if new.piece is not :filler(..) and wall.pieces[new.line - 1].hold is not none {
      found.push((length_of(pieces[..at]), new.piece.width()))
    }
  }

  found
}

test "a wall with held pieces gets the best of all its layouts" (seed: u64, is_narrow: Bool) {
  set_time_limit(120s)
  var rng = random.new(seed)
  (source, target) = if is_narrow {
    (
      range_with_widths(edit rng, [100, 150, 300, 400]),
      range_with_widths(edit rng, [300, 350, 400, 500, 600]),
    )
  } else {
    (random_kitchens.range(edit rng, "Old"), random_kitchens.range(edit rng, "New"))
  }

  for _ in 0..5 {
    _ = checked_refit(random_kitchens.wall(edit rng, source, has_holds: true), target)
  }
}

test "a wall that fits with nothing held still fits, and no held piece changes" (seed: u64) {
  set_time_limit(120s)
  var rng = random.new(seed)
  (source, target) =
    (random_kitchens.range(edit rng, "Old"), random_kitchens.range(edit rng, "New"))
  for _ in 0..20 {
    wall = random_kitchens.wall(edit rng, source, has_holds: true)
    plain = Wall { ..wall, pieces: wall.pieces.map(listed => Listed { ..listed, hold: none }) }
    for growth in [0, random_kitchens.growth(edit rng, wall)] {
      _ = refit.refit(plain, target, growth) catch _ { continue }
      expect held_places(wall, refit.refit(wall, target, growth)) == held_places(wall, wall.pieces)
    }
  }
}

test "a wall with a new length gets the best of all its layouts" (seed: u64, has_holds: Bool) {
  set_time_limit(5m)  // The model can take half a minute on a long row that gets longer.
  var rng = random.new(seed)
  source = random_kitchens.range(edit rng, "Old")
  target = if rng.chance(0.3) { copy source } else { random_kitchens.range(edit rng, "New") }
  for _ in 0..5 {
    wall = random_kitchens.wall(edit rng, source, has_holds)
    _ = checked_refit(wall, target, random_kitchens.growth(edit rng, wall))
  }
}

// The ranges above seldom have a best fit that begins with a filler. Here a strip closes most gaps,
// and the new range has none of the old widths but the narrowest.
test "a surveyed wall's new filler is at the wall wherever it may be" (seed: u64, has_holds: Bool) {
  set_time_limit(5m)
  var rng = random.new(seed)
  var source = samples.range_of([300, 500], [300, 450], min_filler: grid)
  var target = samples.range_of([300, 400], [300, 400], min_filler: grid)
  if rng.chance(0.3) {
    make_drawers_upper(edit source)
    make_drawers_upper(edit target)
  }

  for _ in 0..5 {
    wall = random_kitchens.wall(edit rng, source, has_holds)
    _ = checked_refit(wall, target, pick(edit rng, [-grid, grid]))
  }
}

fn make_drawers_upper(edit range: Catalog) {
  for edit cabinet in range.cabinets {
    if cabinet.purpose.name == "drawers" { cabinet.purpose.level = :upper }
  }

  range.strips.push(Strip { ..range.strips[0], level: :upper })
}
