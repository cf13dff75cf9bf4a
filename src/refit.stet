// Refits a wall from another catalog. It's divided into stretches by its fixed pieces, and by each
// edge where something tall meets something that isn't. Each stretch is filled by itself to the
// same length, so none of those can move. A held piece doesn't divide it, and is fitted as part of
// its stretch. If the wall has a new length, its last stretch takes up the difference.
import ./banks { Bank, has_own_cabinet, has_room_for_all }
import ./catalog { Catalog, Level }
import ./kitchen { Listed, Wall, length_of }
import ./problem { Misfit }
import ./products { cut_strips, replace_in_place }
import ./refit_spec {
  all_available, all_replace, all_replace_or_close, has_in_place, keeps_fixed_pieces,
  keeps_held_spans, keeps_skyline, keeps_span, lacks_equivalent, lacks_filler, skyline,
  skyline_is_flat, spans_survive_joining, stands_tall,
}
import ./search
import ./slots { has_every_width, slots_for }

// The wall's last piece can't follow its end to a new place, and no filler can go after it.
spec fn cannot_take_up(wall: Wall, target: Catalog, growth: Int) -> Bool {
  last = wall.pieces.last() else return false
  if stands_tall(last.piece) { return true }
  last.stays_put(target)
    and (last.piece is :gap(_) or lacks_filler(target, closing_level(wall), growth))
}

// Returns the new pieces from left to right, and `Listed` says how each is tied to the quote. The
// wall gets `growth` longer at its right end, or shorter if that's negative.
pub fn refit(wall: Wall, target: Catalog, growth: Int = 0) -> List<Listed> {
  claim if succeeds { length_of(result) == length_of(wall.pieces) + growth }
  claim if succeeds { all_replace_or_close(result, wall.pieces, growth) }
  claim if succeeds { all_available(result, target) }
  claim if succeeds { keeps_fixed_pieces(result, wall.pieces) }
  claim if succeeds { keeps_held_spans(result, wall.pieces) }

  // What's tall covers just the wall that it did, so it still suits the gaps in the upper row.
  claim if succeeds { keeps_skyline(result, wall.pieces, growth) }

  // No unit is dropped. Each has a cabinet of its own, or is in a bank that has room for it.
  // This holds because each fit is checked below. That the search avoids a drop is only tested.
  claim if succeeds {
    every unit in wall.pieces {
      if unit.piece is :cabinet(_) {
        has_own_cabinet(unit, result) or any bank in banks.of(wall.pieces) {
          bank.units.has(unit) and has_room_for_all(bank, result)
        }
      }
    }
  }

  // A wall is only refused for want of a cabinet, because the search found no fit, or because it
  // has a new length that its end can't take up.
  claim if fails {
    search.fill returned none
      or (growth != 0 and cannot_take_up(wall, target, growth))
      or any listed in wall.pieces { lacks_equivalent(listed, target) }
  }

  // Watching a bank makes the search much larger, so it's only done once a fit has cut that bank
  // short. A best fit that cuts none short is also the best of those that don't.
  all_banks = banks.of(wall.pieces)
  var watched = List<Bank>()
  loop {
    fitted = lay_out(wall, target, watched, growth)
    cut_short = all_banks.filter(bank => not bank.is_kept_in(fitted))
    if cut_short.is_empty() { return fitted }
    if cut_short.any(bank => watched.has(bank)) { panic("the search dropped a watched unit") }
    watched.append(cut_short)
  }
}

fn lay_out(wall: Wall, target: Catalog, watched: [Bank], growth: Int) -> List<Listed> {
  claim if succeeds { length_of(result) == length_of(wall.pieces) + growth }
  claim if succeeds { all_replace_or_close(result, wall.pieces, growth) }
  claim if succeeds { all_available(result, target) }
  claim if succeeds { keeps_fixed_pieces(result, wall.pieces) }
  claim if succeeds { keeps_held_spans(result, wall.pieces) }
  claim if succeeds { keeps_skyline(result, wall.pieces, growth) }
  claim if fails {
    search.fill returned none
      or (growth != 0 and cannot_take_up(wall, target, growth))
      or any listed in wall.pieces { lacks_equivalent(listed, target) }
  }

  if growth != 0 { check_end(wall, target, growth) }
  places = wall.places()
  var fitted = List<Listed>(), start = 0, origin = 0
  for at, listed in wall.pieces {
    invariant 0 <= start <= at and length_of(fitted) == length_of(wall.pieces[..start])

    // Each fixed piece so far is before this stretch, and has been put in its place.
    invariant every i in start..at { not wall.pieces[i].is_fixed_and_not_held() }
    invariant every i in 0..start {
      if wall.pieces[i].is_fixed_and_not_held() {
        has_in_place(fitted, wall.pieces[i], length_of(wall.pieces[..i]))
      }
    }

    // A stretch is only empty after something that stays put.
    invariant if at > 0 and start == at { wall.pieces[at - 1].stays_put(target) }

    invariant origin == length_of(fitted)
    invariant every i in 0..start { keeps_span(fitted, 0, wall.pieces[i]) }

    // This stretch is all tall, or not tall at all.
    invariant every i in start..at {
      stands_tall(wall.pieces[i].piece) == stands_tall(wall.pieces[start].piece)
    }

    invariant skyline(fitted) == skyline(wall.pieces[..start])

    if listed.stays_put(target) {
      fitted.append(refit_stretch(wall.pieces, start, at, origin, target, watched))
      fitted.push(replace_in_place(listed, target))
      start = at + 1
      origin = places[at].to
    } else if listed.piece.is_tall() != wall.pieces[start].piece.is_tall() {
      fitted.append(refit_stretch(wall.pieces, start, at, origin, target, watched))
      start = at
      origin = places[at].from
    }
  }

  rest: List<Listed> = if growth != 0 and start == wall.pieces.size {
    [closing_filler(wall, target, growth)]
  } else {
    refit_stretch(wall.pieces, start, wall.pieces.size, origin, target, watched, growth)
  }

  prove every i in 0..wall.pieces.size { keeps_span(fitted + rest, 0, wall.pieces[i]) } by {
    spans_survive_joining(fitted, rest, wall.pieces[i])
  }

  fitted + rest
}

// Refuses a wall whose right end can't be moved this way, however little.
fn check_end(wall: Wall, target: Catalog, growth: Int) {
  last = wall.pieces.last() else panic("a wall that adds up has a piece")
  if last.piece is :gap(_) and last.hold is none {
    fail Misfit(last.line, "the row doesn't reach the corner, so it can't take up a new length")
  }

  if last.piece.is_tall() {
    fail Misfit(
      last.line,
      "what's tall has to cover just what it did, so it can't take up a new length",
    )
  }

  if growth < 0 and last.stays_put(target) {
    fail Misfit(last.line, "this has to stay put, so the wall can't be any shorter")
  }
}

// Closes the new room after a last piece that stays put.
fn closing_filler(wall: Wall, target: Catalog, room: Int) -> Listed {
  claim if fails { lacks_filler(target, closing_level(wall), room) }

  (line, level) = (wall.pieces[wall.pieces.size - 1].line, closing_level(wall))
  fillers = cut_strips(target, level, room, none)
  piece = fillers.first_where(filler => filler.width() == room) else fail Misfit(
    line,
    "no {target.name} {level.name} filler makes up the {room} mm after this line",
  )
  Listed { line, piece, is_added: true }
}

// An appliance has no level, so this goes by the last piece that has one.
fn closing_level(wall: Wall) -> Level {
  levels = wall.pieces.filter_map(listed => listed.piece.level())
  if levels.last() == :upper { :upper } else { :base }
}

// The stretch begins `origin` millimeters along its wall, and is to be `growth` longer than it was.
fn refit_stretch(
  pieces: [Listed],
  start: Int,
  end: Int,
  origin: Int,
  target: Catalog,
  watched: [Bank],
  growth: Int = 0,
) -> List<Listed> {
  require 0 <= start <= end <= pieces.size
  proved require growth == 0 or (start < end and not stands_tall(pieces[start].piece))
  proved require every i in start..end { not pieces[i].is_fixed_and_not_held() }
  proved require every i in start..end {
    stands_tall(pieces[i].piece) == stands_tall(pieces[start].piece)
  }

  claim if succeeds { length_of(result) == length_of(pieces[start..end]) + growth }
  claim if succeeds { keeps_skyline(result, pieces[start..end], growth) } by {
    if succeeds and start < end {
      skyline_is_flat(result, stands_tall(pieces[start].piece))
      skyline_is_flat(pieces[start..end], stands_tall(pieces[start].piece))
    }
  }

  claim if succeeds {
    every i in start..end { keeps_span(result, origin, pieces[i]) }
  }

  claim if succeeds { all_replace(result, pieces) }
  claim if succeeds { all_available(result, target) }
  claim if fails {
    search.fill returned none or any listed in pieces { lacks_equivalent(listed, target) }
  }

  // The search is offered every width that the range has for each unit.
  claim before search.fill(offered, _, _, _) {
    every i in start..end {
      any slot in offered { has_every_width(slot, pieces[i], target) }
    }
  }

  stretch = pieces[start..end]
  if stretch.is_empty() { return [] }
  length: Int = stretch.sum(listed => Int(listed.piece.width())) + growth
  slots = slots_for(pieces, start, end, target, length)
  fitted = search.fill(slots, watched, origin, growth) else {
    if length < 0 {
      fail Misfit(stretch[0].line, "the {origin} mm before this line can't be made any shorter")
    }

    (first, last) = (stretch[0].line, stretch[stretch.size - 1].line)
    lines = if first == last { "this line" } else { "lines {first} to {last}" }
    around = if stretch.any(listed => listed.hold is not none) { " around what's held" } else { "" }
    fail Misfit(
      first,
      "no {target.name} units and fillers make up the {length} mm of {lines}{around}",
    )
  }

  if growth == 0 { fitted } else { with_filler_at_wall(fitted) }
}

// A surveyed wall needs a strip to scribe. So if a new filler begins the pieces after all that's
// held, and they end with a cabinet of its level, it goes after that cabinet.
fn with_filler_at_wall(fitted: [Listed]) -> List<Listed> {
  start = (fitted.find_last_where(new => new.hold is not none) else -1) + 1
  [first, .., last] = fitted[start..] else return fitted
  suits_last = last.piece is :cabinet(_) and last.piece.level() == first.piece.level()
  if not (first.is_added and suits_last) { return fitted }
  fitted[..start] + fitted[start + 1..] + [Listed { ..first, line: last.line }]
}
