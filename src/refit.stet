// Refits a wall from another catalog. It's divided into stretches by the pieces that stay put, and
// by each edge where something tall meets something that isn't. Each stretch is filled by itself to
// the same length, so none of those can move. A held piece doesn't divide it, and is fitted as part
// of its stretch. A new length is taken up by wall_end.stet.
import ./banks { Bank, has_own_cabinet, has_room_for_all }
import ./catalog { Catalog }
import ./kitchen { Listed, Wall, length_of }
import ./products { replace_in_place }
import ./refit_spec {
  all_available, all_replace_or_close, has_in_place, keeps_fixed_pieces, keeps_held_spans,
  keeps_skyline, keeps_span, lacks_equivalent, skyline, spans_survive_joining, stands_tall,
}
import ./search
import ./stretch { Stretch }
import ./wall_end { cannot_take_up }

// Returns the new pieces from left to right, and `Listed` says how each is tied to the quote. The
// wall gets `growth` longer at its right end, or shorter if that's negative.
pub fn refit(wall: Wall, target: Catalog, growth: Int = 0) -> List<Listed> {
  claim if succeeds { length_of(result) == length_of(wall.pieces) + growth }
  claim if succeeds { all_replace_or_close(result, wall.pieces, growth) }
  claim if succeeds { all_available(result, target) }
  claim if succeeds { keeps_fixed_pieces(result, wall.pieces) }
  claim if succeeds { keeps_held_spans(result, wall.pieces) }

  // What's tall covers just the wall that it did, so it still suits the gaps in the upper row.
  claim if succeeds { keeps_skyline(result, wall.pieces, growth) }

  // No unit is dropped. Each has a cabinet of its own, or is in a bank that has room for it.
  // This holds because each fit is checked below. That the search avoids a drop is only tested.
  claim if succeeds {
    every unit in wall.pieces {
      if unit.piece is :cabinet(_) {
        has_own_cabinet(unit, result) or any bank in banks.of(wall.pieces) {
          bank.units.has(unit) and has_room_for_all(bank, result)
        }
      }
    }
  }

  // A wall is only refused for want of a cabinet, because the search found no fit, or because it
  // has a new length that its end can't take up.
  claim if fails {
    search.fill returned none
      or (growth != 0 and cannot_take_up(wall, target, growth))
      or any listed in wall.pieces { lacks_equivalent(listed, target) }
  }

  // Watching a bank makes the search much larger, so it's only done once a fit has cut that bank
  // short. A best fit that cuts none short is also the best of those that don't.
  all_banks = banks.of(wall.pieces)
  var watched = List<Bank>()
  loop {
    fitted = lay_out(wall, target, watched, growth)
    cut_short = all_banks.filter(bank => not bank.is_kept_in(fitted))
    if cut_short.is_empty() { return fitted }
    if cut_short.any(bank => watched.has(bank)) { panic("the search dropped a watched unit") }
    watched.append(cut_short)
  }
}

fn lay_out(wall: Wall, target: Catalog, watched: [Bank], growth: Int) -> List<Listed> {
  claim if succeeds { length_of(result) == length_of(wall.pieces) + growth }
  claim if succeeds { all_replace_or_close(result, wall.pieces, growth) }
  claim if succeeds { all_available(result, target) }
  claim if succeeds { keeps_fixed_pieces(result, wall.pieces) }
  claim if succeeds { keeps_held_spans(result, wall.pieces) }
  claim if succeeds { keeps_skyline(result, wall.pieces, growth) }
  claim if fails {
    search.fill returned none
      or (growth != 0 and cannot_take_up(wall, target, growth))
      or any listed in wall.pieces { lacks_equivalent(listed, target) }
  }

  wall_end.check(wall, target, growth)
  places = wall.places()
  var fitted = List<Listed>(), start = 0, origin = 0
  for at, listed in wall.pieces {
    invariant 0 <= start <= at and length_of(fitted) == length_of(wall.pieces[..start])

    // Each fixed piece so far is before this stretch, and has been put in its place.
    invariant every i in start..at { not wall.pieces[i].is_fixed_and_not_held() }
    invariant every i in 0..start {
      if wall.pieces[i].is_fixed_and_not_held() {
        has_in_place(fitted, wall.pieces[i], length_of(wall.pieces[..i]))
      }
    }

    // A stretch is only empty after something that stays put.
    invariant if at > 0 and start == at { wall.pieces[at - 1].stays_put(target) }

    invariant origin == length_of(fitted)
    invariant every i in 0..start { keeps_span(fitted, 0, wall.pieces[i]) }

    // This stretch is all tall, or not tall at all.
    invariant every i in start..at {
      stands_tall(wall.pieces[i].piece) == stands_tall(wall.pieces[start].piece)
    }

    invariant skyline(fitted) == skyline(wall.pieces[..start])

    if listed.stays_put(target) {
      fitted.append(Stretch(wall.pieces, start, at, origin).refit(target, watched))
      fitted.push(replace_in_place(listed, target))
      start = at + 1
      origin = places[at].to
    } else if listed.piece.is_tall() != wall.pieces[start].piece.is_tall() {
      fitted.append(Stretch(wall.pieces, start, at, origin).refit(target, watched))
      start = at
      origin = places[at].from
    }
  }

  last = Stretch(wall.pieces, start, wall.pieces.size, origin)
  rest = wall_end.refit(wall, last, target, watched, growth)
  prove every i in 0..wall.pieces.size { keeps_span(fitted + rest, 0, wall.pieces[i]) } by {
    spans_survive_joining(fitted, rest, wall.pieces[i])
  }

  fitted + rest
}
