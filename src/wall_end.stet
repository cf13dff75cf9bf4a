// What happens at a wall's right end when --length makes it `growth` longer, or shorter if that's
// negative. `check` refuses an end that can't move, before anything is fitted. Then `refit` has the
// last stretch take up the difference. What it costs to end there is in the search's `Edge`.
import ./banks { Bank }
import ./catalog { Catalog, Level }
import ./kitchen { Listed, Wall, length_of }
import ./problem { Misfit }
import ./products { cut_strips }
import ./refit_spec {
  all_available, all_replace_or_close, can_share_stretch, keeps_skyline, keeps_span, lacks_filler,
  stands_tall,
}
import ./stretch { Stretch }

// The wall's last piece can't follow its end to a new place, and no filler can go after it.
pub spec fn cannot_take_up(wall: Wall, target: Catalog, growth: Int) -> Bool {
  last = wall.pieces.last() else return false
  if stands_tall(last.piece) { return true }
  last.stays_put(target)
    and (last.piece is :gap(_) or lacks_filler(target, closing_level(wall), growth))
}

// Refuses a wall whose right end can't be moved this way, however little.
pub fn check(wall: Wall, target: Catalog, growth: Int) {
  if growth == 0 { return }
  last = wall.pieces.last() else panic("a wall that adds up has a piece")
  if last.piece is :gap(_) and last.hold is none {
    fail Misfit(last.line, "the row doesn't reach the corner, so it can't take up a new length")
  }

  if last.piece.is_tall() {
    fail Misfit(
      last.line,
      "what's tall has to cover just what it did, so it can't take up a new length",
    )
  }

  if growth < 0 and last.stays_put(target) {
    fail Misfit(last.line, "this has to stay put, so the wall can't be any shorter")
  }
}

// Fits the wall's `last` stretch, which is empty if its last piece stays put.
pub fn refit(
  wall: Wall,
  last: Stretch,
  target: Catalog,
  watched: [Bank],
  growth: Int,
) -> List<Listed> {
  proved require can_share_stretch(last.pieces)
  proved require growth == 0 or last.pieces.size == 0 or not stands_tall(last.pieces[0].piece)
  claim if succeeds { length_of(result) == length_of(last.pieces) + growth }
  claim if succeeds { all_replace_or_close(result, last.pieces, growth) }
  claim if succeeds { all_available(result, target) }
  claim if succeeds { keeps_skyline(result, last.pieces, growth) }
  claim if succeeds {
    every listed in last.pieces { keeps_span(result, last.origin, listed) }
  }

  if growth == 0 { return last.refit(target, watched) }
  if last.pieces.is_empty() { return [closing_filler(wall, target, growth)] }
  if last.best_fit(target, watched, growth) is some(fitted) { return with_filler_at_wall(fitted) }
  length = last.length() + growth
  if length >= 0 { fail last.misfit(target, length) }
  fail Misfit(
    last.pieces[0].line,
    "the {last.origin} mm before this line can't be made any shorter",
  )
}

// Closes the new room after a last piece that stays put.
fn closing_filler(wall: Wall, target: Catalog, room: Int) -> Listed {
  claim if fails { lacks_filler(target, closing_level(wall), room) }

  (line, level) = (wall.pieces[wall.pieces.size - 1].line, closing_level(wall))
  fillers = cut_strips(target, level, room, none)
  piece = fillers.first_where(filler => filler.width() == room) else fail Misfit(
    line,
    "no {target.name} {level.name} filler makes up the {room} mm after this line",
  )
  Listed { line, piece, is_added: true }
}

// An appliance has no level, so this goes by the last piece that has one.
fn closing_level(wall: Wall) -> Level {
  levels = wall.pieces.filter_map(listed => listed.piece.level())
  if levels.last() == :upper { :upper } else { :base }
}

// A surveyed wall needs a strip to scribe. So if a new filler begins the pieces after all that's
// held, and they end with a cabinet of its level, it goes after that cabinet.
fn with_filler_at_wall(fitted: [Listed]) -> List<Listed> {
  start = (fitted.find_last_where(new => new.hold is not none) else -1) + 1
  [first, .., last] = fitted[start..] else return fitted
  suits_last = last.piece is :cabinet(_) and last.piece.level() == first.piece.level()
  if not (first.is_added and suits_last) { return fitted }
  fitted[..start] + fitted[start + 1..] + [Listed { ..first, line: last.line }]
}
