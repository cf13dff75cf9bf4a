// Chooses the new range's cabinet or filler strip for each width.
import ./catalog { Cabinet, Catalog, Level }
import ./kitchen { Listed, Piece }
import ./problem { Misfit }
import ./refit_spec { is_available, lacks_equivalent, replaces }

// Returns one cabinet of each width: the original if it's there, and otherwise the cheapest.
pub fn equivalents(original: Cabinet, target: Catalog, line: Int) -> List<Cabinet> {
  claim if succeeds {
    every cabinet in result {
      cabinet.purpose == original.purpose and target.cabinets.has(cabinet)
    }
  }

  claim fails == every new in target.cabinets { new.purpose != original.purpose }
  claim if succeeds {
    every new in target.cabinets {
      if new.purpose == original.purpose {
        any cabinet in result { cabinet.width == new.width }
      }
    }
  }

  var found = target.cabinets.filter(cabinet => cabinet.purpose == original.purpose)
  if found.is_empty() { fail Misfit(line, "{target.name} has no {original.purpose}") }
  found.sort_by(cabinet => {
    (cabinet.width, cabinet.product.code != original.product.code, cabinet.product.price)
  })

  found.dedup_by(cabinet => cabinet.width)
  found
}

// Returns a filler of each width up to `room` that can be cut: from the original strip if that
// will do, and otherwise from the cheapest.
pub fn cut_strips(target: Catalog, level: Level, room: Int, original_code: Str?) -> List<Piece> {
  claim every piece in result {
    piece is :filler(strip, _) and strip.level == level and is_available(piece, target)
  }

  claim every strip in target.strips {
    if strip.level == level and strip.min_width <= room <= strip.max_width {
      any piece in result { piece.width() == room }
    }
  }

  strips = target.strips
    .filter(strip => strip.level == level)
    .sorted_by(strip => (strip.product.code != original_code, strip.product.price))
  var fillers = List<Piece>(), widths = Set<Int>()
  for strip in strips {
    invariant if widths.has(room) {
      any piece in fillers { piece.width() == room }
    }

    for width in strip.min_width..=min(strip.max_width, room) {
      if not widths.has(width) { fillers.push(:filler(strip, width)) }
      widths.add(width)
    }
  }

  fillers
}

pub fn replace_in_place(listed: Listed, target: Catalog) -> Listed {
  require listed.piece is not :filler(..)
  proved require listed.hold is none
  claim if succeeds {
    replaces(result, listed) and result.piece.width() == listed.piece.width()
  }

  claim if succeeds { is_available(result.piece, target) }
  claim if fails and listed.stays_put(target) { lacks_equivalent(listed, target) }

  :cabinet(original) = listed.piece else return Listed { line: listed.line, piece: listed.piece }
  options = equivalents(original, target, listed.line)
  cabinet = options.first_where(option => option.width == original.width) else {
    wanted = "{original.width} mm {original.purpose}"
    remedy = if listed.piece.is_tall() {
      ""
    } else {
      ". To let it change, list it as sink or fixed, with a holds line below it"
    }

    fail Misfit(listed.line, "{target.name} has no {wanted}, and this one has to stay put{remedy}")
  }

  Listed { line: listed.line, piece: :cabinet(cabinet) }
}
