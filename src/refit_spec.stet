// The terms in which the claims about a refit are written. None of this runs, and it repeats some
// of the code on purpose, so that one slip can't change both.
import ./catalog { Cabinet, Catalog, Level, Purpose, Strip }
import ./kitchen { Listed, Piece, length_of }

// A cabinet only ever replaces one with the same purpose, and nothing replaces an appliance or a
// gap, though a held gap's width may change. A filler may have a cabinet's line, since a new one
// takes the line of the cabinet beside it.
pub spec fn may_replace(new: Piece, original: Listed) -> Bool {
  match new {
    :cabinet(cabinet) => original.piece is :cabinet(was) and cabinet.purpose == was.purpose
    :filler(..) => original.piece is :cabinet(_) | :filler(..)
      and not original.is_fixed_and_not_held()
      and stands_tall(new) == stands_tall(original.piece)
    :gap(_) if original.hold is not none => original.piece is :gap(_)
    :appliance(_) | :gap(_) => new == original.piece
  }
}

// Only a filler is ever added, and any other piece keeps its hold.
pub spec fn replaces(new: Listed, original: Listed) -> Bool {
  new.line == original.line
    and may_replace(new.piece, original)
    and if new.is_added { new.piece is :filler(..) } else { new.hold == original.hold }
}

pub spec fn all_replace(fitted: [Listed], originals: [Listed]) -> Bool {
  every new in fitted {
    any original in originals { replaces(new, original) }
  }
}

// The only piece that may replace nothing is a filler that's as wide as the wall has grown.
pub spec fn all_replace_or_close(fitted: [Listed], originals: [Listed], growth: Int) -> Bool {
  every new in fitted {
    (growth > 0 and new.piece is :filler(_, width) and width == growth)
      or any original in originals { replaces(new, original) }
  }
}

// One of the fitted pieces replaces `original`, is just as wide, and starts at `start`.
pub spec fn has_in_place(fitted: [Listed], original: Listed, start: Int) -> Bool {
  any at, new in fitted {
    replaces(new, original)
      and new.piece.width() == original.piece.width()
      and length_of(fitted[..at]) == start
  }
}

pub spec fn keeps_fixed_pieces(fitted: [Listed], originals: [Listed]) -> Bool {
  every at, listed in originals {
    if listed.is_fixed_and_not_held() { has_in_place(fitted, listed, length_of(originals[..at])) }
  }
}

// If `original` is held, its whole span is inside one cabinet or gap that replaces it. The fitted
// pieces begin at `origin`.
pub spec fn keeps_span(fitted: [Listed], origin: Int, original: Listed) -> Bool {
  hold = original.hold else return true
  any at, new in fitted {
    replaces(new, original)
      and new.piece is not :filler(..)
      and origin + length_of(fitted[..at]) <= hold.span.from
      and hold.span.to <= origin + length_of(fitted[..at]) + new.piece.width()
  }
}

pub spec fn keeps_held_spans(fitted: [Listed], originals: [Listed]) -> Bool {
  every listed in originals { keeps_span(fitted, 0, listed) }
}

pub proof fn spans_survive_joining(left: [Listed], right: [Listed], original: Listed) {
  require keeps_span(left, 0, original) or keeps_span(right, length_of(left), original)
  claim keeps_span(left + right, 0, original)
}

pub spec fn stands_tall(piece: Piece) -> Bool {
  piece is :cabinet(Cabinet { purpose: Purpose { level: :tall, .. }, .. })
    or piece is :filler(Strip { level: :tall, .. }, _)
}

// None of the pieces divides a wall, and there's no tall edge between them.
pub spec fn can_share_stretch(pieces: [Listed]) -> Bool {
  every listed in pieces {
    not listed.is_fixed_and_not_held() and stands_tall(listed.piece) == stands_tall(pieces[0].piece)
  }
}

// For each millimeter of a wall, whether a tall cabinet or a tall filler covers it.
pub spec fn skyline(pieces: [Listed]) -> [Bool] {
  pieces.flat_map(listed => range_list(0, listed.piece.width()).map(_ => stands_tall(listed.piece)))
}

spec fn low_skyline(length: Int) -> [Bool] { range_list(0, max(length, 0)).map(_ => false) }

// The same millimeters are tall, so none of those that the wall gains or loses is.
pub spec fn keeps_skyline(fitted: [Listed], originals: [Listed], growth: Int) -> Bool {
  skyline(fitted) + low_skyline(-growth) == skyline(originals) + low_skyline(growth)
}

pub proof fn skyline_is_flat(pieces: [Listed], is_tall: Bool) {
  require every listed in pieces { stands_tall(listed.piece) == is_tall }
  claim skyline(pieces).size == length_of(pieces)
  claim every covered in skyline(pieces) { covered == is_tall }
}

// A cabinet is just as the range lists it, and a filler can be cut from one of the range's strips.
pub spec fn is_available(piece: Piece, target: Catalog) -> Bool {
  match piece {
    :cabinet(cabinet) => target.cabinets.has(cabinet)
    :filler(strip, width) =>
      target.strips.has(strip) and strip.min_width <= width <= strip.max_width
    :appliance(_) | :gap(_) => true
  }
}

pub spec fn all_available(fitted: [Listed], target: Catalog) -> Bool {
  every new in fitted { is_available(new.piece, target) }
}

// The range has no cabinet for this purpose, or none of this width for one that has to stay put.
pub spec fn lacks_equivalent(listed: Listed, target: Catalog) -> Bool {
  :cabinet(was) = listed.piece else return false
  is_fixed_in_either_range = was.is_fixed
    or any new in target.cabinets { new.purpose == was.purpose and new.is_fixed }
  every new in target.cabinets {
    new.purpose != was.purpose
      or (is_fixed_in_either_range and listed.hold is none and new.width != was.width)
  }
}

pub spec fn lacks_filler(target: Catalog, level: Level, width: Int) -> Bool {
  every strip in target.strips {
    strip.level != level or not (strip.min_width <= width <= strip.max_width)
  }
}
