// A part of a wall that's fitted by itself.
import ./banks { Bank }
import ./catalog { Catalog }
import ./kitchen { Listed, length_of }
import ./problem { Misfit }
import ./refit_spec {
  all_available, all_replace, can_share_stretch, keeps_skyline, keeps_span, lacks_equivalent,
  skyline_is_flat, stands_tall,
}
import ./search
import ./slots { has_every_width, slots_for }

// It begins `origin` millimeters along its wall, and may be empty.
pub data Stretch { pieces: [Listed], origin: Int, is_after_gap: Bool, is_before_gap: Bool }

pub fn Stretch.new(row: [Listed], start: Int, end: Int, origin: Int) -> Stretch {
  require 0 <= start <= end <= row.size

  Stretch {
    pieces: row[start..end],
    origin,
    is_after_gap: row.get(start - 1)?.piece is some(:gap(_)),
    is_before_gap: row.get(end)?.piece is some(:gap(_)),
  }
}

pub fn Stretch.length(self) -> Int { @pieces.sum(listed => Int(listed.piece.width())) }

// Fills the stretch to its own length, so that neither of its ends moves.
pub fn Stretch.refit(self, target: Catalog, watched: [Bank]) -> List<Listed> {
  proved require can_share_stretch(@pieces)

  @best_fit(target, watched, growth: 0) else fail @misfit(target, @length())
}

// Returns the best way to fill `growth` more than the stretch's own length, if there is one.
pub fn Stretch.best_fit(self, target: Catalog, watched: [Bank], growth: Int) -> List<Listed>? {
  proved require can_share_stretch(@pieces)
  proved require growth == 0 or (@pieces.size > 0 and not stands_tall(@pieces[0].piece))
  claim if succeeds and result is some(fitted) { length_of(fitted) == length_of(@pieces) + growth }

  claim if succeeds and result is some(fitted) { keeps_skyline(fitted, @pieces, growth) } by {
    if succeeds and result is some(fitted) and @pieces.size > 0 {
      skyline_is_flat(fitted, stands_tall(@pieces[0].piece))
      skyline_is_flat(@pieces, stands_tall(@pieces[0].piece))
    }
  }

  claim if succeeds and result is some(fitted) {
    every listed in @pieces { keeps_span(fitted, @origin, listed) }
  }

  claim if succeeds and result is some(fitted) { all_replace(fitted, @pieces) }
  claim if succeeds and result is some(fitted) { all_available(fitted, target) }
  claim if succeeds and result is none { search.fill returned none }
  claim if fails {
    any listed in @pieces { lacks_equivalent(listed, target) }
  }

  // The search is offered every width that the range has for each unit.
  claim before search.fill(offered, _, _, _) {
    every listed in @pieces {
      any slot in offered { has_every_width(slot, listed, target) }
    }
  }

  if @pieces.is_empty() { return List<Listed>() }
  slots = slots_for(@pieces, @is_after_gap, @is_before_gap, target, room: @length() + growth)
  search.fill(slots, watched, @origin, growth)
}

// Says that the stretch has no fit of this length.
pub fn Stretch.misfit(self, target: Catalog, length: Int) -> Misfit {
  (first, last) = (@pieces[0].line, @pieces[@pieces.size - 1].line)
  lines = if first == last { "this line" } else { "lines {first} to {last}" }
  around = if @pieces.any(listed => listed.hold is not none) { " around what's held" } else { "" }
  Misfit(first, "no {target.name} units and fillers make up the {length} mm of {lines}{around}")
}
