// Turns the pieces of a stretch into slots for the search: one for each piece, and one wherever a
// filler may be added.
import ./catalog { Cabinet, Catalog, Level }
import ./kitchen { Listed, Piece, length_of }
import ./products { cut_strips, equivalents }
import ./refit_spec { can_share_stretch, is_available, lacks_equivalent, may_replace, stands_tall }
import ./search { Role, Slot }

spec fn is_slot_for(slot: Slot, original: Listed) -> Bool {
  slot.line == original.line
    and (slot.role is not :held_gap(_) or (original.piece is :gap(_) and original.hold is not none))
    and (slot.role is :new_filler(_) or slot.role.hold() == original.hold)
    and every piece in slot.options {
      may_replace(piece, original) and (slot.role is not :new_filler(_) or piece is :filler(..))
    }
}

spec fn asks_for_span(slot: Slot, original: Listed) -> Bool {
  hold = original.hold else return true
  is_slot_for(slot, original)
    and slot.role.span() == hold.span
    and every piece in slot.options { piece is :cabinet(_) }
}

spec fn offers_only_available(slot: Slot, target: Catalog) -> Bool {
  every piece in slot.options { is_available(piece, target) }
}

pub spec fn has_every_width(slot: Slot, original: Listed, target: Catalog) -> Bool {
  slot.line == original.line and every new in target.cabinets {
    if original.piece is :cabinet(was) and new.purpose == was.purpose {
      any piece in slot.options { piece is :cabinet(cabinet) and cabinet.width == new.width }
    }
  }
}

// No filler is offered that's wider than `room`.
pub fn slots_for(
  pieces: [Listed],
  is_after_gap: Bool,
  is_before_gap: Bool,
  target: Catalog,
  room: Int,
) -> List<Slot> {
  require pieces.size > 0
  proved require can_share_stretch(pieces)
  claim if succeeds { result.sum(slot => slot.width) == length_of(pieces) }
  claim if succeeds {
    every slot in result {
      offers_only_available(slot, target) and any listed in pieces { is_slot_for(slot, listed) }
    }
  }

  claim if succeeds {
    every listed in pieces {
      any slot in result { has_every_width(slot, listed, target) }
    }
  }

  claim if succeeds {
    every listed in pieces {
      any slot in result { asks_for_span(slot, listed) }
    }
  }

  claim if fails {
    any listed in pieces { lacks_equivalent(listed, target) }
  }

  var slots = end_slot(pieces[0], is_after_gap, target, room)
  for at, listed in pieces {
    if at > 0 {
      slots.append(joint_slot(pieces[at - 1], listed, target, room))
    }

    slots.push(own_slot(listed, pieces.get(at + 1), target, room))
  }

  slots + end_slot(pieces[pieces.size - 1], is_before_gap, target, room)
}

fn own_slot(listed: Listed, next: read Listed?, target: Catalog, room: Int) -> Slot {
  proved require not listed.is_fixed_and_not_held()
  claim if succeeds {
    is_slot_for(result, listed)
      and asks_for_span(result, listed)
      and result.width == listed.piece.width()
  }

  claim if succeeds {
    has_every_width(result, listed, target) and offers_only_available(result, target)
  } else {
    lacks_equivalent(listed, target)
  }

  (role, options): (Role, List<Piece>) = match listed.piece {
    :cabinet(original) => (
      if listed.hold is some(hold) {
        :held_cabinet(hold)
      } else {
        :unit(may_merge(original, next))
      },
      equivalents(original, target, listed.line).map(cabinet => Piece.cabinet(cabinet)),
    )
    :filler(strip, _) if listed.hold is none =>
      (:old_filler, cut_strips(target, strip.level, room, strip.product.code))
    :gap(_) if listed.hold is some(hold) => (:held_gap(hold), [])
    else => panic("nothing in a stretch stays put, and only cabinets and gaps are held")
  }

  Slot { line: listed.line, role, width: listed.piece.width(), options }
}

fn may_merge(unit: Cabinet, next: read Listed?) -> Bool {
  next is some(Listed { piece: :cabinet(neighbor), hold: none, .. })
    and neighbor.purpose == unit.purpose
}

// One filler may be added where a held piece meets its neighbor, unless that's a filler already.
fn joint_slot(left: Listed, right: Listed, target: Catalog, room: Int) -> List<Slot> {
  proved require not left.is_fixed_and_not_held(), not right.is_fixed_and_not_held()
  proved require stands_tall(left.piece) == stands_tall(right.piece)
  claim every slot in result { is_slot_for(slot, left) or is_slot_for(slot, right) }
  claim every slot in result { offers_only_available(slot, target) and slot.width == 0 }

  if left.hold is none and right.hold is none { return [] }
  if left.piece is :gap(_) { return end_slot(right, is_beside_gap: true, target, room) }
  if right.piece is :gap(_) { return end_slot(left, is_beside_gap: true, target, room) }
  :cabinet(on_left) = left.piece else return []
  :cabinet(on_right) = right.piece else return []

  // The first level wins a tie. That's the unit's, as it would be if nothing were held.
  var levels: List<Level> = [on_left.purpose.level, on_right.purpose.level]
  if right.hold is none { levels.reverse() }
  levels.dedup()
  options = levels.flat_map(level => cut_strips(target, level, room, none))
  [Slot { line: left.line, role: :new_filler(false), width: 0, options }]
}

// A filler may be added at each end of a stretch, unless it has its own there already.
fn end_slot(last: Listed, is_beside_gap: Bool, target: Catalog, room: Int) -> List<Slot> {
  proved require not last.is_fixed_and_not_held()
  claim every slot in result { is_slot_for(slot, last) and slot.width == 0 }
  claim every slot in result { offers_only_available(slot, target) }

  :cabinet(cabinet) = last.piece else return []
  options = cut_strips(target, cabinet.purpose.level, room, none)
  [Slot { line: last.line, role: :new_filler(is_beside_gap), width: 0, options }]
}
