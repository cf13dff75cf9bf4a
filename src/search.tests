import ./catalog { Product, Purpose, Strip }
import ./numbers { Money }

// A narrow cabinet costs more for its width, as real ones do.
fn cabinet_of(width: Int) -> Piece {
  product = Product { code: "C", description: "", price: Money.units(width + 70) }
  :cabinet(Cabinet { product, purpose: Purpose { name: "cupboard", level: :base }, width })
}

fn filler_of(width: Int) -> Piece {
  product = Product { code: "F", description: "", price: 0 }
  :filler(Strip { product, level: :base, min_width: width, max_width: width }, width)
}

fn unit(width: Int, offered: [Int], merges: Bool = false) -> Slot {
  Slot { line: 0, role: :unit(merges), width, options: offered.map(cabinet_of) }
}

fn filler(width: Int, is_exposed: Bool = false) -> Slot {
  role: Role = if width == 0 { :new_filler(is_exposed) } else { :old_filler }
  Slot { line: 0, role, width, options: List.filled_by(101, i => filler_of(20 + i)) }
}

fn widths(slots: [Slot], growth: Int = 0) -> List<Int>? {
  (try fill(slots, growth: growth)).map(listed => listed.piece.width())
}

test "a width that's available is kept" {
  expect widths([filler(50), unit(600, [300, 600]), filler(0)]) == [50, 600]
}

test "a width that isn't available becomes a combination" {
  expect widths([unit(900, [300, 500]), filler(0)]) == [300, 300, 300]
}

test "a filler grows, appears or goes" {
  expect widths([filler(50), unit(500, [450]), filler(0)]) == [100, 450]
  expect widths([unit(500, [450, 300, 200]), filler(0)]) == [450, 50]
  expect widths([filler(100), unit(500, [600])]) == [600]
}

test "cupboard space is better than more filler" {
  expect widths([filler(100), unit(500, [400, 600]), filler(0)]) == [600]
}

test "a new filler avoids an exposed end" {
  expect widths([filler(0), unit(500, [450]), filler(0, is_exposed: true)]) == [50, 450]
}

test "an available width gives way if nothing else fits" {
  expect widths([unit(150, [300]), unit(600, [450, 600])]) == [300, 450]
}

test "two units share a cabinet only if they may" {
  expect widths([unit(300, [600], merges: true), unit(300, [600])]) == [600]
  expect widths([unit(300, [600]), unit(300, [600])]) is none
}

test "a gap that's too narrow or too wide for a filler isn't closed" {
  expect widths([unit(each(619, 721), [600]), filler(0)]) is none
  expect widths([unit(620, [600]), filler(0)]) == [600, 20]
  expect widths([unit(720, [600]), filler(0)]) == [600, 120]
}

test "a unit is never given up for a filler" {
  expect widths([unit(100, [300]), filler(0)]) is none
}

test "a stretch may end further on, or sooner" {
  expect widths([unit(600, [400, 600]), filler(50)], 30) == [600, 80]
  expect widths([unit(600, [400, 600]), filler(50)], -50) == [600]
  expect widths([unit(600, [400, 600]), filler(50)], -150) == [400, 100]
  expect widths([filler(0), unit(600, [600]), filler(0)], 60) == [600, 60]
  expect widths([filler(50)], -50) == []
  expect widths([filler(50)], each(-51, -31, 71)) is none
}

test "the move of the end itself counts for nothing" {
  // Two cabinets cost 150 mm, and one with a filler costs 25 + 100 + 100 mm.
  expect widths([unit(500, [350, 600]), filler(0)], 200) == [350, 350]
}

// A slow model, which tries every way to share out the wall. A layout lists each slot's widths.
table Width | mm: Int {
  narrow    | 150
  small     | 200
  medium    | 300
  wide      | 450
}

type Place =
  | cabinet(Width, offered: [Width; 2], merges: Bool)
  | strip(is_new: Bool, is_exposed: Bool)

fn slots_for(places: [Place]) -> List<Slot> {
  var slots = List<Slot>()
  for line, place in places {
    slot = match place {
      :cabinet(width, offered, merges) => {
        has_neighbor = places.get(line + 1) is some(:cabinet(..))
        unit(width.mm, offered.map(other => other.mm), merges and has_neighbor)
      }
      :strip(is_new, is_exposed) => Slot {
        ..filler(if is_new { 0 } else { 50 }, is_exposed),
        options: [filler_of(50), filler_of(100)],
      }
    }

    slots.push(Slot { ..slot, line })
  }

  slots
}

fn sequences(offered: [Int], room: Int, most: Int) -> List<List<Int>> {
  var found: List<List<Int>> = [[]]
  for width in offered {
    if most == 0 or width > room { continue }
    for rest in sequences(offered, room - width, most - 1) { found.push(rest + [width]) }
  }

  found
}

fn layouts(slots: [Slot], room: Int) -> List<List<List<Int>>> {
  slot = slots.last() else return if room == 0 { [[]] } else { [] }
  offered = Set.of(slot.options.map(piece => Int(piece.width()))).keys()
  var found = List<List<List<Int>>>()
  for own in sequences(offered, room, most: if slot.role is :unit(_) { room } else { 1 }) {
    for rest in layouts(slots[..slots.size - 1], room - own.sum()) { found.push(rest + [own]) }
  }

  found
}

// Returns the changes, the distance and the price, or none if the layout loses a unit.
fn score(slots: [Slot], layout: [List<Int>]) -> (Int, Int, Int)? {
  var changes = 0, distance = 0, price = 0, shift = 0
  for at, slot in slots {
    own = layout[at]
    shift += own.sum() - slot.width
    if slot.width > 0 or not own.is_empty() { distance += shift.abs() }
    if slot.role is not :unit(_) and own.sum() > slot.width { distance += own.sum() - slot.width }
    match slot.role {
      :unit(merges) => {
        if own.is_empty() and (at == 0 or slots[at - 1].role != :unit(true)) { return none }
        if own != [slot.width] or (merges and layout[at + 1].is_empty()) { changes += 1 }
        distance += 150 * (own.size - 1).abs()
        price += own.sum() + 70 * own.size
      }
      :held_cabinet(_) | :held_gap(_) => panic("the model of held pieces is in layouts.tests")
      :old_filler => distance += 25 * (1 - own.size)
      :new_filler(is_exposed) => {
        distance += 25 * own.size
        if is_exposed { changes += own.size }
      }
    }
  }

  (changes, distance, price)
}

test "finds the best of all layouts, whenever there is one" (places: [Place; 4], count: u8) {
  slots = slots_for(places[..count % 4 + 1])
  length = slots.sum(slot => slot.width)
  best = layouts(slots, length).filter_map(layout => score(slots, layout)).sorted().first()
  pieces = fill(slots) else {
    expect best is none
    return
  }

  layout = slots.map(slot => {
    pieces.filter(listed => listed.line == slot.line).map(listed => Int(listed.piece.width()))
  })

  expect pieces.map(listed => listed.line).is_sorted()
  expect layout.sum(own => own.sum()) == length
  expect best is not none and score(slots, layout) == best
}
