// Counts the handles and end panels that a kitchen's cabinets need.
import ./catalog { Cabinet, Level }
import ./kitchen { Listed, Piece, Wall }

pub spec fn handles_needed(walls: [Wall]) -> Int {
  walls.sum(wall => wall.pieces.sum(listed => {
    if listed.piece is :cabinet(cabinet) { Int(cabinet.handles) } else { 0 }
  }))
}

spec fn needs_panel(piece: Piece, beside: Piece, level: Level) -> Bool {
  :cabinet(cabinet) = piece else return false
  cabinet.purpose.level == level and not cabinet.has_finished_sides and match beside {
    :cabinet(other) => other.purpose.level != level and other.purpose.level != :tall
    :appliance(_) => level == :tall
    :gap(_) | :filler(..) => true
  }
}

spec fn panels_at(row: [Listed], at: Int, level: Level) -> Int {
  listed = row.get(at) else return 0
  on_left = row.get(at - 1) is some(left) and needs_panel(listed.piece, left.piece, level)
  on_right = row.get(at + 1) is some(right) and needs_panel(listed.piece, right.piece, level)
  (if on_left { 1 } else { 0 }) + (if on_right { 1 } else { 0 })
}

pub spec fn panels_needed(wall: Wall, level: Level) -> Int {
  row = wall.pieces.filter(listed => listed.piece is not :filler(..))
  range_list(0, row.size).sum(at => panels_at(row, at, level))
}

pub fn count_handles(walls: [Wall]) -> Int {
  claim result == handles_needed(walls)

  walls.sum(wall => wall.pieces.sum(listed => handles_on(listed.piece)))
}

fn handles_on(piece: Piece) -> Int {
  if piece is :cabinet(cabinet) { cabinet.handles } else { 0 }
}

// One side of the cabinet that's listed on `line`.
pub data BareSide { line: Int, level: Level }

// Returns the sides that need an end panel. A filler hides nothing, so this looks past them.
pub fn bare_sides(wall: Wall) -> List<BareSide> {
  claim every level: Level {
    result.count(side => side.level == level) == panels_needed(wall, level)
  }

  // Nobody pays for a panel that has no unfinished cabinet of its height to go on.
  claim every side in result {
    any listed in wall.pieces {
      listed.line == side.line
        and listed.piece is :cabinet(cabinet)
        and cabinet.purpose.level == side.level
        and not cabinet.has_finished_sides
    }
  }

  row = wall.pieces.filter(listed => listed.piece is not :filler(..))
  var sides = List<BareSide>()
  for at, listed in row {
    invariant every level: Level {
      sides.count(side => side.level == level)
        == range_list(0, at).sum(i => panels_at(row, i, level))
    }

    :cabinet(cabinet) = listed.piece else continue
    if cabinet.has_finished_sides { continue }
    for beside in [at - 1, at + 1] {
      if row.get(beside) is some(neighbor) and not covers(neighbor.piece, cabinet) {
        sides.push(BareSide { line: listed.line, level: cabinet.purpose.level })
      }
    }
  }

  sides
}

pub fn bare_sides_at_level(walls: [Wall], level: Level) -> List<BareSide> {
  claim result.size == walls.sum(wall => panels_needed(wall, level))

  var sides = List<BareSide>()
  for wall in walls {
    sides.append(bare_sides(wall).filter(side => side.level == level))
  }

  sides
}

// A quote doesn't say how high an appliance is, so it's taken to be lower than a tall cabinet.
fn covers(neighbor: Piece, cabinet: Cabinet) -> Bool {
  level = cabinet.purpose.level
  match neighbor {
    :cabinet(other) => other.purpose.level == level or other.purpose.level == :tall
    :appliance(_) => level != :tall
    :gap(_) | :filler(..) => false
  }
}
