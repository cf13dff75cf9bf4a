// Counts the handles and end panels that a kitchen's cabinets need.
import ./catalog { Cabinet, Level }
import ./kitchen { Piece, Wall }

pub fn count_handles(walls: [Wall]) -> Int {
  walls.sum(wall => wall.pieces.sum(listed => handles_on(listed.piece)))
}

fn handles_on(piece: Piece) -> Int {
  if piece is :cabinet(cabinet) { cabinet.handles } else { 0 }
}

// One side of the cabinet that's listed on `line`.
pub data BareSide { line: Int, level: Level }

// Returns the sides that need an end panel. A filler hides nothing, so this looks past them.
pub fn bare_sides(wall: Wall) -> List<BareSide> {
  row = wall.pieces.filter(listed => listed.piece is not :filler(..))
  var sides = List<BareSide>()
  for at, listed in row {
    :cabinet(cabinet) = listed.piece else continue
    if cabinet.has_finished_sides { continue }
    for beside in [at - 1, at + 1] {
      if row.get(beside) is some(neighbor) and not covers(neighbor.piece, cabinet) {
        sides.push(BareSide { line: listed.line, level: cabinet.purpose.level })
      }
    }
  }

  sides
}

// A quote doesn't say how high an appliance is, so it's taken to be lower than a tall cabinet.
fn covers(neighbor: Piece, cabinet: Cabinet) -> Bool {
  level = cabinet.purpose.level
  match neighbor {
    :cabinet(other) => other.purpose.level == level or other.purpose.level == :tall
    :appliance(_) => level != :tall
    :gap(_) | :filler(..) => false
  }
}
