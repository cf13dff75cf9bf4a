// Reads a switched quote back, and compares it with the original. This shares nothing with the code
// that fits walls or writes lines, so that a bug there can't reach the salesperson's file.
import ./catalog { Catalog, Purpose }
import ./kitchen { Piece, Wall }
import ./quote { Quote }

pub type Breach = unreadable | wall_changed | fixed_piece_moved | purpose_changed | line_lost

pub fn find_breach(original: Quote, walls: [Wall], text: Str, target: Catalog) -> Breach? {
  // This also checks that every product is in the catalog, and that every wall adds up.
  switched = quote.parse(text) catch _ { return :unreadable }
  new_walls = kitchen.walls(switched, target) catch _ { return :unreadable }
  if new_walls.map(wall => wall.length) != walls.map(wall => wall.length) { return :wall_changed }

  for at, wall in walls {
    placed = Set.of(spots(new_walls[at], _ => true))
    if not spots(wall, piece => piece.is_fixed()).all(spot => placed.has(spot)) {
      return :fixed_piece_moved
    }

    if uses(wall) != uses(new_walls[at]) { return :purpose_changed }
  }

  if keeps_unrelated_lines(original, switched) { none } else { :line_lost }
}

type Use = cabinet(Purpose) | filler | appliance | gap

fn use_of(piece: Piece) -> Use {
  match piece {
    :cabinet(cabinet) => :cabinet(cabinet.purpose)
    :filler(..) => :filler
    :appliance(_) => :appliance
    :gap(_) => :gap
  }
}

data Spot { use: Use, start: Int, width: Int }

fn spots(wall: Wall, is_wanted: fn(Piece) -> Bool) -> List<Spot> {
  var found = List<Spot>(), start = 0
  for listed in wall.pieces {
    width = listed.piece.width()
    if is_wanted(listed.piece) { found.push(Spot { use: use_of(listed.piece), start, width }) }
    start += width
  }

  found
}

// What the wall offers from left to right, however that's divided into cabinets.
fn uses(wall: Wall) -> List<Use> {
  var found = wall.pieces.map(listed => use_of(listed.piece)).filter(use => use != :filler)
  found.dedup()
  found
}

fn keeps_unrelated_lines(original: Quote, switched: Quote) -> Bool {
  var rest = switched.lines[..]
  for line in original.lines {
    is_unrelated = match line.entry {
      :note | :wall(..) | :gap(_) | :charge(_) => true
      :item(item) => item.kind == :appliance
      :range(_) | :percent(..) | :subtotal(_) | :total(_) => false
    }

    if not is_unrelated { continue }
    at = rest.find(line) else return false
    rest = rest[at + 1..]
  }

  true
}
