// Refits a wall from another catalog. Its fixed pieces divide it into stretches, and each stretch
// is filled by itself to the same length, so nothing that's fixed can move.
import ./catalog { Cabinet, Catalog, Level }
import ./kitchen { Listed, Piece, Wall }
import ./problem { Problem }
import ./search { Role, Slot }

// Why a wall can't be fitted.
pub data Misfit { problem: Problem }

pub fn Misfit.new(line: Int, take message: Text) -> Misfit {
  Misfit { problem: Problem(line, message) }
}

// Each new piece has the line of the piece that it replaces. A filler that wasn't there before has
// the line of the unit beside it.
pub fn refit(wall: Wall, target: Catalog) -> List<Listed> {
  var fitted = List<Listed>(), start = 0
  for at, listed in wall.pieces {
    if not stays_put(listed.piece, target) { continue }
    fitted.append(refit_stretch(wall.pieces, start, at, target))
    fitted.push(replace_in_place(listed, target))
    start = at + 1
  }

  fitted + refit_stretch(wall.pieces, start, wall.pieces.size, target)
}

// One corner unit can't become two, even if only the new catalog says that it's a corner.
fn stays_put(piece: Piece, target: Catalog) -> Bool {
  :cabinet(original) = piece else return piece.is_fixed()
  original.is_fixed
    or target.cabinets.any(cabinet => cabinet.is_fixed and cabinet.purpose == original.purpose)
}

fn replace_in_place(listed: Listed, target: Catalog) -> Listed {
  :cabinet(original) = listed.piece else return listed
  options = equivalents(original, target, listed.line)
  cabinet = options.first_where(option => option.width == original.width) else {
    wanted = "{original.width} mm {original.purpose}"
    fail Misfit(listed.line, "{target.name} has no {wanted}, and this one has to stay put")
  }

  Listed { line: listed.line, piece: :cabinet(cabinet) }
}

// Returns one cabinet of each width: the original if it's there, and otherwise the cheapest.
fn equivalents(original: Cabinet, target: Catalog, line: Int) -> List<Cabinet> {
  var found = target.cabinets.filter(cabinet => cabinet.purpose == original.purpose)
  if found.is_empty() { fail Misfit(line, "{target.name} has no {original.purpose}") }
  found.sort_by(cabinet => {
    (cabinet.width, cabinet.product.code != original.product.code, cabinet.product.price)
  })

  found.dedup_by(cabinet => cabinet.width)
  found
}

fn refit_stretch(pieces: [Listed], start: Int, end: Int, target: Catalog) -> List<Listed> {
  stretch = pieces[start..end]
  length: Int = stretch.sum(listed => Int(listed.piece.width()))
  if stretch.is_empty() { return [] }

  var slots = end_slot(stretch[0], pieces.get(start - 1), target, length)
  for at, listed in stretch {
    slots.push(slot(listed, stretch.get(at + 1), target, length))
  }

  slots.append(end_slot(stretch[stretch.size - 1], pieces.get(end), target, length))

  search.fill(slots) else {
    (first, last) = (stretch[0].line, stretch[stretch.size - 1].line)
    lines = if first == last { "this line" } else { "lines {first} to {last}" }
    fail Misfit(first, "no {target.name} units and fillers make up the {length} mm of {lines}")
  }
}

fn slot(listed: Listed, next: read Listed?, target: Catalog, room: Int) -> Slot {
  (role, options): (Role, List<Piece>) = match listed.piece {
    :cabinet(original) => (
      :unit(next?.piece is some(:cabinet(neighbor)) and neighbor.purpose == original.purpose),
      equivalents(original, target, listed.line).map(cabinet => Piece.cabinet(cabinet)),
    )
    :filler(strip, _) => (:old_filler, cut_strips(target, strip.level, room))
    :appliance(_) | :gap(_) => panic("a stretch has nothing fixed in it")
  }

  Slot { line: listed.line, role, width: listed.piece.width(), options }
}

// A filler may be added at each end of a stretch, unless there's one there already.
fn end_slot(last: Listed, beyond: read Listed?, target: Catalog, room: Int) -> List<Slot> {
  :cabinet(cabinet) = last.piece else return []
  role = Role.new_filler(beyond?.piece is some(:gap(_)))
  [
    Slot {
      line: last.line,
      role,
      width: 0,
      options: cut_strips(target, cabinet.purpose.level, room),
    },
  ]
}

// Returns a filler of each width up to `room` that can be cut, from the cheapest strip that can.
fn cut_strips(target: Catalog, level: Level, room: Int) -> List<Piece> {
  strips =
    target.strips.filter(strip => strip.level == level).sorted_by(strip => strip.product.price)
  var fillers = List<Piece>(), widths = Set<Int>()
  for strip in strips {
    for width in strip.min_width..=min(strip.max_width, room) {
      if not widths.has(width) { fillers.push(:filler(strip, width)) }
      widths.add(width)
    }
  }

  fillers
}
