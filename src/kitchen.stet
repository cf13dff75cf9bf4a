// The walls that a quote describes, with each product looked up in the quote's catalog.
import ./catalog { Cabinet, Catalog, Level, Product, Strip }
import ./numbers { Millimeters, Span }
import ./problem { Problem }
import ./quote { Entry, Item, Line, Quote }

// Anything that takes up part of a wall.
pub type Piece =
  | cabinet(Cabinet)
  | filler(Strip, width: Millimeters)
  | appliance(width: Millimeters)
  | gap(width: Millimeters)

pub fn Piece.width(self) -> Millimeters {
  match self {
    :cabinet(cabinet) => cabinet.width
    :filler(_, width) | :appliance(width) | :gap(width) => width
  }
}

// This goes by the quote and its own catalog. Whether the piece may move is `Listed.stays_put`.
pub fn Piece.is_fixed(self) -> Bool {
  match self {
    :cabinet(cabinet) => cabinet.is_fixed
    :filler(..) => false
    :appliance(_) | :gap(_) => true
  }
}

pub fn Piece.is_tall(self) -> Bool {
  match self {
    :cabinet(cabinet) => cabinet.purpose.level == :tall
    :filler(strip, _) => strip.level == :tall
    :appliance(_) | :gap(_) => false
  }
}

pub fn Piece.level(self) -> Level? {
  match self {
    :cabinet(cabinet) => cabinet.purpose.level
    :filler(strip, _) => strip.level
    :appliance(_) | :gap(_) => none
  }
}

// Returns none for a piece that doesn't come from the range.
pub fn Piece.product(self) -> Product? {
  match self {
    :cabinet(cabinet) => cabinet.product
    :filler(strip, _) => strip.product
    :appliance(_) | :gap(_) => none
  }
}

// A `holds` line, and the span that its piece has to cover.
pub data Hold { line: Int, span: Span }

// A piece, and the number of the line that lists it. In a refitted wall, a piece has the line and
// the hold of the one that it replaces. A filler that replaces nothing `is_added`, and has the line
// of the cabinet or appliance that it's written beside.
pub data Listed { line: Int, piece: Piece, hold: Hold? = none, is_added: Bool = false }

// Such a piece stays put in any range.
pub spec fn Listed.is_fixed_and_not_held(self) -> Bool { @piece.is_fixed() and @hold is none }

// Whether the piece keeps both of its edges in a switch to `target`. One corner unit can't become
// two, even if only the new catalog says that it's a corner.
pub fn Listed.stays_put(self, target: Catalog) -> Bool {
  if @hold is not none { return false }
  :cabinet(original) = @piece else return @piece.is_fixed()
  original.is_fixed
    or target.cabinets.any(cabinet => cabinet.is_fixed and cabinet.purpose == original.purpose)
}

pub spec fn length_of(pieces: [Listed]) -> Int { pieces.sum(listed => listed.piece.width()) }

// A wall has two names, since messages and the summary show its words with single spaces, while
// --length has to match the spacing that was typed.
pub data Wall {
  line: Int,
  display_name: Text,
  typed_name: Text = "",
  length: Millimeters,
  pieces: List<Listed> = [],
}

pub fn Wall.title(self) -> Text {
  if @display_name.is_empty() { "the wall at line {@line}" } else { @display_name }
}

// Returns where each piece starts and ends.
pub fn Wall.places(self) -> List<Span> {
  claim result.size == @pieces.size
  claim every at, place in result {
    place.from == length_of(@pieces[..at]) and place.to == length_of(@pieces[..at + 1])
  }

  var places = List<Span>(), from = 0
  for listed in @pieces {
    places.push(Span { from, to: from + listed.piece.width() })
    from += listed.piece.width()
  }

  places
}

spec fn typed_width(entry: Entry) -> Int {
  match entry {
    :item(item) if item.kind is not :handles | :panels => item.number
    :gap(width) => width
    else => 0
  }
}

// How far along its wall the line after these is.
spec fn distance_along(lines: [Line]) -> Int {
  last = lines.last() else return 0
  if last.entry is :wall(..) { return 0 }
  distance_along(lines[..lines.size - 1]) + typed_width(last.entry)
}

spec fn is_listed_as_fixed(entry: Entry, catalog: Catalog) -> Bool {
  :item(item) = entry else return entry is :gap(_)
  listing = catalog.cabinets.first_where(cabinet => cabinet.product.code == item.code)
  item.kind is :sink | :fixed | :appliance
    or (item.kind == :unit and listing is some(cabinet) and cabinet.is_fixed)
}

// The piece is what its line names, as the catalog lists it. Only a cabinet's pin may differ.
spec fn is_named_by(piece: Piece, entry: Entry, catalog: Catalog) -> Bool {
  :item(item) = entry else return entry is :gap(_) and piece is :gap(_)
  match piece {
    :cabinet(cabinet) => item.kind is :unit | :sink | :fixed and any listing in catalog.cabinets {
      listing.product.code == item.code
        and cabinet == Cabinet { ..listing, is_fixed: cabinet.is_fixed }
    }
    :filler(strip, _) =>
      item.kind == :filler and strip.product.code == item.code and catalog.strips.has(strip)
    :appliance(_) => item.kind == :appliance
    :gap(_) => false
  }
}

// The wall's piece at `at` has the product, place, width and pin that its line gives it.
spec fn is_as_typed(wall: Wall, at: Int, quote: Quote, catalog: Catalog) -> Bool {
  wall.pieces.get(at) is some(listed)
    and 1 <= listed.line <= quote.lines.size
    and is_named_by(listed.piece, quote.lines[listed.line - 1].entry, catalog)
    and length_of(wall.pieces[..at]) == distance_along(quote.lines[..listed.line - 1])
    and listed.piece.width() == typed_width(quote.lines[listed.line - 1].entry)
    and listed.piece.is_fixed() == is_listed_as_fixed(quote.lines[listed.line - 1].entry, catalog)
}

spec fn are_as_typed(walls: [Wall], quote: Quote, catalog: Catalog) -> Bool {
  every wall in walls {
    quote.lines.get(wall.line - 1) is some(heading)
      and heading.entry == :wall(wall.length, wall.display_name)
      and every at in 0..wall.pieces.size { is_as_typed(wall, at, quote, catalog) }
  }
}

spec fn has_line(walls: [Wall], line: Int) -> Bool {
  any wall in walls {
    any listed in wall.pieces { listed.line == line }
  }
}

spec fn has_every_piece(walls: [Wall], lines: [Line]) -> Bool {
  every at, line in lines {
    if typed_width(line.entry) > 0 or line.entry is :gap(_) { has_line(walls, at + 1) }
  }
}

// A piece is only held by a holds line that follows it with nothing but notes between.
spec fn is_held_as_typed(listed: Listed, lines: [Line]) -> Bool {
  hold = listed.hold else return true
  1 <= listed.line < hold.line <= lines.size
    and lines[hold.line - 1].entry == :holds(hold.span)
    and every at in listed.line..hold.line - 1 { lines[at].entry is :note }
}

spec fn are_held_as_typed(walls: [Wall], lines: [Line]) -> Bool {
  every wall in walls {
    every listed in wall.pieces { is_held_as_typed(listed, lines) }
  }
}

spec fn has_hold(walls: [Wall], line: Int) -> Bool {
  any wall in walls {
    any listed in wall.pieces { listed.hold is some(hold) and hold.line == line }
  }
}

spec fn has_every_hold(walls: [Wall], lines: [Line]) -> Bool {
  every at, line in lines {
    if line.entry is :holds(_) { has_hold(walls, at + 1) }
  }
}

// A wall that doesn't add up is refused, since there's no telling where its sink really is.
pub fn walls(quote: Quote, catalog: Catalog) -> List<Wall> {
  claim if succeeds {
    every wall in result { length_of(wall.pieces) == wall.length }
  }

  claim if succeeds {
    has_every_piece(result, quote.lines) and are_as_typed(result, quote, catalog)
  }

  claim if succeeds {
    has_every_hold(result, quote.lines) and are_held_as_typed(result, quote.lines)
  }

  found = list_walls(quote, catalog)
  for wall in found {
    used: Int = wall.pieces.sum(listed => Int(listed.piece.width()))
    if used != wall.length {
      fail Problem(
        wall.line,
        "this wall is {wall.length} mm long, but its lines add up to {used} mm",
      )
    }

    check_spans(wall)
  }

  found
}

fn check_spans(wall: Wall) {
  for at, place in wall.places() {
    Hold { line, span } = wall.pieces[at].hold else continue
    if span.from < span.to and place.covers(span) { continue }
    rule = if span.from < span.to {
      "this span has to be"
    } else {
      "FROM has to be below TO, and both"
    }

    fail Problem(line, "{rule} inside the piece above, which is from {place.from} to {place.to} mm")
  }
}

fn list_walls(quote: Quote, catalog: Catalog) -> List<Wall> {
  claim if succeeds {
    has_every_piece(result, quote.lines) and are_as_typed(result, quote, catalog)
  }

  claim if succeeds {
    has_every_hold(result, quote.lines) and are_held_as_typed(result, quote.lines)
  }

  var found = List<Wall>()
  for at, text_line in quote.lines {
    invariant distance_along(quote.lines[..at])
      == if found.last() is some(wall) { length_of(wall.pieces) } else { 0 }

    // No hold is overwritten, since only notes may come between a piece and its holds line.
    invariant are_held_as_typed(found, quote.lines)
    invariant every i in 0..at {
      if quote.lines[i].entry is :holds(_) { has_hold(found, i + 1) }
    }

    line = at + 1
    piece: Piece = match text_line.entry {
      :wall(length, name) => {
        found.push(Wall { line, display_name: name, length, typed_name: text_line.typed_name() })
        continue
      }
      :gap(width) => :gap(width)
      :item(item) if item.kind.is_on_wall => look_up(item, catalog, line)
      :holds(span) => {
        hold_last_piece(edit found, quote.lines[..at], Hold { line, span })
        continue
      }
      else => continue
    }

    if found.is_empty() {
      fail Problem(line, "there has to be a wall line above this one")
    }

    found[found.size - 1].pieces.push(Listed { line, piece })
  }

  found
}

fn hold_last_piece(edit found: [Wall], above: [Line], hold: Hold) {
  misplaced = Problem(hold.line, "a holds line has to be under a sink, fixed or gap line")
  edit wall = found.last() else fail misplaced
  edit listed = wall.pieces.last() else fail misplaced
  is_next = above[listed.line..].all(line => line.entry is :note)
  if not (is_next and can_be_held(above[listed.line - 1].entry)) { fail misplaced }
  if listed.piece.is_tall() {
    fail Problem(hold.line, "a holds line can't be under a tall cabinet")
  }

  listed.hold = hold
}

fn can_be_held(entry: Entry) -> Bool {
  (entry is :item(item) and item.kind is :sink | :fixed) or (entry is :gap(width) and width > 0)
}

fn look_up(item: Item, catalog: Catalog, line: Int) -> Piece {
  require item.kind.is_on_wall
  claim if succeeds { is_named_by(result, :item(item), catalog) }
  claim if succeeds {
    result.width() == item.number and result.is_fixed() == is_listed_as_fixed(:item(item), catalog)
  }

  width = Int(item.number)
  if item.kind == :appliance { return :appliance(width) }
  if item.kind == :filler {
    strip = catalog.strips.first_where(strip => strip.product.code == item.code)
      else fail Problem(line, "{catalog.name} has no filler {item.code}")
    if not (strip.min_width <= width <= strip.max_width) {
      fail Problem(line, "{item.code} can only be {strip.min_width} to {strip.max_width} mm wide")
    }

    return :filler(strip, width)
  }

  cabinet = catalog.cabinets.first_where(cabinet => cabinet.product.code == item.code)
    else fail Problem(line, "{catalog.name} has no unit {item.code}")
  if cabinet.width != width {
    fail Problem(line, "{item.code} is {cabinet.width} mm wide, not {width} mm")
  }

  // Either file can pin a cabinet, as the quote has to for a plain unit with a hob on it.
  :cabinet(Cabinet { ..cabinet, is_fixed: cabinet.is_fixed or item.kind != :unit })
}
