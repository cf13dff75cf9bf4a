// Switches the text of a quote from one range to another.
import ./audit
import ./catalog { Catalog, Product }
import ./draft { Draft }
import ./kitchen { Listed, Piece, Wall, length_of }
import ./lengths { NewLength, is_length_for }
import ./problem { Misfit, Problem }
import ./quote { Item, Kind, Quote }
import ./fitting_lines
import ./refit
import ./summary
import ./totals

// One problem for each wall that can't be fitted, or one for a fitting that the range lacks.
pub data CannotFit { problems: List<Problem> }

pub data Switched { text: Text, summary: Text }

pub fn switch(
  original: Quote,
  source: Catalog,
  target: Catalog,
  asked: [NewLength] = [],
) -> Switched {
  // There's no result unless every wall was fitted.
  claim if succeeds { refit.refit never failed }
  claim if succeeds {
    audit.find_breach(original, source, result.text, target, asked) is none
  }

  // Percentages are worked out from their rates, so each discount has to show in its rate.
  claim if succeeds { totals.has_clear_discounts(original.entries()) }

  totals.check_discounts(original.entries())
  walls = kitchen.walls(original, source)
  fitted = refit_walls(walls, target, asked)

  var draft = Draft(original)
  draft.rename_range(target.name)
  for at, wall in walls { write_wall(edit draft, original, wall, fitted[at]) }
  fitting_lines.update(edit draft, original, source, target, fitted) catch Misfit(misfit) {
    fail CannotFit { problems: [misfit.problem] }
  }

  edited = quote.parse(draft.text()) catch problem { panic("wrote a bad line: {problem.message}") }
  text = totals.add_up(edited) catch problem {
    fail Problem(draft.original_line(problem.line), problem.message)
  }

  if audit.find_breach(original, source, text, target, asked) is some(breach) {
    panic("the switched quote failed its audit: {breach}")
  }

  Switched { text, summary: summary.describe(original, walls, quote.parse(text), fitted) }
}

fn refit_walls(walls: [Wall], target: Catalog, asked: [NewLength]) -> List<Wall> {
  proved require every wall in walls { length_of(wall.pieces) == wall.length }
  claim if succeeds { refit.refit never failed and result.size == walls.size }
  claim if fails { refit.refit failed _ or lengths.for_walls failed _ }

  // Each wall's new pieces add up to the length that it was given, or else to its own.
  claim if succeeds {
    every at, new in result {
      length_of(new.pieces) == new.length and is_length_for(new.length, walls[at], asked)
    }
  }

  // A wall that isn't named is refitted just as if none were.
  claim before refit.refit(wall, range, growth) {
    walls.has(wall)
      and range == target
      and (growth == 0 or any new in asked { new.name == wall.typed_name })
  }

  wanted = lengths.for_walls(walls, asked)
  var fitted = List<Wall>(), problems = List<Problem>()
  for at, wall in walls {
    length = wanted[at]
    pieces = refit.refit(wall, target, growth: length - wall.length) catch misfit {
      message = "can't fit {wall.title()}: {misfit.problem.message}"
      problems.push(Problem(misfit.problem.line, message))
      continue
    }

    fitted.push(Wall { ..wall, length, pieces })
  }

  if not problems.is_empty() { fail CannotFit { problems } }
  fitted
}

fn write_wall(edit draft: Draft, original: Quote, wall: Wall, fitted: Wall) {
  if fitted.length != wall.length { draft.resize_wall(wall.line, fitted.length) }
  var by_line = fitted.pieces.group_by(new => new.line)
  for listed in wall.pieces {
    write_piece(edit draft, original, listed, by_line.swap_remove(listed.line) else [])
  }
}

// `fitted` is what has this piece's line in the refitted wall.
fn write_piece(edit draft: Draft, original: Quote, listed: Listed, take fitted: List<Listed>) {
  on_right = if fitted.last() is some(last) and last.is_added { fitted.pop() } else { none }
  if listed.piece.product() is some(was) {
    :item(typed) = original.lines[listed.line - 1].entry else panic("a product has an item's line")
    items = fitted.map(new => item_for(new.piece, listed.piece, typed.kind))
    draft.replace(listed.line, was, items)
  } else if listed.piece is :gap(_) {
    draft.resize_gap(listed.line, fitted[0].piece.width())
  }

  // A filler that's added on the right goes below any holds line, which has to follow its piece.
  if on_right is some(filler) {
    draft.add_below(
      listed.hold?.line else listed.line,
      item_for(filler.piece, listed.piece, :filler),
    )
  }
}

// A cabinet that was pinned has to stay pinned for the next switch. So it keeps the keyword that it
// was listed under, and becomes `fixed` if only the old catalog pinned it.
fn item_for(piece: Piece, was: Piece, typed: Kind) -> Item {
  Product { code, description, price } =
    piece.product() else panic("only products replace products")
  kind: Kind = match piece {
    :filler(..) => :filler
    :cabinet(cabinet) if typed == :unit and was.is_fixed() and not cabinet.is_fixed => :fixed
    else => typed
  }

  Item { kind, code, number: u32(piece.width()), description, price }
}
