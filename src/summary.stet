// What a switch changed, for the salesperson to go through with the customer.
import printf
import unicode
import ./kitchen { Piece, Wall }
import ./numbers { Span }
import ./quote { Kind, Quote }

pub fn describe(before: Quote, old_walls: [Wall], after: Quote, new_walls: [Wall]) -> Text {
  var text = ""
  for at, wall in old_walls {
    length = new_walls[at].length
    was = if length == wall.length { "" } else { " (was {wall.length})" }
    text.add(printf.replace_control_chars("{wall.title()}, {length} mm{was}") + "\n")
    text.add("  was  {outline(wall)}\n  now  {outline(new_walls[at])}\n")
    text.add(moves(wall, new_walls[at]) + "\n")
  }

  rows: List<List<Text>> = [
    ["", before.range, after.range],
    ["Handles", quantity(before, :handles), quantity(after, :handles)],
    ["End panels", quantity(before, :panels), quantity(after, :panels)],
    ["Total", last_total(before), last_total(after)],
  ]
  text + unicode.format_table(rows, [:left, :right, :right]).trim_end()
}

fn outline(wall: Wall) -> Text {
  printf.replace_control_chars(wall.pieces.map(listed => label(listed.piece)).join(", "))
}

// Returns a line for each held piece whose place or width has changed.
fn moves(before: Wall, after: Wall) -> Text {
  var text = ""
  (old_places, new_places) = (held_places(before), held_places(after))
  for at, listed in before.pieces.filter(listed => listed.hold is not none) {
    (was, now) = (old_places[at], new_places[at])
    if was == now { continue }
    name = if listed.piece is :cabinet(cabinet) { cabinet.purpose.name[..] } else { "gap" }
    line = "  moved  {name} from {was.from}-{was.to} to {now.from}-{now.to}"
    text.add(printf.replace_control_chars(line) + "\n")
  }

  text
}

// A refit keeps every held piece, in the same order.
fn held_places(wall: Wall) -> List<Span> {
  var found = List<Span>()
  for at, place in wall.places() {
    if wall.pieces[at].hold is not none { found.push(place) }
  }

  found
}

fn label(piece: Piece) -> Text {
  match piece {
    :cabinet(cabinet) => "{cabinet.purpose.name} {cabinet.width}"
    :filler(_, width) => "filler {width}"
    :appliance(width) => "appliance {width}"
    :gap(0) => "open end"
    :gap(width) => "gap {width}"
  }
}

fn quantity(quote: Quote, kind: Kind) -> Text {
  count = quote.lines.sum(line => {
    if line.entry is :item(item) and item.kind == kind { Int(item.number) } else { 0 }
  })

  "{count}"
}

fn last_total(quote: Quote) -> Text {
  for line in reverse quote.lines {
    if line.entry is :total(amount) { return amount.text().with_commas() }
  }

  panic("a quote ends with a total")
}
