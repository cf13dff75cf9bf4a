// What a switch changed, for the salesperson to go through with the customer.
import printf
import unicode
import ./kitchen { Piece, Wall }
import ./quote { Kind, Quote }

pub fn describe(before: Quote, old_walls: [Wall], after: Quote, new_walls: [Wall]) -> Text {
  var text = ""
  for at, wall in old_walls {
    text.add(printf.replace_control_chars("{wall.title()}, {wall.length} mm") + "\n")
    text.add("  was  {outline(wall)}\n  now  {outline(new_walls[at])}\n\n")
  }

  rows: List<List<Text>> = [
    ["", before.range, after.range],
    ["Handles", quantity(before, :handles), quantity(after, :handles)],
    ["End panels", quantity(before, :panels), quantity(after, :panels)],
    ["Total", last_total(before), last_total(after)],
  ]
  text + unicode.format_table(rows, [:left, :right, :right]).trim_end()
}

fn outline(wall: Wall) -> Text {
  printf.replace_control_chars(wall.pieces.map(listed => label(listed.piece)).join(", "))
}

fn label(piece: Piece) -> Text {
  match piece {
    :cabinet(cabinet) => "{cabinet.purpose.name} {cabinet.width}"
    :filler(_, width) => "filler {width}"
    :appliance(width) => "appliance {width}"
    :gap(0) => "open end"
    :gap(width) => "gap {width}"
  }
}

fn quantity(quote: Quote, kind: Kind) -> Text {
  count = quote.lines.sum(line => {
    if line.entry is :item(item) and item.kind == kind { Int(item.number) } else { 0 }
  })

  "{count}"
}

fn last_total(quote: Quote) -> Text {
  for line in reverse quote.lines {
    if line.entry is :total(amount) { return amount.text().with_commas() }
  }

  panic("a quote ends with a total")
}
