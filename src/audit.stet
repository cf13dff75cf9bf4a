// Reads a switched quote back, and compares it with the original. This shares only the readers of
// the files with the code that makes the switch, so that a bug there can't reach the saved quote.
import ./bill_audit
import ./catalog { Catalog }
import ./quote { Quote }
import ./survey { Plan, Spot }

pub type Breach =
  | unreadable
  | wall_changed
  | fixed_piece_moved
  | pin_changed
  | tall_edge_moved
  | purpose_changed
  | unit_dropped
  | line_lost
  | wording_changed
  | wrong_range
  | wrong_price
  | wrong_handles
  | wrong_panels
  | wrong_sum

pub fn find_breach(original: Quote, source: Catalog, text: Str, target: Catalog) -> Breach? {
  switched = quote.parse(text) catch _ { return :unreadable }
  old_walls = survey.walls(original, source) else return :unreadable
  new_walls = survey.walls(switched, target) else return :unreadable
  if new_walls.map(wall => wall.length) != old_walls.map(wall => wall.length) {
    return :wall_changed
  }

  for at, wall in old_walls {
    if compare_walls(wall, new_walls[at], target) is some(breach) { return breach }
  }

  if not keeps_unrelated_lines(original, switched) { return :line_lost }
  if switched.range != target.name { return :wrong_range }
  if not bill_audit.has_catalog_prices(switched, target) { return :wrong_price }
  if not bill_audit.has_needed_handles(switched, new_walls) { return :wrong_handles }
  if not bill_audit.has_needed_panels(switched, new_walls, target) { return :wrong_panels }
  if not bill_audit.has_right_sums(switched) { return :wrong_sum }
  if own_words(original, source) != own_words(switched, target) { return :wording_changed }
  none
}

fn compare_walls(was: Plan, now: Plan, target: Catalog) -> Breach? {
  pinned = was.spots.filter(spot => is_pinned(spot, target))
  if not pinned.all(spot => has_spot(now.spots, spot)) { return :fixed_piece_moved }
  if not now.spots.all(spot => has_right_pin(spot, pinned)) { return :pin_changed }
  if tall_stretches(was) != tall_stretches(now) { return :tall_edge_moved }

  old_rows = sides(was).flat_map(side => rows(side, pinned))
  new_rows = sides(now).flat_map(side => rows(side, pinned))
  if old_rows.map(row => copy row[0].use) != new_rows.map(row => copy row[0].use) {
    return :purpose_changed
  }

  for at, row in old_rows {
    lost = row.sum(spot => spot.width) - new_rows[at].sum(spot => spot.width)
    if new_rows[at].size < row.size and row.any(spot => spot.width <= lost) { return :unit_dropped }
  }

  none
}

fn is_pinned(spot: Spot, target: Catalog) -> Bool {
  :cabinet(purpose) = spot.use else return spot.use != :filler
  spot.pin is not none
    or target.cabinets.any(cabinet => cabinet.purpose == purpose and cabinet.is_fixed)
}

// A pin has to last, or the next switch could move its cabinet. Only what stayed put may gain one.
fn has_right_pin(spot: Spot, pinned: [Spot]) -> Bool {
  was = pinned.first_where(other => is_same_place(other, spot)) else return spot.pin is none
  was.pin is none or spot.pin == was.pin
}

fn is_same_place(one: Spot, other: Spot) -> Bool {
  one.start == other.start and one.width == other.width and one.use == other.use
}

fn has_spot(spots: [Spot], wanted: Spot) -> Bool { spots.any(spot => is_same_place(spot, wanted)) }

// Splits a wall wherever something tall meets something that isn't.
fn sides(wall: Plan) -> List<[Spot]> { wall.spots.chunks_by(spot => spot.is_tall) }

// The start and the width of each stretch that tall cabinets and tall fillers cover.
fn tall_stretches(wall: Plan) -> List<(Int, Int)> {
  sides(wall)
    .filter(side => side[0].is_tall)
    .map(side => (side[0].start, side.sum(spot => spot.width)))
}

// Groups the neighbors that have one use, looking past fillers. What's pinned stands alone.
fn rows(side: [Spot], pinned: [Spot]) -> List<List<Spot>> {
  spots = side.filter(spot => spot.use != :filler)
  spots
    .chunks_by(
      spot => (copy spot.use, if has_spot(pinned, spot) { some(spot.start) } else { none })
    )
    .map(row => copy row)
}

fn keeps_unrelated_lines(original: Quote, switched: Quote) -> Bool {
  var rest = switched.lines[..]
  for line in original.lines {
    is_unrelated = match line.entry {
      :note | :wall(..) | :gap(_) | :holds(_) | :charge(_) => true
      :item(item) => item.kind == :appliance
      :range(_) | :percent(..) | :subtotal(_) | :total(_) => false
    }

    if not is_unrelated { continue }
    at = rest.find(line) else return false
    rest = rest[at + 1..]
  }

  true
}

// All that the salesperson wrote, in order, less the products and amounts that a switch works out.
// A description that isn't the catalog's counts as the note that it becomes.
fn own_words(quote: Quote, catalog: Catalog) -> List<Text> {
  var found = List<Text>()
  for line in quote.lines {
    words = line.text.words().list()
    note_at = words.find_where(word => word.starts_with("#")) else words.size
    note = words[note_at..].join(" ")
    kept: Text = match line.entry {
      :item(item) if item.kind != :appliance => {
        listed = survey.product_for(item, catalog)?.description
        if item.description.is_empty() or listed == item.description {
          note
        } else {
          "{note} # was: {item.description}"
        }
      }
      :range(_) => note
      :percent(..) | :subtotal(_) | :total(_) => "{words[..note_at - 1].join(" ")} {note}"
      :item(_) | :note | :wall(..) | :gap(_) | :holds(_) | :charge(_) => words.join(" ")
    }

    if not kept.is_empty() { found.push(kept.trim_chars(" ")) }
  }

  found
}
