// Reads a switched quote back, and compares it with the original. This shares only the readers of
// the files with the code that makes the switch, so that a bug there can't reach the saved quote.
import ./bill_audit
import ./catalog { Catalog }
import ./lengths { NewLength }
import ./quote { Line, Quote }
import ./audit_reader { Plan, Spot }

pub type Breach =
  | unreadable
  | wall_changed
  | fixed_piece_moved
  | hold_broken
  | pin_changed
  | tall_edge_moved
  | purpose_changed
  | unit_dropped
  | line_lost
  | wording_changed
  | wrong_range
  | wrong_price
  | wrong_handles
  | wrong_panels
  | wrong_sum

pub fn find_breach(
  original: Quote,
  source: Catalog,
  text: Str,
  target: Catalog,
  asked: [NewLength] = [],
) -> Breach? {
  switched = quote.parse(text) catch _ { return :unreadable }
  old_walls = audit_reader.walls(original, source) else return :unreadable
  new_walls = audit_reader.walls(switched, target) else return :unreadable
  if new_walls.map(wall => wall.length)
      != original.lines.filter_map(line => wanted_length(line, asked)) {
    return :wall_changed
  }

  for at, wall in old_walls {
    if compare_walls(wall, new_walls[at], target) is some(breach) { return breach }
  }

  if has_stray_holds(switched) { return :hold_broken }
  if not keeps_unrelated_lines(original, switched, asked) { return :line_lost }
  if switched.range != target.name { return :wrong_range }
  if not bill_audit.has_catalog_prices(switched, target) { return :wrong_price }
  if not bill_audit.has_needed_handles(switched, new_walls) { return :wrong_handles }
  if not bill_audit.has_needed_panels(switched, new_walls, target) { return :wrong_panels }
  if not bill_audit.has_right_sums(switched) { return :wrong_sum }
  if own_words(original, source) != own_words(switched, target) { return :wording_changed }
  none
}

// Returns none unless the line begins a wall.
fn wanted_length(line: Line, asked: [NewLength]) -> Int? {
  :wall(typed, _) = line.entry else return none
  Int(asked.first_where(new => new.name == line.typed_name())?.length else typed)
}

fn compare_walls(was: Plan, now: Plan, target: Catalog) -> Breach? {
  if not keeps_holds(was, now) { return :hold_broken }
  staying = was.spots.filter(spot => stays_put(spot, target))
  if not staying.all(spot => has_spot(now.spots, spot)) { return :fixed_piece_moved }
  if not now.spots.all(spot => spot.holds is not none or has_right_pin(spot, staying)) {
    return :pin_changed
  }

  if tall_stretches(was) != tall_stretches(now) { return :tall_edge_moved }

  old_rows = sides(was).flat_map(side => rows(side, staying))
  new_rows = sides(now).flat_map(side => rows(side, staying))
  if old_rows.map(row => copy row[0].use) != new_rows.map(row => copy row[0].use) {
    return :purpose_changed
  }

  for at, row in old_rows {
    lost = row.sum(spot => spot.width) - new_rows[at].sum(spot => spot.width)
    if new_rows[at].size < row.size and row.any(spot => spot.width <= lost) { return :unit_dropped }
  }

  none
}

fn keeps_holds(was: Plan, now: Plan) -> Bool {
  before = was.spots.filter(spot => spot.holds is not none)
  after = now.spots.filter(spot => spot.holds is not none)
  before.size == after.size and every at, spot in before { keeps_hold(spot, after[at]) }
}

fn keeps_hold(was: Spot, now: Spot) -> Bool {
  (old_end, end) = (was.start + was.width, now.start + now.width)
  if now.use == :gap and (now.start < was.start - 150 or end > old_end + 150) { return false }
  now.holds == was.holds
    and now.use == was.use
    and now.pin == was.pin
    and now.holds is some(span)
    and now.start <= span.from
    and span.to <= end
}

// A holds line that's parted from its piece would get the next switch refused.
fn has_stray_holds(quote: Quote) -> Bool {
  var may_follow = false
  for line in quote.lines {
    may_follow = match line.entry {
      :note => may_follow
      :holds(_) if not may_follow => return true
      :item(item) => item.kind is :sink | :fixed
      :gap(width) => width > 0
      else => false
    }
  }

  false
}

fn stays_put(spot: Spot, target: Catalog) -> Bool {
  if spot.holds is not none { return false }
  :cabinet(purpose) = spot.use else return spot.use != :filler
  spot.pin is not none
    or target.cabinets.any(cabinet => cabinet.purpose == purpose and cabinet.is_fixed)
}

// A pin has to last, or the next switch could move its cabinet. Only what stayed put may gain one.
fn has_right_pin(spot: Spot, staying: [Spot]) -> Bool {
  was = staying.first_where(other => is_same_place(other, spot)) else return spot.pin is none
  was.pin is none or spot.pin == was.pin
}

fn is_same_place(one: Spot, other: Spot) -> Bool {
  one.start == other.start and one.width == other.width and one.use == other.use
}

fn has_spot(spots: [Spot], wanted: Spot) -> Bool { spots.any(spot => is_same_place(spot, wanted)) }

// Splits a wall wherever something tall meets something that isn't.
fn sides(wall: Plan) -> List<[Spot]> { wall.spots.chunks_by(spot => spot.is_tall) }

// The start and the width of each stretch that tall cabinets and tall fillers cover.
fn tall_stretches(wall: Plan) -> List<(Int, Int)> {
  sides(wall)
    .filter(side => side[0].is_tall)
    .map(side => (side[0].start, side.sum(spot => spot.width)))
}

// Groups the neighbors that have one use, looking past fillers. What stays put or is held stands
// alone.
fn rows(side: [Spot], staying: [Spot]) -> List<List<Spot>> {
  spots = side.filter(spot => spot.use != :filler)
  spots
    .chunks_by(spot => {
      is_alone = spot.holds is not none or has_spot(staying, spot)
      (copy spot.use, if is_alone { some((spot.start, spot.width)) } else { none })
    })
    .map(row => copy row)
}

fn keeps_unrelated_lines(original: Quote, switched: Quote, asked: [NewLength]) -> Bool {
  var rest = switched.lines[..]
  for index, line in original.lines {
    is_unrelated = match line.entry {
      :note | :wall(..) | :gap(_) | :holds(_) | :charge(_) => true
      :item(item) => item.kind == :appliance
      :range(_) | :percent(..) | :subtotal(_) | :total(_) => false
    }

    if not is_unrelated { continue }
    found = if is_held_gap(original, index) {
      rest.find_where(new => new.entry is :gap(_) and without_width(new) == without_width(line))
    } else if line.entry is :wall(length, _) and wanted_length(line, asked) != length {
      rest.find_where(new => new.entry is :wall(..) and without_width(new) == without_width(line))
    } else {
      rest.find(line)
    }

    at = found else return false
    rest = rest[at + 1..]
  }

  true
}

fn is_held_gap(quote: Quote, at: Int) -> Bool {
  quote.lines[at].entry is :gap(_)
    and quote.lines[at + 1..].first_where(line => line.entry is not :note)?.entry is some(:holds(_))
}

fn without_width(line: Line) -> Text {
  var words = line.text.words().list()
  _ = words.remove(1)
  words.join(" ")
}

// All that the salesperson wrote, in order, less the products and amounts that a switch works out.
// A description that isn't the catalog's counts as the note that it becomes.
fn own_words(quote: Quote, catalog: Catalog) -> List<Text> {
  var found = List<Text>()
  for at, line in quote.lines {
    words = line.text.words().list()
    note_at = words.find_where(word => word.starts_with("#")) else words.size
    note = words[note_at..].join(" ")
    kept: Text = match line.entry {
      :item(item) if item.kind != :appliance => {
        listed = audit_reader.product_for(item, catalog)?.description
        if item.description.is_empty() or listed == item.description {
          note
        } else {
          "{note} # was: {item.description}"
        }
      }
      :range(_) => note
      :wall(..) => without_width(line)
      :gap(_) if is_held_gap(quote, at) => without_width(line)
      :percent(..) | :subtotal(_) | :total(_) => "{words[..note_at - 1].join(" ")} {note}"
      :item(_) | :note | :gap(_) | :holds(_) | :charge(_) => words.join(" ")
    }

    if not kept.is_empty() { found.push(kept.trim_chars(" ")) }
  }

  found
}
