// Finds the best way to fill a stretch of wall exactly. It's a shortest-path search over how many
// slots have been filled and how many millimeters that took, so it finds a fit if there is one.
import ./banks { Bank }
import ./catalog { Cabinet }
import ./kitchen { Hold, Listed, Piece, length_of }
import ./numbers { Span }

// What an extra or a missing piece counts as, in millimeters of movement. With these, a 500 mm unit
// becomes 450 mm and a filler, in preference to 300 mm and 200 mm.
const cabinet_distance = 150
const filler_distance = 25

const max_gap_growth = 150  // At each edge of a held gap.

pub type Role =
  | unit(merges_with_next: Bool)  // It takes one or more cabinets, or shares its neighbor's.
  | old_filler                    // It takes one strip, or none.
  | new_filler(is_exposed: Bool)  // The same, where there was none before.
  | held_cabinet(Hold)            // It takes just one cabinet, which covers the span.
  | held_gap(Hold)                // It stays empty over the span, and needs no options.

pub fn Role.hold(self) -> Hold? {
  if self is :held_cabinet(hold) | :held_gap(hold) { hold } else { none }
}

pub fn Role.span(self) -> Span? { @hold()?.span }

// A place in the old layout, with the width that it had and the pieces that may go there now. The
// search only chooses widths, so if two options have the same one, the first is used.
pub data Slot { line: Int, role: Role, width: Int, options: List<Piece> }

fn Slot.filled_with(self, width: Int) -> Listed {
  piece: Piece = if @role is :held_gap(_) {
    :gap(width)
  } else {
    @options.first_where(option => option.width() == width) else panic("this width was an option")
  }

  Listed { line: @line, piece, hold: @role.hold(), is_added: @role is :new_filler(_) }
}

// Fits are compared by these, in this order.
data Cost {
  moved: u32 = 0,     // Held pieces that change their place or their width.
  changes: u32 = 0,   // Units that don't keep their width, and new fillers on an exposed end.
  distance: Int = 0,  // How far the edges move and the fillers grow, plus the allowances above.
  price: i128 = 0,    // Of the cabinets.
}

Cost is Ordered

fn Cost.plus(self, other: Cost) -> Cost {
  Cost {
    moved: @moved + other.moved,
    changes: @changes + other.changes,
    distance: @distance + other.distance,
    price: @price + other.price,
  }
}

// How far the search has got with one slot.
type Stage =
  | untouched
  | has_cabinet  // A unit has a cabinet, or shares its neighbor's, and may take more.
  | gap_changes  // A held gap won't stay as it was, and its end is still to be chosen.

data State {
  slot: Int,    // The slots before this one are done.
  filled: Int,  // From the left end of the wall.
  stage: Stage = :untouched,
  has_merged: Bool = false,  // Two units of this slot's bank have merged, if it's a watched one.
  banked: u32 = 0,           // The width of that bank's cabinets, up to what a merge needs.
}

// States are taken cheapest first, and then from left to right.
fn is_before(a: (Cost, State), b: (Cost, State)) -> Bool {
  // Comparing whole tuples, or testing for a tie first, made a long search about 10% slower.
  a.0 < b.0 or (a.0 == b.0 and a.1.sort_key() < b.1.sort_key())
}

fn State.sort_key(self) -> (Int, Int, Int, Bool, u32) {
  (@slot, @filled, Int(@stage), @has_merged, @banked)
}

fn State.can_cover(self, span: Span, width: Int) -> Bool {
  width > 0 and Span { from: @filled, to: @filled + width }.covers(span)
}

// Where a slot's right edge was, and where it may be at no cost. Those only differ at the end of a
// wall that has a new length.
data Edge { was: Int, free_at: Int }

fn Edge.distance_to(self, place: Int) -> Int {
  if place == @free_at { 0 } else { (place - @was).abs() }
}

// A move adds one piece, which is as wide as `filled` grows, or none if that stays the same.
data Move { to: State, cost: Cost }

// The cheapest way that's known to reach a state: its whole cost, and the state before it.
data Route { cost: Cost, from: State }

pub spec fn offers(slot: Slot, listed: Listed) -> Bool {
  slot.line == listed.line
    and listed.hold == slot.role.hold()
    and listed.is_added == (slot.role is :new_filler(_))
    and if slot.role is :held_gap(_) {
      listed.piece is :gap(_)
    } else {
      slot.options.has(listed.piece)
    }
}

pub spec fn is_offered(listed: Listed, slots: [Slot]) -> Bool {
  any slot in slots { offers(slot, listed) }
}

// One of the pieces, which begin at `origin`, is from this slot and covers the span.
pub spec fn has_cover(pieces: [Listed], origin: Int, slot: Slot, span: Span) -> Bool {
  any at, listed in pieces {
    offers(slot, listed)
      and origin + length_of(pieces[..at]) <= span.from
      and span.to <= origin + length_of(pieces[..at]) + listed.piece.width()
  }
}

pub spec fn covers_spans(pieces: [Listed], origin: Int, slots: [Slot]) -> Bool {
  every slot in slots {
    if slot.role.span() is some(span) { has_cover(pieces, origin, slot, span) }
  }
}

// A move skips no slot, and only leaves a held one with a piece that covers its span.
spec fn is_step(slot: Slot, from: State, to: State) -> Bool {
  if to.slot != from.slot + 1 { return to.slot == from.slot }
  span = slot.role.span() else return true
  from.filled < to.filled and from.filled <= span.from and span.to <= to.filled
}

spec fn are_steps(routes: Map<State, Route>, slots: [Slot]) -> Bool {
  every to, route in routes {
    slots.get(route.from.slot) is some(slot) and is_step(slot, route.from, to)
  }
}

// Returns the pieces from left to right, each with the line of its slot. Units only merge in a
// `watched` bank if it stays wide enough, and elsewhere they merge freely. The first slot begins at
// `origin`, which is measured like the held spans. The last ends `growth` further on than it did.
pub fn fill(
  slots: [Slot],
  watched: [Bank] = [],
  origin: Int = 0,
  growth: Int = 0,
) -> List<Listed>? {
  claim if result is some(pieces) { length_of(pieces) == slots.sum(slot => slot.width) + growth }
  claim if result is some(pieces) {
    every listed in pieces { is_offered(listed, slots) }
  }

  claim if result is some(pieces) { covers_spans(pieces, origin, slots) }

  var edges: List<Int> = [origin]
  for slot in slots { edges.push(edges[edges.size - 1] + slot.width) }
  start = State { slot: 0, filled: origin }
  goal = State { slot: slots.size, filled: origin + slots.sum(slot => slot.width) + growth }
  trace_back(slots, try find_routes(slots, watched, edges, start, goal), start, goal)
}

// Slot i used to run from edges[i] to edges[i + 1].
fn find_routes(
  slots: [Slot],
  watched: [Bank],
  edges: [Int],
  start: State,
  goal: State,
) -> Map<State, Route>? {
  claim if result is some(found) { are_steps(found, slots) }

  limits = List.filled_by(slots.size, at => limit_at(slots, at, watched))
  starts = possible_starts(slots, edges, goal.filled)
  var routes = Map<State, Route>(), queue = Heap<(Cost, State)>(), furthest = -1
  var most_banked = Map<State, u32>()
  queue.push((Cost {}, start), is_before)
  while queue.pop(is_before) is some((spent, state)) {
    if state == goal { return routes }
    if state.slot == slots.size { continue }
    if routes.get(state) is some(best) and best.cost < spent { continue }

    // There's no use in going on if a cheaper route got to the same place with wider cabinets.
    if state.banked > 0 {
      edit most = most_banked.get_or_insert(State { ..state, banked: 0 }, 0)
      if state.banked < most { continue }
      most = state.banked
    }

    is_cheapest = state.slot > furthest
    furthest = max(furthest, state.slot)
    was = edges[state.slot + 1]
    edge = Edge { was, free_at: if was == edges[slots.size] { goal.filled } else { was } }
    for move in moves(state, slots[state.slot], edge, is_cheapest) {
      allowed = starts[move.to.slot]
      if not (allowed.from <= move.to.filled <= allowed.to) { continue }
      var to = move.to
      if limits[state.slot] is some(limit) {
        to = within_limit(state, to, slots[state.slot].role, limit) else continue
      }

      cost = spent.plus(move.cost)
      if routes.get(to) is some(known) and known.cost <= cost { continue }
      routes[to] = Route { cost, from: state }
      queue.push((cost, to), is_before)
    }
  }

  none
}

// Returns where each slot may begin. None can begin inside a later held span or past the stretch's
// end, or so early that its one piece can't reach the next slot. A gap can only grow so far.
fn possible_starts(slots: [Slot], edges: [Int], end: Int) -> List<Span> {
  var starts = List.filled(edges.size, Span { from: end, to: end })
  for at, slot in reverse slots {
    next = starts[at + 1]
    widest = slot.options.map(piece => Int(piece.width())).max() else 0
    from = match slot.role {
      :unit(_) => edges[0]
      :old_filler | :new_filler(_) => next.from - widest
      :held_cabinet(hold) => max(next.from, hold.span.to) - widest
      :held_gap(_) => edges[at] - max_gap_growth
    }

    starts[at] = Span { from, to: slot.role.span()?.from else next.to }
  }

  starts
}

// What a watched bank asks of one of its slots.
data Limit { min_width: Int, is_last_slot: Bool }

fn limit_at(slots: [Slot], at: Int, watched: [Bank]) -> Limit? {
  bank = try watched.first_where(bank => bank.spans(slots[at].line))
  goes_on = slots.get(at + 1) is some(next) and bank.spans(next.line)
  Limit { min_width: bank.min_merged_width(), is_last_slot: not goes_on }
}

// Adds a move to its bank's tally. Returns none if it leaves the bank merged and too narrow.
fn within_limit(from: State, to: State, role: Role, limit: Limit) -> State? {
  added = if role is :unit(_) { to.filled - from.filled } else { 0 }
  banked = u32(min(from.banked + added, limit.min_width))
  has_merged = from.has_merged or (to.slot > from.slot and to.stage == :has_cabinet)
  if to.slot == from.slot or not limit.is_last_slot { return State { ..to, has_merged, banked } }
  if has_merged and banked < limit.min_width { none } else { to }
}

// `is_cheapest` says that no other way to reach this slot costs less. Of two fits that cost the
// same, the one that's found first wins, so the order of the moves matters.
fn moves(state: State, slot: Slot, edge: Edge, is_cheapest: Bool) -> List<Move> {
  claim every move in result { is_step(slot, state, move.to) }

  var found = List<Move>()
  found.reserve(slot.options.size + 2)
  match slot.role {
    :unit(merges_with_next) => add_unit_moves(edit found, state, slot, edge, merges_with_next)
    :old_filler => add_old_filler_moves(edit found, state, slot, edge)
    :new_filler(is_exposed) => add_new_filler_moves(edit found, state, slot, edge, is_exposed)
    :held_cabinet(hold) => add_held_cabinet_moves(edit found, state, slot, edge, hold.span)
    :held_gap(hold) if state.stage == :gap_changes =>
      add_gap_end_moves(edit found, state, edge, hold.span)
    :held_gap(hold) => add_gap_start_moves(edit found, state, slot, edge, hold.span, is_cheapest)
  }

  found
}

fn add_unit_moves(edit found: List<Move>, state: State, slot: Slot, edge: Edge, may_merge: Bool) {
  for piece in slot.options {
    :cabinet(cabinet) = piece else panic("a unit's options are cabinets")
    add_cabinet_moves(edit found, state, slot, edge, cabinet)
  }

  if state.stage != :has_cabinet { return }
  done = finish(state, 0, edge, Cost {})
  found.push(done)
  if may_merge {
    cost = done.cost.plus(Cost { changes: 1, distance: cabinet_distance })
    found.push(Move { to: State { ..done.to, stage: :has_cabinet }, cost })
  }
}

// A cabinet can be part of a combination, or take the unit's place as it is if it's just as wide.
fn add_cabinet_moves(
  edit found: List<Move>,
  state: State,
  slot: Slot,
  edge: Edge,
  cabinet: Cabinet,
) {
  price = Cost { price: cabinet.product.price.units }
  has_cabinet = state.stage == :has_cabinet
  extra = if has_cabinet { Cost { distance: cabinet_distance } } else { Cost { changes: 1 } }
  to = State { slot: state.slot, filled: state.filled + cabinet.width, stage: :has_cabinet }
  if not has_cabinet and cabinet.width == slot.width {
    found.push(finish(state, cabinet.width, edge, price))
  }

  found.push(Move { to, cost: price.plus(extra) })
}

fn add_old_filler_moves(edit found: List<Move>, state: State, slot: Slot, edge: Edge) {
  found.push(finish(state, 0, edge, Cost { distance: filler_distance }))
  add_strip_moves(edit found, state, slot, edge, Cost {})
}

fn add_new_filler_moves(
  edit found: List<Move>,
  state: State,
  slot: Slot,
  edge: Edge,
  is_exposed: Bool,
) {
  // With no filler here, there's just the one edge, which the last slot has counted.
  found.push(finish(state, 0, Edge { ..edge, free_at: state.filled }, Cost {}))
  cost = Cost { changes: if is_exposed { 1 } else { 0 }, distance: filler_distance }
  add_strip_moves(edit found, state, slot, edge, cost)
}

// A strip of any width costs `cost`, and whatever it grows by.
fn add_strip_moves(edit found: List<Move>, state: State, slot: Slot, edge: Edge, cost: Cost) {
  for piece in slot.options {
    width = piece.width()
    lost_space = Cost { distance: max(width - slot.width, 0) }
    found.push(finish(state, width, edge, cost.plus(lost_space)))
  }
}

fn add_held_cabinet_moves(
  edit found: List<Move>,
  state: State,
  slot: Slot,
  edge: Edge,
  span: Span,
) {
  for piece in slot.options {
    :cabinet(cabinet) = piece else panic("a held cabinet's options are cabinets")
    if not state.can_cover(span, cabinet.width) { continue }
    is_resized = cabinet.width != slot.width
    cost = Cost {
      moved: if is_resized or state.filled + slot.width != edge.was { 1 } else { 0 },
      changes: if is_resized { 1 } else { 0 },
      price: cabinet.product.price.units,
    }

    found.push(finish(state, cabinet.width, edge, cost))
  }
}

// A held gap stays just as it was, or else changes, and then a second move chooses its end.
fn add_gap_start_moves(
  edit found: List<Move>,
  state: State,
  slot: Slot,
  edge: Edge,
  span: Span,
  is_cheapest: Bool,
) {
  if state.filled + slot.width == edge.was and state.can_cover(span, slot.width) {
    found.push(finish(state, slot.width, edge, Cost {}))
  }

  // Where a gap starts has no bearing on where it may end. So a gap that changes only needs its
  // cheapest start, which saves trying every pair of edges.
  if is_cheapest {
    to = State { ..state, stage: :gap_changes }
    found.push(Move { to, cost: Cost { moved: 1 } })
  }
}

fn add_gap_end_moves(edit found: List<Move>, state: State, edge: Edge, span: Span) {
  for end in span.to..=edge.was + max_gap_growth {
    width = end - state.filled
    if state.can_cover(span, width) { found.push(finish(state, width, edge, Cost {})) }
  }
}

// Adds a last piece to the slot, or none if `width` is 0, and goes on to the next.
fn finish(state: State, width: Int, edge: Edge, cost: Cost) -> Move {
  to = State { slot: state.slot + 1, filled: state.filled + width }
  Move { to, cost: cost.plus(Cost { distance: edge.distance_to(to.filled) }) }
}

fn trace_back(slots: [Slot], routes: Map<State, Route>, start: State, goal: State) -> List<Listed> {
  proved require are_steps(routes, slots), start.slot == 0, goal.slot == slots.size
  claim covers_spans(result, start.filled, slots)
  claim length_of(result) == goal.filled - start.filled
  claim every listed in result { is_offered(listed, slots) }

  var pieces = List<Listed>(), state = goal
  while state != start {
    invariant state.filled + length_of(pieces) == goal.filled
    invariant every at, slot in slots {
      if at >= state.slot and slot.role.span() is some(span) {
        has_cover(pieces, state.filled, slot, span)
      }
    }

    route = routes.get(state) else panic("every state that was reached has a route")
    (slot, width) = (slots[route.from.slot], state.filled - route.from.filled)
    if width != 0 { pieces.insert(0, slot.filled_with(width)) }

    state = route.from
  }

  pieces
}
