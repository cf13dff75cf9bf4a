// A bank is a row of units with one purpose, and nothing but fillers between them. Its units may
// merge into fewer cabinets, but a merge that loses a whole unit's width has just dropped that
// unit.
import ./kitchen { Listed, Piece }

pub data Bank { units: List<Listed> } where units.size > 0

// Returns a wall's banks from left to right. A unit with no neighbor of its kind is one by itself.
pub fn of(pieces: [Listed]) -> List<Bank> {
  var found = List<Bank>(), units = List<Listed>()
  for listed in pieces {
    if listed.piece is :filler(..) { continue }
    if units.first() is some(first) and not are_alike(first.piece, listed.piece) {
      found.push(Bank { units })
      units = []
    }

    if not listed.piece.is_fixed() { units.push(listed) }
  }

  if not units.is_empty() { found.push(Bank { units }) }
  found
}

fn are_alike(one: Piece, other: Piece) -> Bool {
  one is :cabinet(a) and other is :cabinet(b) and a.purpose == b.purpose and not b.is_fixed
}

pub fn Bank.spans(self, line: Int) -> Bool {
  @units[0].line <= line <= @units[@units.size - 1].line
}

// The least that the new cabinets may add up to if any units are merged.
pub fn Bank.min_merged_width(self) -> Int {
  widths = @units.map(unit => Int(unit.piece.width()))
  widths.sum() - (widths.min() else panic("a bank has a unit")) + 1
}

pub fn Bank.is_kept_in(self, fitted: [Listed]) -> Bool {
  cabinets = fitted.filter(new => new.piece is :cabinet(_) and @spans(new.line))
  @units.all(unit => cabinets.any(new => new.line == unit.line))
    or cabinets.sum(new => Int(new.piece.width())) >= @min_merged_width()
}
