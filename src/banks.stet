// A bank is a row of units with one purpose, and nothing but fillers between them. It ends where
// something tall meets something that isn't. Its units may merge into fewer cabinets, but a merge
// that loses a whole unit's width has just dropped that unit.
import ./kitchen { Listed, Piece, length_of }

pub type Bank { pub readonly units: List<Listed> } where units.size > 0
  claim every unit in @units {
    unit.piece is :cabinet(own)
      and @units[0].piece is :cabinet(first)
      and own.purpose == first.purpose
  }

pub spec fn has_own_cabinet(unit: Listed, fitted: [Listed]) -> Bool {
  any new in fitted { new.line == unit.line and new.piece is :cabinet(_) }
}

// The bank's new cabinets are wider than its old ones would be with any one of them left out.
pub spec fn has_room_for_all(bank: Bank, fitted: [Listed]) -> Bool {
  every unit in bank.units {
    length_of(fitted.filter(new => bank.is_replaced_by(new)))
      > length_of(bank.units) - unit.piece.width()
  }
}

// Returns a wall's banks from left to right. A unit with no neighbor of its kind is one by itself.
pub fn of(pieces: [Listed]) -> List<Bank> {
  claim every listed in pieces {
    if listed.piece is :cabinet(cabinet) and not cabinet.is_fixed {
      any bank in result { bank.units.has(listed) }
    }
  }

  var found = List<Bank>(), units = List<Listed>()
  for listed in pieces {
    if units.first() is some(first) and not continues_bank(first.piece, listed.piece) {
      found.push(Bank { units })
      units = []
    }

    if listed.piece is :cabinet(cabinet) and not cabinet.is_fixed { units.push(listed) }
  }

  if not units.is_empty() { found.push(Bank { units }) }
  found
}

fn continues_bank(first: Piece, next: Piece) -> Bool {
  if next is :filler(..) { return next.is_tall() == first.is_tall() }
  first is :cabinet(a) and next is :cabinet(b) and a.purpose == b.purpose and not b.is_fixed
}

pub fn Bank.spans(self, line: Int) -> Bool {
  @units[0].line <= line <= @units[@units.size - 1].line
}

// The least that the new cabinets may add up to if any units are merged.
pub fn Bank.min_merged_width(self) -> Int {
  claim every unit in @units { result > length_of(@units) - unit.piece.width() }

  widths = @units.map(unit => Int(unit.piece.width()))
  widths.sum() - (widths.min() else panic("a bank has a unit")) + 1
}

fn Bank.is_replaced_by(self, new: Listed) -> Bool {
  new.piece is :cabinet(_) and @units.any(unit => unit.line == new.line)
}

pub fn Bank.is_kept_in(self, fitted: [Listed]) -> Bool {
  claim if result {
    has_room_for_all(self, fitted) or every unit in @units { has_own_cabinet(unit, fitted) }
  }

  cabinets = fitted.filter(new => @is_replaced_by(new))
  @units.all(unit => cabinets.any(new => new.line == unit.line))
    or cabinets.sum(new => Int(new.piece.width())) >= @min_merged_width()
}
