// Works out a quote's percentages, subtotals and totals from the lines above them.
import ./columns { Columns }
import ./numbers { Money }
import ./problem { Problem }
import ./quote { Entry, Percentage, Quote }

// Returns the quote's text with its sums put right. A line that's right already isn't touched.
pub fn add_up(quote: Quote) -> Text {
  entries = with_sums(quote.entries())
  var lines = List<Text>()
  for at, line in quote.lines {
    if entries[at] != line.entry
        and entries[at] is :percent(_, amount) | :subtotal(amount) | :total(amount) {
      var columns = Columns(line.text)
      columns.set_number(columns.words().size - 1, amount.text())
      lines.push(columns.text())
    } else {
      lines.push(line.text)
    }
  }

  quote.text_with(lines)
}

spec fn cents_charged(entry: Entry) -> Int {
  match entry {
    :item(item) => item.price.units
    :charge(amount) | :percent(_, amount) => amount.units
    else => 0
  }
}

spec fn cents_since_last_sum(entries: [Entry]) -> Int {
  last = entries.last() else return 0
  if last is :subtotal(_) | :total(_) { return 0 }
  cents_since_last_sum(entries[..entries.size - 1]) + cents_charged(last)
}

// The amount is within half a cent. A rate's units are thousandths of a percent.
spec fn is_share_of(amount: Money, rate: Percentage, cents: Int) -> Bool {
  -50_000 <= amount.units * 100_000 - cents * rate.units <= 50_000
}

// A percentage that takes money off a bill that isn't below zero has a rate that does so too.
pub spec fn has_clear_discounts(entries: [Entry]) -> Bool {
  every at, entry in entries {
    if entry is :percent(rate, amount) and amount.units < 0 {
      rate.units < 0 or entries[..at].sum(cents_charged) < 0
    }
  }
}

// Takes the lines as they were typed. Only a percentage's rate is kept, so a discount whose minus
// is just on its amount would come back as a surcharge.
pub fn check_discounts(entries: [Entry]) {
  claim succeeds == has_clear_discounts(entries)

  var cents_above = i128(0)
  for at, entry in entries {
    if entry is :percent(rate, amount) and amount < 0 and rate >= 0 and cents_above >= 0 {
      fail Problem(
        at + 1,
        "this amount is below zero, but its rate isn't. "
          + "For a discount, put a minus before the rate, and otherwise take it off the amount",
      )
    }

    cents_above += charged(entry).units
  }
}

fn with_sums(entries: [Entry]) -> List<Entry> {
  // Every total is the sum of all the products, charges and percentages above it.
  claim if succeeds {
    every at, entry in result {
      if entry is :total(amount) { amount.units == result[..at].sum(cents_charged) }
    }
  }

  claim if succeeds {
    every at, entry in result {
      if entry is :subtotal(amount) { amount.units == cents_since_last_sum(result[..at]) }
    }
  }

  claim if succeeds {
    every at, entry in entries {
      if entry is :percent(rate, _) {
        result.get(at) is some(:percent(_, amount))
          and is_share_of(amount, rate, result[..at].sum(cents_charged))
      }
    }
  }

  // A rate below zero never adds to a bill above zero, and the next switch can tell what's meant.
  claim if succeeds {
    has_clear_discounts(result) and every at, entry in result {
      if entry is :percent(rate, amount) and rate.units < 0 {
        amount.units <= 0 or result[..at].sum(cents_charged) < 0
      }
    }
  }

  // No line is lost, and only the amounts of sums are changed.
  claim if succeeds {
    result.size == entries.size and every at, entry in entries {
      match entry {
        :percent(rate, _) => result[at] is :percent(kept, _) and kept == rate
        :subtotal(_) => result[at] is :subtotal(_)
        :total(_) => result[at] is :total(_)
        else => result[at] == entry
      }
    }
  }

  var counted = List<Entry>(), total = Money(0), subtotal = Money(0)
  for at, entry in entries {
    invariant total.units == counted.sum(cents_charged)
    invariant subtotal.units == cents_since_last_sum(counted)

    updated: Entry = match entry {
      :percent(rate, _) =>
        :percent(rate, total.mul_div_decimal(rate, 100, :half_up) else fail too_large(at))
      :subtotal(_) => :subtotal(subtotal)
      :total(_) => :total(total)
      else => entry
    }

    total = total.checked_add(charged(updated)) else fail too_large(at)
    subtotal = subtotal.checked_add(charged(updated)) else fail too_large(at)
    if entry is :subtotal(_) | :total(_) { subtotal = 0 }
    counted.push(updated)
  }

  counted
}

fn charged(entry: Entry) -> Money {
  match entry {
    :item(item) => item.price
    :charge(amount) | :percent(_, amount) => amount
    else => Money(0)
  }
}

fn too_large(at: Int) -> Problem { Problem(at + 1, "the amounts are too large to add up") }
