// The audit's checks of what a quote charges for, as it's written. They count and add for
// themselves, and don't call the modules that wrote the bill.
import ./catalog { Catalog, Level }
import ./quote { Item, Quote }
import ./audit_reader { Plan, Spot }

fn items(quote: Quote) -> List<Item> {
  quote.lines.filter_map(line => if line.entry is :item(item) { some(copy item) } else { none })
}

pub fn has_catalog_prices(quote: Quote, catalog: Catalog) -> Bool {
  for item in items(quote) {
    if item.kind == :appliance { continue }
    product = audit_reader.product_for(item, catalog) else return false
    count: Int = if item.kind is :handles | :panels { item.number } else { 1 }
    if i128(item.price.units) != i128(product.price.units) * count { return false }
  }

  true
}

pub fn has_needed_handles(quote: Quote, walls: [Plan]) -> Bool {
  items(quote).filter(item => item.kind == :handles).sum(item => Int(item.number))
    == walls.sum(wall => wall.spots.sum(spot => Int(spot.listing?.handles else 0)))
}

pub fn has_needed_panels(quote: Quote, walls: [Plan], catalog: Catalog) -> Bool {
  var needed = List<Level>()
  for wall in walls {
    row = wall.spots.filter(spot => spot.use != :filler)
    for at in 1..row.size {
      if panel_facing(row[at - 1], row[at]) is some(level) { needed.push(level) }
      if panel_facing(row[at], row[at - 1]) is some(level) { needed.push(level) }
    }
  }

  billed = items(quote).filter(item => item.kind == :panels)
  Level.all.all(level => {
    panels = catalog.panels.filter(panel => panel.level == level)
    lines = billed.filter(item => panels.any(panel => panel.product.code == item.code))
    lines.sum(item => Int(item.number)) == needed.count(other => other == level)
  })
}

// Returns the level of the panel that `spot` needs on the side that faces its neighbor, if any.
fn panel_facing(spot: Spot, neighbor: Spot) -> Level? {
  cabinet = try spot.listing
  level = cabinet.purpose.level
  is_hidden = match neighbor.use {
    :cabinet(purpose) => purpose.level == level or purpose.level == :tall
    :appliance => level != :tall
    :gap | :filler => false
  }

  if is_hidden or cabinet.has_finished_sides { none } else { level }
}

pub fn has_right_sums(quote: Quote) -> Bool {
  var cents = i128(0), at_last_sum = i128(0)
  for line in quote.lines {
    match line.entry {
      :item(item) => cents += item.price.units
      :charge(amount) => cents += amount.units
      :percent(rate, amount) => {
        // A rate's units are thousandths of a percent.
        exact = cents * rate.units
        half: i128 = if exact < 0 { -50_000 } else { 50_000 }
        if amount.units != (exact + half) / 100_000 { return false }
        cents += amount.units
      }
      :subtotal(amount) => if amount.units != cents - at_last_sum { return false }
      :total(amount) => if amount.units != cents { return false }
      :note | :range(_) | :wall(..) | :gap(_) | :holds(_) => {}
    }

    if line.entry is :subtotal(_) | :total(_) { at_last_sum = cents }
  }

  true
}
