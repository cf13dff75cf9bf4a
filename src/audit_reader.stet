// The audit's own reading of a quote's walls. It repeats some of the kitchen module on purpose, so
// that one slip about where a sink is, or whether it's fixed, can't fool both a refit and its
// audit.
import ./catalog { Cabinet, Catalog, Product, Purpose }
import ./numbers { Span }
import ./quote { Item, Kind, Quote }

pub type Use = cabinet(Purpose) | filler | appliance | gap

// `pin` is the keyword that holds a cabinet in place, or :fixed if only its catalog does.
pub data Spot {
  use: Use,
  start: Int,
  width: Int,
  is_tall: Bool = false,
  listing: Cabinet? = none,
  pin: Kind? = none,
  holds: Span? = none,
}

pub data Plan { length: Int, spots: List<Spot> = [] }

fn Plan.filled(self) -> Int {
  if @spots.last() is some(last) { last.start + last.width } else { 0 }
}

// Returns none if a wall doesn't add up, or has something that the catalog doesn't sell.
pub fn walls(quote: Quote, catalog: Catalog) -> List<Plan>? {
  var plans = List<Plan>()
  for line in quote.lines {
    start = plans.last()?.filled() else 0
    spot = match line.entry {
      :wall(length, _) => {
        plans.push(Plan { length })
        continue
      }
      :holds(span) => {
        edit plan = plans.last() else return none
        edit above = plan.spots.last() else return none
        above.holds = span
        continue
      }
      :gap(width) => Spot { use: :gap, start, width }
      :item(item) if item.kind is not :handles | :panels => try spot_for(item, start, catalog)
      else => continue
    }

    if plans.is_empty() { return none }
    plans[plans.size - 1].spots.push(spot)
  }

  if plans.all(plan => plan.filled() == plan.length) { plans } else { none }
}

fn spot_for(item: Item, start: Int, catalog: Catalog) -> Spot? {
  width = Int(item.number)
  if item.kind == :appliance { return Spot { use: :appliance, start, width } }
  if item.kind == :filler {
    strip = try catalog.strips.first_where(strip => strip.product.code == item.code)
    if width < strip.min_width or width > strip.max_width { return none }
    return Spot { use: :filler, start, width, is_tall: strip.level == :tall }
  }

  listing = try catalog.cabinets.first_where(cabinet => cabinet.product.code == item.code)
  if listing.width != width { return none }
  pin: Kind? = match item.kind {
    :unit if listing.is_fixed => :fixed
    :unit => none
    else => item.kind
  }

  is_tall = listing.purpose.level == :tall
  Spot { use: :cabinet(listing.purpose), start, width, is_tall, listing, pin }
}

pub fn product_for(item: Item, catalog: Catalog) -> Product? {
  match item.kind {
    :unit | :sink | :fixed =>
      catalog.cabinets.first_where(unit => unit.product.code == item.code)?.product
    :filler => catalog.strips.first_where(strip => strip.product.code == item.code)?.product
    :handles => catalog.handles.first_where(handle => handle.product.code == item.code)?.product
    :panels => catalog.panels.first_where(panel => panel.product.code == item.code)?.product
    :appliance => none
  }
}
