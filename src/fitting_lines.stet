// Brings a quote's lines for handles and end panels up to date with its refitted walls.
import ./catalog { Catalog, Handle, Level, Product }
import ./draft { Draft }
import ./fittings { handles_needed, panels_needed }
import ./kitchen { Wall }
import ./problem { Misfit, Problem }
import ./quote { Entry, Item, Kind, Line, Quote }

// What one line of the quote counts.
type Fitting = handles | panels(Level)

fn Fitting.noun(self) -> Text {
  if self is :panels(level) { "{level.name} end panel" } else { "handle" }
}

// Each percentage, subtotal or total ends a section of the bill. They're numbered from 0.
type Existing { line: Int, fitting: Fitting, product: Product, section: Int }

// What a line counts, if it's for handles or for one of the catalog's end panels.
spec fn fitting_of(entry: Entry, source: Catalog) -> Fitting? {
  :item(item) = entry else return none
  if item.kind == :handles { return :handles }
  if item.kind != :panels { return none }
  :panels((try source.panels.first_where(panel => panel.product.code == item.code)).level)
}

spec fn are_merged(first: Line, later: Line, source: Catalog) -> Bool {
  fitting_of(first.entry, source) is some(fitting) and fitting_of(later.entry, source) == fitting
}

spec fn name_one_product(first: Line, later: Line) -> Bool {
  first.entry is :item(a) and later.entry is :item(b) and a.code == b.code
}

spec fn section_after(lines: [Line]) -> Int {
  lines.count(line => line.entry is :percent(..) | :subtotal(_) | :total(_))
}

pub fn update(
  edit draft: Draft,
  original: Quote,
  source: Catalog,
  target: Catalog,
  fitted: [Wall],
) {
  // Nothing that was chosen is merged into a different product.
  claim if succeeds {
    every first in original.lines {
      every later in original.lines {
        if are_merged(first, later, source) { name_one_product(first, later) }
      }
    }
  }

  // Nor is it merged across a sum or a percentage, which would change what that covers.
  claim if succeeds {
    every from, first in original.lines {
      every to, later in original.lines {
        if are_merged(first, later, source) {
          section_after(original.lines[..from]) == section_after(original.lines[..to])
        }
      }
    }
  }

  existing = existing_lines(original, source)
  check_repeats(existing)
  write(edit draft, original, existing, needed_items(existing, source, target, fitted))
}

// Returns the one line that each fitting should have, unless the walls need none of it.
fn needed_items(
  existing: [Existing],
  source: Catalog,
  target: Catalog,
  fitted: [Wall],
) -> Map<Fitting, Item> {
  var needed = Map<Fitting, Item>()
  handle = chosen_handle(existing, source)
  if handles_item(fitted, target, handle) is some(item) { needed[:handles] = item }
  for level in Level.all {
    panel = existing.first_where(listed => listed.fitting == :panels(level))?.product
    if panels_item(fitted, target, level, panel) is some(item) { needed[:panels(level)] = item }
  }

  needed
}

// A fitting's whole count goes on its first line, so any repeat of that line is removed. A fitting
// that had no line is added below the others.
fn write(edit draft: Draft, original: Quote, existing: [Existing], needed: Map<Fitting, Item>) {
  var seen = Set<Fitting>()
  for listed in existing {
    is_first = not seen.has(listed.fitting)
    items: List<Item> = if is_first and needed.get(listed.fitting) is some(item) {
      [item]
    } else {
      []
    }

    draft.replace(listed.line, listed.product, items)
    seen.add(listed.fitting)
  }

  for fitting, item in needed {
    if seen.has(fitting) { continue }
    draft.add_below(existing.last()?.line else end_of_walls(original), item)
  }
}

spec fn is_found(found: [Existing], lines: [Line], at: Int, source: Catalog) -> Bool {
  fitting = fitting_of(lines[at].entry, source) else return true
  any listed in found {
    listed.fitting == fitting
      and lines[at].entry is :item(item)
      and listed.product.code == item.code
      and listed.section == section_after(lines[..at])
  }
}

fn existing_lines(original: Quote, source: Catalog) -> List<Existing> {
  claim if succeeds {
    every at in 0..original.lines.size { is_found(result, original.lines, at, source) }
  }

  var found = List<Existing>(), section = 0
  for at, text_line in original.lines {
    if text_line.entry is :percent(..) | :subtotal(_) | :total(_) { section += 1 }
    :item(item) = text_line.entry else continue
    line = at + 1
    if item.kind == :handles {
      handle = source.handles.first_where(handle => handle.product.code == item.code)
        else fail Problem(line, "{source.name} has no handle {item.code}")
      found.push(Existing { line, fitting: :handles, product: handle.product, section })
    } else if item.kind == :panels {
      panel = source.panels.first_where(panel => panel.product.code == item.code)
        else fail Problem(line, "{source.name} has no end panel {item.code}")
      found.push(Existing { line, fitting: :panels(panel.level), product: panel.product, section })
    }
  }

  found
}

// Refuses a line that can't be merged into the first of its fitting.
fn check_repeats(existing: [Existing]) {
  claim succeeds == every a in existing {
    every b in existing {
      if a.fitting == b.fitting { a.product == b.product and a.section == b.section }
    }
  }

  for listed in existing {
    first = existing.first_where(other => other.fitting == listed.fitting)
      else panic("a line has its own fitting")
    if listed.section != first.section {
      fail Problem(
        listed.line,
        "{listed.fitting.noun()}s are counted for the whole quote, "
          + "but a sum or a percentage comes between this line and line {first.line}. "
          + "List them all on one line, or give each room a quote of its own",
      )
    }

    if listed.product != first.product {
      fail Problem(
        listed.line,
        "there's no telling which units have this second kind of {listed.fitting.noun()}. "
          + "List the same one as on line {first.line}, "
          + "and put any difference in price on a charge line",
      )
    }
  }
}

fn chosen_handle(existing: [Existing], source: Catalog) -> Handle? {
  first = try existing.first_where(listed => listed.fitting == :handles)
  source.handles.first_where(handle => handle.product == first.product)
}

spec fn bills_for(item: Item, product: Product, count: Int) -> Bool {
  item.code == product.code
    and item.number == count
    and item.price.units == count * product.price.units
}

// Prefers the handle that was chosen, then one of its style, and then the first in the catalog.
fn handles_item(fitted: [Wall], target: Catalog, chosen: Handle?) -> Item? {
  spec needed = handles_needed(fitted)
  claim if succeeds { (result is none) == (needed == 0) }
  claim if succeeds and result is some(item) {
    item.kind == :handles
      and any listing in target.handles { bills_for(item, listing.product, needed) }
  }

  // What was chosen is never swapped while the range still has it.
  claim if succeeds and result is some(item) and chosen is some(was) {
    every listing in target.handles {
      if listing.product.code == was.product.code and listing.style == was.style {
        item.code == was.product.code
      }
    }
  }

  claim (fails Misfit) == (needed != 0 and target.handles.is_empty())

  count = fittings.count_handles(fitted)
  if count == 0 { return none }
  line = fitted[0].line
  in_style = target.handles.filter(handle => handle.style == chosen?.style)
  handle = in_style.first_where(handle => handle.product.code == chosen?.product.code)
    else in_style.first()
    else target.handles.first()
    else fail Misfit(line, "{target.name} has no handles for its units")
  counted(:handles, handle.product, count, line)
}

// Prefers the panel that was chosen, and then the first of its level in the catalog.
fn panels_item(fitted: [Wall], target: Catalog, level: Level, chosen: Product?) -> Item? {
  spec needed = fitted.sum(wall => panels_needed(wall, level))
  claim if succeeds { (result is none) == (needed == 0) }
  claim if succeeds and result is some(item) {
    item.kind == :panels and any listing in target.panels {
      listing.level == level and bills_for(item, listing.product, needed)
    }
  }

  // What was chosen is never swapped while the range still has it.
  claim if succeeds and result is some(item) and chosen is some(was) {
    every listing in target.panels {
      if listing.product.code == was.code and listing.level == level { item.code == was.code }
    }
  }

  claim (fails Misfit)
    == (needed != 0 and every listing in target.panels { listing.level != level })

  sides = fittings.bare_sides_at_level(fitted, level)
  line = (try sides.first()).line
  panels = target.panels.filter(panel => panel.level == level)
  panel = panels.first_where(panel => panel.product.code == chosen?.code)
    else panels.first()
    else fail Misfit(line, "{target.name} has no {level.name} end panel for this unit")
  counted(:panels, panel.product, sides.size, line)
}

fn counted(kind: Kind, product: Product, count: Int, line: Int) -> Item {
  too_large = Problem(line, "the {kind.name} come to an amount that's too large to add up")
  Item {
    kind,
    code: product.code,
    number: u32.of(count) else fail too_large,
    description: product.description,
    price: product.price.mul_div(count, 1, :down) else fail too_large,
  }
}

// Returns the last line of the last wall, including the notes and subtotal directly below it.
fn end_of_walls(original: Quote) -> Int {
  lines = original.lines
  last = lines.find_last_where(line => {
    line.entry is :gap(_) | :holds(_) or (line.entry is :item(item) and item.kind.is_on_wall)
  }) else panic("fittings are only needed by cabinets")

  below = lines[last + 1..].find_where(line => {
    line.text.is_blank() or line.entry is not :note | :subtotal(_)
  }) else panic("a quote ends with a total")

  last + 1 + below
}
