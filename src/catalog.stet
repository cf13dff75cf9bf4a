// The products of one cabinet range, read from a CSV file.
import csv
import unicode
import ./numbers { Millimeters, Money }
import ./problem { Problem }
import ./quote

pub type Level = base | upper | tall

// What a product is for. Products of different ranges are equivalent if this is the same.
pub data Purpose { name: Text, level: Level }

pub Purpose is Shown {
  fn text(self) -> Text { "{@name} ({@level.name})" }
}

pub data Product { code: Text, description: Text, price: Money }

pub data Cabinet {
  product: Product,
  purpose: Purpose,
  width: Millimeters,
  is_fixed: Bool = false,  // It holds a sink or an appliance, or turns a corner.
  handles: u8 = 0,
  has_finished_sides: Bool = false,  // It needs no end panel.
}

// A filler strip, which is cut to any width between its limits.
pub data Strip { product: Product, level: Level, min_width: Millimeters, max_width: Millimeters }
pub data Handle { product: Product, style: Text }
pub data Panel { product: Product, level: Level }

pub data Catalog {
  name: Text,
  cabinets: List<Cabinet> = [],
  strips: List<Strip> = [],
  handles: List<Handle> = [],
  panels: List<Panel> = [],
}

spec fn has_products(catalog: Catalog) -> Bool {
  catalog.cabinets.size + catalog.strips.size + catalog.handles.size + catalog.panels.size > 0
}

pub fn parse(name: Str, text: Str) -> Catalog {
  claim if succeeds { result.name == name }

  // A file that isn't a catalog never passes for a range that sells nothing.
  claim if succeeds { has_products(result) }

  rows = read_rows(text)
  if rows.is_empty() { fail Problem(1, "there are no products in this catalog") }
  var catalog = Catalog { name }, codes = Set<Text>()
  for row in rows {
    product = row.product()
    if codes.has(product.code) { fail Problem(row.line, "{product.code} is listed twice") }
    codes.add(product.code)
    catalog.add(row, product)
  }

  catalog
}

fn Catalog.add(edit self, row: Row, take product: Product) {
  claim if succeeds { has_products(self) }

  match row.word("kind") {
    "unit" => @cabinets.push(row.cabinet(product, is_fixed: false))
    "sink" | "fixed" => @cabinets.push(row.cabinet(product, is_fixed: true))
    "filler" => @strips.push(row.strip(product))
    "handle" => @handles.push(Handle { product, style: row.purpose_name() })
    "panel" => @panels.push(Panel { product, level: row.level() })
    else => fail row.invalid("kind", "unit, sink, fixed, filler, handle or panel")
  }
}

// Each kind of product uses different columns, so a cell is only checked when it's asked for.
type Row { line: Int, cells: Map<Text, Text> }

fn read_rows(text: Str) -> List<Row> {
  var rows = List<Row>()
  {
    var reader = csv.named_reader(text, csv.guess_separator(text))
    reader.rename_columns(name => name.trim().lower_ascii())
    while reader.next() {
      // A spreadsheet saves an empty row as a line of commas.
      if reader.row.all(cell => cell.is_blank()) { continue }
      var cells = Map<Text, Text>()
      for at, name in reader.names { cells[name] = reader.row[at].trim() }
      rows.push(Row { line: reader.line, cells })
    }
  } catch e {
    fail Problem(e.line, "{e.kind.message()}")
  }

  rows
}

fn Row.cell(self, column: Str) -> Text {
  @cells.get(column) else fail Problem(1, "there's no column named {column}")
}

fn Row.word(self, column: Str) -> Text { @cell(column).lower_ascii() }

fn Row.invalid(self, column: Str, expected: Str) -> Problem {
  Problem(@line, "{column} has to be {expected}")
}

// A product is written into a line of the quote, so it mustn't end that line or begin a note.
fn Row.product(self) -> Product {
  code = @cell("code")
  if code.words().count() != 1 or quote.hides_line(code) or code.starts_with("#") {
    fail @invalid("code", "one word that doesn't begin with #")
  }

  var words = @cell("description")
  for odd in quote.odd_line_breaks { words = words.replace(odd, " ") }
  if words.words().any(word => word.starts_with("#")) {
    fail @invalid("description", "free of words that begin with #")
  }

  for column in ["code", "description"] {
    if quote.hides_note(@cell(column)) { fail @invalid(column, "free of a # after an amount") }
  }

  price = numbers.read_money(@cell("price")) else fail @invalid("price", "an amount like 189.00")
  if price < 0 { fail @invalid("price", "0.00 or more") }
  Product { code, description: words.words().list().join(" "), price }
}

fn Row.cabinet(self, take product: Product, is_fixed: Bool) -> Cabinet {
  Cabinet {
    product,
    purpose: Purpose { name: @purpose_name(), level: @level() },
    width: @width("width"),
    is_fixed,
    handles: @handle_count(),
    has_finished_sides: @has_finished_sides(),
  }
}

fn Row.strip(self, take product: Product) -> Strip {
  (min_width, max_width) = (@width("min_width"), @width("width"))
  if min_width > max_width { fail @invalid("min_width", "no more than width") }
  Strip { product, level: @level(), min_width, max_width }
}

fn Row.purpose_name(self) -> Text {
  name = unicode.name_key(unicode.words(@cell("purpose")).join(" "))
  if name.is_empty() { fail @invalid("purpose", "filled in") }
  name
}

fn Row.level(self) -> Level {
  Level.from_name(@word("level")) else fail @invalid("level", "base, upper or tall")
}

fn Row.width(self, column: Str) -> Millimeters {
  numbers.read_width(@cell(column)) else fail @invalid(column, "a whole number of millimeters")
}

fn Row.handle_count(self) -> u8 {
  cell = @cell("handles")
  if cell.is_empty() { return 0 }
  if cell.parse_digits(10) is some(number) and u8.of(number) is some(count) { return count }
  fail @invalid("handles", "blank or a number from 0 to 255")
}

fn Row.has_finished_sides(self) -> Bool {
  match @word("sides") {
    "finished" => true
    "" => false
    else => fail @invalid("sides", "blank or finished")
  }
}
