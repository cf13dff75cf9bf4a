// The example's catalogs, for the tests of several modules.
import ./catalog { Catalog }
import ./kitchen { Wall }
import ./quote

pub const heritage_csv: Str = embed "../example/catalogs/heritage.csv"
pub const metro_csv: Str = embed "../example/catalogs/metro.csv"

pub fn heritage() -> Catalog { catalog.parse("Heritage", heritage_csv) }
pub fn metro() -> Catalog { catalog.parse("Metro", metro_csv) }

// A range of base units with these widths, and a filler that closes up to 300 mm.
pub fn range_of(cupboards: [Int], drawers: [Int] = [], min_filler: Int = 20) -> Catalog {
  var rows: List<Text> = [metro_csv.lines()[0], "F,filler,,base,300,{min_filler},,,1.00,"]
  for width in cupboards { rows.push("B{width},unit,cupboard,base,{width},,,,1.00,") }
  for width in drawers { rows.push("D{width},unit,drawers,base,{width},,,,1.00,") }
  catalog.parse("Test", rows.join("\n"))
}

// Makes a Heritage quote that begins with these lines.
pub fn quote_of(lines: [Str]) -> Text { lines.join("\n") + "\nrange Heritage\ntotal 0.00\n" }

pub fn walls_of(lines: [Str]) -> List<Wall> {
  kitchen.walls(quote.parse(quote_of(lines)), heritage())
}
