// The example's catalogs, for the tests of several modules.
import ./catalog { Catalog }
import ./kitchen { Wall }
import ./quote

pub const heritage_csv: Str = embed "../example/catalogs/heritage.csv"
pub const metro_csv: Str = embed "../example/catalogs/metro.csv"

pub fn heritage() -> Catalog { catalog.parse("Heritage", heritage_csv) }
pub fn metro() -> Catalog { catalog.parse("Metro", metro_csv) }

// Makes a Heritage quote that begins with these lines.
pub fn quote_of(lines: [Str]) -> Text { lines.join("\n") + "\nrange Heritage\ntotal 0.00\n" }

pub fn walls_of(lines: [Str]) -> List<Wall> {
  kitchen.walls(quote.parse(quote_of(lines)), heritage())
}
