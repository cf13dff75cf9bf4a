// Switches generated and damaged quotes between the example's two ranges, and checks the rules that
// must always hold on the text that comes out, without working out what it should be. The checks
// split the text themselves, and tell what a product is from its code.
import ./catalog { Catalog }
import ./problem { Problem }
import ./quote
import ./samples { heritage, metro }
import ./switch
import ./lengths

table Part   | line: Str                 | width: Int {
  narrow     | "unit H-B300 300 1.00"    | 300
  cupboard   | "unit H-B500 500 1.00"    | 500
  double     | "unit H-B1000 1000 1.00"  | 1000
  drawers    | "unit H-D500 500 1.00"    | 500
  larder     | "unit H-L500 500 1.00"    | 500
  hob        | "fixed H-D600 600 1.00"   | 600
  sink       | "sink H-S800 800 1.00"    | 800
  filler     | "filler H-FB 65 1.00"     | 65
  dishwasher | "appliance DW 598 449.00" | 598
  doorway    | "gap 870 Doorway"         | 870
  plumbing   | "charge Plumbing 90.00"   | 0
  remark     | "# Ask about the boiler"  | 0
}

// Every line gets a numbered note, to show where it ends up.
fn quote_text(walls: [List<Part>], ending: Str) -> Text {
  var lines: List<Text> = ["range Heritage"]
  for parts in walls {
    length = parts.sum(part => part.width)
    if length > 0 { lines.push("wall {length}") }
    for part in parts { lines.push("  {part.line}  #{lines.size}") }
  }

  (lines + ["total 0.00", ""]).join(ending)
}

fn rows(text: Str) -> List<List<Text>> {
  text.lines()
    .map(line => line.cut('#').0.words().map(word => copy word))
    .filter(row => row.size > 0)
}

fn number(word: Str) -> Int {
  word.replace(".", "").to_int() else panic("{word} isn't a number")
}

// Lists each wall's length, and then the purpose of each run of units, or the start and the width
// of what's fixed. A code's third letter gives its purpose.
fn plan(text: Str) -> List<Text> {
  var found = List<Text>(), at = 0, length = 0
  for row in rows(text) {
    match row[0][..] {
      "wall" | "total" => {
        expect at == length
        (at, length) = (0, number(row[1]))
        found.push(row[0])
      }
      "gap" => {
        found.push("gap {at}+{row[1]}")
        at += number(row[1])
      }
      "sink" | "fixed" | "appliance" | "unit" | "filler" => {
        if row[0] == "unit" { found.push(row[1][2..3]) }
        if row[0] != "unit" and row[0] != "filler" { found.push("{row[0]} {at}+{row[2]}") }
        at += number(row[2])
      }
      else => {}
    }
  }

  found.dedup()
  found
}

fn notes(text: Str) -> List<Text> {
  text.lines().filter_map(line => line.cut('#').1.map(note => copy note))
}

fn charges(text: Str) -> List<Str> { text.lines().filter(line => line.contains("charge")) }

fn check_bill(text: Str, target: Catalog) {
  var cents = 0, handles = 0
  for row in rows(text) {
    if row[0][..] is "range" | "wall" | "gap" { continue }
    amount = number(row[row.size - 1])
    if row[0] == "total" { expect amount == cents } else { cents += amount }
    if row[0] == "handles" { handles -= number(row[2]) }
    if target.cabinets.first_where(cabinet => cabinet.product.code == row[1]) is some(cabinet) {
      expect amount == cabinet.product.price.units
      handles += cabinet.handles
    }
  }

  expect handles == 0
}

fn switched(text: Str, source: Catalog, target: Catalog) -> Text {
  switch.switch(quote.parse(text), source, target).text
}

// Any five of these parts can be fitted in Metro, so a refusal fails this test.
test "a switched quote keeps every rule" (first: [Part; 5], second: [Part; 2], is_crlf: Bool) {
  before = quote_text([copy first[..], copy second[..]], if is_crlf { "\r\n" } else { "\n" })
  after = switched(before, heritage(), metro())
  expect plan(after) == plan(before)
  expect notes(after) == notes(before)
  expect charges(after) == charges(before)
  expect after.count("\r\n") == if is_crlf { after.count("\n") } else { 0 }
  expect not after.contains("H-")
  check_bill(after, metro())
  expect switched(after, metro(), metro()) == after
}

test "a switch to the same range always fits, and keeps every product" (parts: [Part; 5]) {
  before = quote_text([copy parts[..]], "\n")
  after = switched(before, heritage(), heritage())
  expect products(after) == products(before)
  check_bill(after, heritage())
}

fn products(text: Str) -> List<Text> {
  rows(text)
    .filter(row => row[0][..] is "unit" | "fixed" | "sink" | "filler")
    .map(row => row[..3].join(" "))
}

// Damage may get the quote refused, but a panic or a failed audit fails this test.
test "a damaged quote is switched or refused" (position: u16, new_byte: u8?) {
  var bytes = copy quote_text([[:filler, :cupboard, :sink, :plumbing, :doorway]], "\n").bytes
  at = Int(position) % bytes.size
  if new_byte is some(byte) { bytes[at] = byte } else { _ = bytes.remove(at) }
  _ = switched(bytes.utf8_lossy(), heritage(), metro()) catch _ {}
}

table Stray       | text: Str {
  space           | " "
  tab             | "\t"
  carriage_return | "\r"
  line_feed       | "\n"
  vertical_tab    | "\u{b}"
  form_feed       | "\u{c}"
  next_line       | "\u{85}"
  no_break_space  | "\u{a0}"
  line_break      | "\u{2028}"
  paragraph_break | "\u{2029}"
  byte_order_mark | "\u{feff}"
  hash            | "#"
  letter          | "é"
}

// The audit splits lines for itself, so this also checks that it never raises a false alarm.
test "stray characters anywhere get a quote switched or refused" (strays: [Stray; 3], count: u8) {
  set_time_limit(120s)
  text = "range Heritage\nwall 600\nfiller H-FB 100 1.00 #a\nunit H-B500 500 Bin 1.00\ntotal 0.00"
  extra = strays[..count % 3 + 1].map(stray => stray.text).join("")
  (source, target) = (heritage(), metro())
  for at in 0..=text.size {
    is_inside_word = 0 < at < text.size and not text[at - 1].is_space() and not text[at].is_space()
    if not is_inside_word {
      _ = switched(text[..at] + extra + text[at..], source, target) catch _ {}
    }
  }
}

fn Stray.ends_line(self) -> Bool {
  self is not :space | :tab | :no_break_space | :byte_order_mark | :hash | :letter
}

test "however a line ends, the bill is the same or the quote is refused" (
  parts: [Part; 5],
  position: u8,
) {
  set_time_limit(120s)
  (source, target) = (heritage(), metro())
  lines = quote_text([copy parts[..]], "\n").lines()
  total = rows(switched(lines.join("\n"), source, target)).last()
  at = Int(position) % (lines.size - 1) + 1
  for ending in Stray.all.filter(stray => stray.ends_line()) {
    text = lines[..at].join("\n") + ending.text + lines[at..].join("\n")
    after = switched(text, source, target) catch Problem(_) {
      expect ending != :line_feed
      continue
    }

    expect rows(after).last() == total
  }
}

// These are written into the quote, so a panic means that a line was written that can't be read.
test "a catalog or a range's name with stray characters is used or refused" (strays: [Stray; 2]) {
  set_time_limit(120s)
  word = "1.50{strays[0].text}{strays[1].text}2"
  (text, source) = (quote_text([[:narrow]], "\n"), heritage())
  name = if quote.is_range_name(word) { word[..] } else { "Metro" }
  for cell in ["M-B300", "White base unit"] {
    target = catalog.parse(name, samples.metro_csv.replace(cell, word)) catch _ { continue }
    expect switched(text, source, target).ends_with("total 75.90\n")
  }
}

test "a refusal names its line in the quote as it was typed" (parts: [Part; 5], position: u8) {
  set_time_limit(120s)
  (source, target) = (heritage(), metro())
  text = "charge 1.00\n" + quote_text([copy parts[..]], "\n")
  at = Int(position) % (text.count("\n") - 1) + 1
  for wrong in ["chrage 1.00", "unit X 1 1.00", "panels X 1 1.00", "charge 92233720368547758.07"] {
    var typed = text.lines()
    typed.insert(at, wrong)
    _ = switched(typed.join("\n"), source, target) catch Problem(problem) {
      expect problem.line == at + 1
      continue
    }

    panic("the quote was switched")
  }
}

// Expects each span to be inside the piece above it. Lists the spans, each with its piece's keyword
// and purpose.
fn checked_holds(text: Str) -> List<Text> {
  var found = List<Text>(), from = 0, to = 0, above = ""
  for row in rows(text) {
    match row[0][..] {
      "gap" => (from, to, above) = (to, to + number(row[1]), "gap")
      "sink" | "fixed" | "appliance" | "unit" | "filler" =>
        (from, to, above) = (to, to + number(row[2]), "{row[0]} {row[1].get(2) else 0}")
      "holds" => {
        expect from <= number(row[1]) and number(row[2]) <= to
        found.push("{above} {row[1]}-{row[2]}")
      }
      else => above = ""
    }
  }

  found
}

test "each span stays inside its piece through switch after switch" (parts: [(Part, u8); 4]) {
  set_time_limit(120s)
  var lines = "filler H-FB 20 1.00\nsink H-S1000 1000 1.00\nholds 200 800\n", length = 1020
  for (part, margin) in parts {
    lines.add("{part.line}\n")
    if part is :hob | :sink | :doorway {
      lines.add("holds {length + margin} {length + part.width - margin}\n")
    }

    length += part.width
  }

  var text = "range Heritage\nwall {length}\n{lines}total 0.00"
  var source = heritage()
  var target = metro()
  typed = checked_holds(text)
  for round in 0..4 {
    text = switched(text, source, target) catch switch.CannotFit(_) {
      // A second filler can leave the first sink more room than Metro's strips will close.
      expect round == 0
        and parts.map(drawn => drawn.0).first_where(part => part.width > 0) == :filler
      return
    }

    expect checked_holds(text) == typed
    swap(edit source, edit target)
  }
}

test "a wall that isn't named is fitted just as it is with no new lengths" (
  parts: [Part; 5],
  change: u8,
) {
  length = 600 + Int(change) % 6 * 20
  text = "wall 500 East\nunit H-B500 500 1.00\n" + quote_text([copy parts[..]], "\n")
  asked = [lengths.read("East={length}")]
  after = switch.switch(quote.parse(text), heritage(), metro(), asked).text
  expect after.starts_with("wall {length} East\n")
  expect walls_below_range(after) == walls_below_range(switched(text, heritage(), metro()))
  check_bill(after, metro())
}

fn walls_below_range(text: Str) -> List<Str> {
  below = text.cut_text("range Metro").1 else panic("the quote is in Metro")
  below.lines().filter(line => line.words().first() is not some("handles" | "panels" | "total"))
}
