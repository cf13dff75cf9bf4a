// A quote as its lines, each with the text that was typed and what that means.
import unicode
import ./columns { Columns }
import ./numbers { Millimeters, Money, Span }
import ./problem { Problem }

const byte_order_mark = "\u{feff}"

// An editor may show any of these as the end of a line, though only a line feed ends one here.
pub const odd_line_breaks: List<Text> = ["\r", "\u{b}", "\u{c}", "\u{85}", "\u{2028}", "\u{2029}"]

pub type Percentage = Decimal(3)

// The lines that name a product. The number after its code is a width or a quantity.
pub table Kind | is_on_wall: Bool {
  unit         | true
  sink         | true
  fixed        | true
  filler       | true
  appliance    | true
  handles      | false
  panels       | false
}

pub data Item { kind: Kind, code: Text, number: u32, description: Text, price: Money }

pub type Entry =
  | note  // or a blank line
  | range(name: Text)
  | wall(length: Millimeters, name: Text)
  | gap(width: Millimeters)  // An open end is a gap of no width.
  | holds(Span)
  | item(Item)
  | charge(Money)
  | percent(Percentage, Money)
  | subtotal(Money)
  | total(Money)

pub data Line { text: Text, entry: Entry }

// A wall's name with its own spacing, where its entry has single spaces.
pub fn Line.typed_name(self) -> Text {
  require @entry is :wall(..)

  Columns(@text).text_from(2)
}

// The line at index i is line i + 1 of the file.
pub data Quote { lines: List<Line>, range: Text, has_byte_order_mark: Bool }

pub fn Quote.entries(self) -> List<Entry> { @lines.map(line => copy line.entry) }

pub fn parse(text: Str) -> Quote {
  var lines = List<Line>()
  for line in text.trim_prefix(byte_order_mark).split('\n') {
    if hides_line(line) {
      fail Problem(
        lines.size + 1,
        "this line has an unusual line break in it, which has to be retyped",
      )
    }

    columns = Columns(line)
    if split_amount_remedy(columns) is some(remedy) {
      fail Problem(lines.size + 1, "write the amount as one word, or {remedy} in the description")
    }

    entry = parse_entry(columns.words()) catch Expected(expected) {
      fail Problem(lines.size + 1, "expected {expected.form}")
    }

    lines.push(Line { text: line, entry })
  }

  range = range_name(lines)
  check_last_total(lines)
  Quote { lines, range, has_byte_order_mark: text.starts_with(byte_order_mark) }
}

// Returns the text of a file that has these lines in place of the quote's own.
pub fn Quote.text_with(self, lines: [Text]) -> Text {
  (if @has_byte_order_mark { byte_order_mark } else { "" }) + lines.join("\n")
}

pub fn is_range_name(name: Str) -> Bool {
  not name.is_empty()
    and Columns(name).words().join(" ") == name
    and not hides_note(name)
    and not hides_line(name)
}

pub fn hides_line(text: Str) -> Bool { odd_line_breaks.any(odd => text.trim().contains(odd)) }

// A # inside a word doesn't begin a note, as in no#4. But one that follows an amount was meant to,
// and the line's last word mustn't then be taken for its amount.
pub fn hides_note(text: Str) -> Bool {
  parts = text.split('#').list()
  parts[..parts.size - 1].any(before => {
    unicode.words(before).last() is some(word) and numbers.read_money(word) is not none
  })
}

// A charge or an appliance is billed as it's typed, so its description mustn't end in what may be
// the start of its amount, as in `- 250.00` or `1 250.00`. If it does, this says how to keep that
// word. Every other amount is worked out again.
fn split_amount_remedy(columns: Columns) -> Text? {
  words = columns.words()
  description_at = match (try words.first()).lower_ascii() {
    "charge" => 1
    "appliance" => 3
    else => return none
  }

  amount_at = words.size - 1
  if amount_at <= description_at { return none }
  (description, amount) = (words[description_at..amount_at].join(" "), words[amount_at])
  last = try unicode.words(description).last()
  if last is "-" | "–" | "−" and numbers.read_money(amount) is not none {
    return "add a word after the {last} to keep it"
  }

  has_one_space = description.ends_with(last) and columns.gap_before(amount_at) == " "
  if has_one_space and numbers.may_be_one_amount(last, amount) {
    return "put two spaces before it to keep {last}"
  }

  none
}

type Expected { form: Text }

// A line that isn't understood is refused. As a note, a misspelled charge would go unpaid.
fn parse_entry(words: [Text]) -> Entry {
  first = words.first() else return :note
  if hides_note(words.join(" ")) { fail Expected { form: "a plain space before the #" } }
  (keyword, rest) = (first.lower_ascii(), words[1..])
  if Kind.from_name(keyword) is some(kind) {
    number = if kind.is_on_wall { "WIDTH" } else { "QUANTITY" }
    return :item(parse_item(kind, rest) else fail priced("{keyword} CODE {number}"))
  }

  match keyword {
    "range" if rest.size > 0 => :range(rest.join(" "))
    "range" => fail Expected { form: "range NAME" }
    "wall" =>
      :wall(first_width(rest) else fail Expected { form: "wall LENGTH NAME" }, rest[1..].join(" "))
    "gap" => :gap(first_width(rest) else fail Expected { form: "gap WIDTH DESCRIPTION" })
    "open" if rest.is_empty() => :gap(0)
    "open" => fail Expected { form: "open by itself, or a # before a note" }
    "holds" => :holds(parse_span(rest) else fail Expected { form: "holds FROM TO DESCRIPTION" })
    "charge" => :charge(last_amount(rest) else fail priced(keyword))
    "percent" => parse_percent(rest) else fail priced("percent RATE")
    "subtotal" => :subtotal(last_amount(rest) else fail priced(keyword))
    "total" => :total(last_amount(rest) else fail priced(keyword))
    else => fail Expected { form: "a keyword or a # before a note, but found {first}" }
  }
}

fn priced(start: Str) -> Expected {
  Expected { form: "{start} DESCRIPTION AMOUNT, with an amount like 189.00" }
}

fn first_width(words: [Text]) -> Millimeters? { numbers.read_width(try words.first()) }
fn last_amount(words: [Text]) -> Money? { numbers.read_money(try words.last()) }

fn parse_item(kind: Kind, words: [Text]) -> Item? {
  if words.size < 3 { return none }
  number = try u32.of(try words[1].parse_digits(10))
  if kind.is_on_wall and number == 0 { return none }
  description = words[2..words.size - 1].join(" ")
  Item { kind, code: words[0], number, description, price: try last_amount(words) }
}

fn parse_span(words: [Text]) -> Span? {
  [from, to, ..] = words else return none
  Span { from: try Int.of(try from.parse_digits(10)), to: try Int.of(try to.parse_digits(10)) }
}

fn parse_percent(words: [Text]) -> Entry? {
  if words.size < 2 { return none }
  :percent(try Percentage.read(words[0].trim_suffix("%")), try last_amount(words))
}

fn range_name(lines: [Line]) -> Text {
  var found: Text? = none
  for at, line in lines {
    :range(name) = line.entry else continue
    if found is not none { fail Problem(at + 1, "a quote has only one range") }
    found = name
  }

  found else fail Problem(1, "the quote needs a line like: range Heritage")
}

// The last total has to cover everything, or a line could be left off the bill.
fn check_last_total(lines: [Line]) {
  last = lines.find_last_where(line => line.entry is not :note | :range(_)) else 0
  if lines[last].entry is not :total(_) {
    fail Problem(last + 1, "the quote needs a total below this line")
  }
}
