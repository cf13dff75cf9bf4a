fn entry_of(line: Str) -> Entry { parse("{line}\nrange Oak\ntotal 0.00").lines[0].entry }

fn refusal(text: Str) -> Text {
  _ = parse(text) catch problem { return "{problem.line}: {problem.message}" }
  "accepted"
}

test "reads each kind of line" {
  expect entry_of(each("", "  # total 5.00")) == :note
  expect entry_of("Wall 3600 Window  wall") == :wall(3600, "Window wall")
  expect entry_of("gap 900 Doorway") == :gap(900)
  expect entry_of("open # by the door") == :gap(0)
  expect entry_of(each("holds 0 760", "Holds 0 760 Sink 99.00 # ask"))
    == :holds(Span { from: 0, to: 760 })
  expect entry_of("  unit B6 600 Base unit 189.00  # was 200.00")
    == :item(Item { kind: :unit, code: "B6", number: 600, description: "Base unit", price: 189 })
  expect entry_of("handles K 0 0.00")
    == :item(Item { kind: :handles, code: "K", number: 0, description: "", price: 0 })
  expect entry_of("charge Deposit -1,000.00") == :charge(-1000)
  expect entry_of(each("percent 17.5 VAT 3.00", "percent 17.5% 3.00")) == :percent(17.5, 3)
  expect entry_of("subtotal 1.00") == :subtotal(1)
  expect entry_of("TOTAL to pay 1.00") == :total(1)
}

test "a line that isn't understood is refused, and not taken for a note" {
  priced_end = "DESCRIPTION AMOUNT, with an amount like 189.00"
  (line, form) = each(
    ("chrage Delivery 60.00", "a keyword or a # before a note, but found chrage"),
    ("charge Delivery to zone 2", "charge {priced_end}"),
    ("unit B6 Base unit 189.00", "unit CODE WIDTH {priced_end}"),
    ("filler F 0 Filler 9.00", "filler CODE WIDTH {priced_end}"),
    ("panels P 9.00", "panels CODE QUANTITY {priced_end}"),
    ("percent 20.00", "percent RATE {priced_end}"),
    ("total", "total {priced_end}"),
    ("wall North 3600", "wall LENGTH NAME"),
    ("wall", "wall LENGTH NAME"),
    ("gap", "gap WIDTH DESCRIPTION"),
    ("holds 620 Sink", "holds FROM TO DESCRIPTION"),
    ("holds -20 700", "holds FROM TO DESCRIPTION"),
    ("range", "range NAME"),
  )
  expect refusal("range Oak\n{line}\ntotal 0.00\n") == "2: expected {form}"
}

test "a quote has one range, and ends with a total" {
  expect parse("range Urban  Oak\ntotal 0.00\n# Thank you\n").range == "Urban Oak"
  expect refusal("") == "1: the quote needs a line like: range Heritage"
  expect refusal("range Oak\nrange Ash\ntotal 0.00") == "2: a quote has only one range"
  expect refusal("range Oak\ntotal 0.00\ncharge 1.00")
    == "3: the quote needs a total below this line"
}

test "the lines make up the file again" {
  text = each("", "\u{feff}") + "range Oak\r\n\n  total  0.00 " + each("", "\n", "\r\n")
  quote = parse(text)
  expect quote.text_with(quote.lines.map(line => copy line.text)) == text
}

test "a line that only happens to begin with the word open is refused" {
  line = each("Open shelves in oak 85.00", "Open the boxes on delivery")
  expect refusal("range Oak\n{line}\ntotal 0.00")
    == "2: expected open by itself, or a # before a note"
}

table Word | text: Str {
  name     | "Oak"
  number   | "600"
  amount   | "85.00"
}

// The forms in README.md's table.
fn has_its_form(keyword: Str, words: [Word]) -> Bool {
  is_priced = words.last() == :amount
  match keyword {
    "range" => words is [_, ..]
    "wall" | "gap" => words is [:number, ..]
    "open" => words is []
    "holds" => words is [:number, :number, ..]
    "charge" | "subtotal" | "total" => is_priced
    "percent" => words is [:number | :amount, _, ..] and is_priced
    else => words is [_, :number, _, ..] and is_priced
  }
}

test "a line is read just if it has the form of its keyword" (drawn: [Word; 4]) {
  keywords = "range wall unit sink fixed filler appliance gap open handles panels charge percent "
    + "subtotal total holds"
  for keyword in keywords.words() {
    for count in 0..=drawn.size {
      var is_read = true
      words: List<Text> = drawn[..count].map(word => copy word.text)
      _ = parse_entry([copy keyword] + words) catch _ { is_read = false }
      expect (keyword, is_read) == (keyword, has_its_form(keyword, drawn[..count]))
    }
  }
}

test "an amount in a note isn't charged because the note lacks a space" {
  line = "charge Delivery 60.00{each("", "\u{a0}")}# was 80.00"
  expect refusal("range Oak\n{line}\ntotal 0.00") == "2: expected a plain space before the #"
}

table Spacing    | text: Str {
  space          | " "
  tab            | "\t"
  no_break_space | "\u{a0}"
  thin_space     | "\u{2009}"
  wide_space     | "\u{3000}"
}

const priced_lines: List<Text> = [
  "unit B#6 600 Base unit 189.00",
  "appliance DW 600 1,449.00",
  "charge Flat no#4 -60.00",
  "percent 20% VAT 3.00",
  "subtotal 1.00",
  "total 1.00",
]

test "a note never changes what its line means" (gap: [Spacing; 2], note: List<Word>) {
  words = note.map(word => word.text).join(" ")
  for line in priced_lines {
    for size in 0..=gap.size {
      spaces = gap[..size].map(space => space.text).join("")
      entry = entry_of("{line}{spaces}# {words}") catch _ {
        expect size == 0 or not spaces.is_ascii()
        continue
      }

      expect entry == entry_of(line)
    }
  }
}

test "a charge isn't lost behind another kind of line break" {
  lines =
    each("# Ask first\rcharge Delivery 60.00", "charge Fitting 900.00\u{2028}charge Skip 90.00")
  expect refusal("range Oak\n{lines}\ntotal 0.00")
    == "2: this line has an unusual line break in it, which has to be retyped"
}

// The lines whose amounts are billed as they were typed, up to the end of their descriptions.
const billed_as_typed: List<Text> = [
  "charge",
  "Charge Oak worktop",
  "appliance RC 900",
  "APPLIANCE - 90 Range cooker",
]

fn cents_billed(line: Str) -> Int? {
  entry = entry_of(line) catch Problem(_) { return none }
  match entry {
    :charge(amount) => amount.units
    :item(item) => item.price.units
    else => panic("{line} bills nothing")
  }
}

test "however an amount is spaced out, all of it is billed or its line is refused" (
  number: u32,
  scale: u8,
  gap: [Spacing; 2],
) {
  set_time_limit(120s)
  cents = Int(number) / 10.pow(Int(scale % 6)) + 1
  var signs: List<Text> = ["", "-"]
  for dash in ["-", "–", "−"] {
    signs.extend(["{dash}{gap[0].text}", "{dash}{gap[0].text}{gap[1].text}"])
  }

  for sign in signs {
    for separator in ["", ",", " ", ", "] {
      amount = sign + Money.units(cents).text().with_commas().replace(",", separator)
      for start in billed_as_typed {
        billed = cents_billed("{start} {amount} # agreed")
        if billed is none and unicode.words(amount).size > 1 { continue }
        expect (amount, billed) == (amount, some(if sign.is_empty() { cents } else { -cents }))
      }
    }
  }
}

test "a description can't end in a lone dash, however far from the amount" {
  (start, dash) = (each(billed_as_typed), each("-", "–", "−"))
  for gap in [" ", "      ", "\t", "\u{a0} "] {
    for amount in ["5.00", "-250.00", "1,250.00"] {
      expect refusal("{start} {dash}{gap}{amount}")
        == "1: write the amount as one word, "
          + "or add a word after the {dash} to keep it in the description"
      expect cents_billed("{start} {dash} oak{gap}{amount}") is not none
    }
  }
}

test "a description can't end in what looks like the amount's thousands" {
  (start, space) = (each(billed_as_typed), each(" ", "\u{a0}"))
  for word in ["0", "1", "12", "123", "007", "-1", "1,", "-123,"] {
    for amount in ["250.00", "999.99", "050.00", "000.00"] {
      expect refusal("{start} oak{space}{word} {amount}")
        == "1: write the amount as one word, "
          + "or put two spaces before it to keep {word} in the description"
    }
  }
}

test "any other end of a description is accepted" {
  start = each(billed_as_typed)
  for word in ["1234", "-1234,", "2a", "no2", "1.5", ",", "-,", "--1", "1,,", "+1", "--", "oak-"] {
    expect cents_billed("{start} {word} 250.00") == 25000
  }

  for gap in ["  ", "\t", " \t", "\u{a0} "] { expect cents_billed("{start} 1{gap}250.00") == 25000 }

  for amount in ["25.00", "1250.00", "1,250.00", "-25.00", "-250.00"] {
    expect cents_billed("{start} 1 {amount}") == amount.replace(",", "").replace(".", "").to_int()
  }
}

test "a line that's repriced may end its description in a number or a dash" {
  priced = each("unit", "sink", "fixed", "filler", "handles", "panels")
  for start in ["{priced} X 600", "percent 20", "subtotal", "total"] {
    expect entry_of("{start} {each("1", "-")} 250.00") is not :note
  }
}
