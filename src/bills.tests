// Switches generated bills, and checks that the salesperson's choices come through as they were
// meant. There are few amounts, so that a bill often comes to exactly nothing.
import ./numbers { Money }
import ./problem { Problem }
import ./quote
import ./samples { heritage, metro }
import ./switch
import ./totals

table Amount | cents: Int {
  refund     | -30_000
  credit     | -15_000
  nothing    | 0
  fee        | 15_000
}

table Rate | text: Str {
  sale     | "-10%"
  exempt   | "0"
  tax      | "10%"
}

table Priced | start: Str                  | is_billed: Bool {
  cupboard   | "wall 600\nunit H-B600 600" | true
  washer     | "wall 600\nappliance W 600" | true
  charge     | "charge"                    | true
  subtotal   | "subtotal"                  | false
  total      | "total"                     | false
}

type Typed = priced(Priced, Amount) | percent(Rate, Amount)

// Each percentage's amount, and what the bill above it comes to.
fn percentages(text: Str) -> List<(Int, Int)> {
  var found = List<(Int, Int)>(), above = 0
  for line in text.lines() {
    cents = line.cut_last(' ').1?.replace(".", "").to_int() else continue
    keyword = line.cut(' ').0
    if keyword == "percent" { found.push((cents, above)) }
    if keyword is not "wall" | "subtotal" | "total" { above += cents }
  }

  found
}

test "a discount is never saved as a surcharge, and what's saved can be switched again" (
  bill: [Typed; 5],
) {
  var text = "range Heritage\n", unclear = List<Int>(), billed = 0
  for typed in bill {
    match typed {
      :priced(priced, amount) => {
        text.add("{priced.start} {Money.units(amount.cents)}\n")
        if priced.is_billed { billed += amount.cents }
      }
      :percent(rate, amount) => {
        text.add("percent {rate.text} {Money.units(amount.cents)}\n")
        if amount.cents < 0 and rate != :sale and billed >= 0 { unclear.push(text.count("\n")) }
        billed += amount.cents
      }
    }
  }

  (source, target) = (heritage(), metro())
  saved = switch.switch(quote.parse(text + "total 0.00"), source, target).text catch Problem(e) {
    expect unclear.first() == e.line
    return
  }

  before = percentages(text)
  for at, (amount, above) in percentages(saved) {
    was_discount = before[at].0 < 0 and before[at].1 > 0
    if was_discount and above > 0 { expect amount <= 0 }
  }

  expect unclear.is_empty()
  expect switch.switch(quote.parse(saved), target, target).text == saved
  _ = switch.switch(quote.parse(saved), target, source)
}

// Each of these cupboards takes one handle, and one panel at its open end.
table RoomLine | text: Str {
  cupboard     | "wall 600\nunit H-B600 600 235.00\nopen"
  handle       | "handles H-KNOB 1 8.50"
  panel        | "panels H-PB 1 85.00"
  delivery     | "charge 60.00"
  offer        | "percent -20 0.00"
  subtotal     | "subtotal 0.00"
  total        | "total 0.00"
}

fn sums(text: Str) -> List<Str> {
  text.lines().filter(line => line.cut(' ').0 is "percent" | "subtotal" | "total")
}

test "repricing a quote that's right changes none of its sums, or is refused" (
  drawn: [RoomLine; 7],
) {
  var lines = copy drawn[..]
  needed = [RoomLine.cupboard, :handle, :panel]
  count = needed.map(line => lines.count(other => other == line)).max() else 0
  for line in needed {
    while lines.count(other => other == line) < count { lines.push(line) }
  }

  text = lines.map(line => line.text).join("\n")
  right = totals.add_up(quote.parse("range Heritage\n{text}\ntotal 0.00"))
  repriced = switch.switch(quote.parse(right), heritage(), heritage()).text catch Problem(e) {
    typed = right.lines()
    first = typed.find(typed[e.line - 1]) else panic("a line is in its quote")
    expect typed[first].cut(' ').0 is "handles" | "panels"
    expect not sums(typed[first..e.line].join("\n")).is_empty()
    return
  }

  expect sums(repriced) == sums(right)
}
