// Lengths and money, and how people write them in a quote or a catalog.

pub type Millimeters = Int where 0 <= it <= 0xffff_ffff
pub type Money = Decimal(2)

// A part of a wall, in millimeters from its left end.
pub data Span { from: Int, to: Int }

pub fn Span.covers(self, other: Span) -> Bool { @from <= other.from and other.to <= @to }

// Reads a whole number of millimeters above zero.
pub fn read_width(text: Str) -> Millimeters? {
  width = try Millimeters.of(try text.parse_digits(10))
  if width == 0 { none } else { width }
}

// Reads 1234.50 or 1,234.50. Both decimals are required, so that the last word of a line that has
// lost its price, such as "Delivery to zone 2", isn't charged for.
pub fn read_money(text: Str) -> Money? {
  amount = try Money.read(text.replace(",", ""))
  if text == amount.text() or text == amount.text().with_commas() { amount } else { none }
}

// Whether two words look like an amount that's split at its thousands, as 1 250.00 and -1, 000.00
// do.
pub fn may_be_one_amount(first: Str, second: Str) -> Bool {
  thousands = first.trim_prefix("-").trim_suffix(",")
  (whole, some(cents)) = second.cut('.') else return false
  1 <= thousands.size <= 3
    and whole.size == 3
    and cents.size == 2
    and (thousands + whole + cents).bytes.all(byte => byte.is_digit())
}

expect read_width("600") == 600
expect read_width(each("0", "-600", "600.5", "600mm", "", "99999999999")) is none
expect read_money(each("1234.50", "1,234.50")) == 1234.50
expect read_money("-60.00") == -60
expect read_money(each("2", "2.5", "12,34.50", "1.00e2", "1,50", "")) is none
