fn added_up(text: Str) -> Text {
  add_up(quote.parse("range Oak\n" + text)).trim_prefix("range Oak\n")
}

test "each sum is worked out from the lines above it" {
  before = """
    unit B6 600 Base     1,000.00
    handles K 3 Knob        10.05
    subtotal                 0.00  # cabinets
    charge Delivery         60.00
    percent -10 Sale         0.00
    subtotal                 0.00
    total before VAT         0.00
    percent 20% VAT          0.00
    subtotal                 0.00
    total                    0.00
    """
  after = """
    unit B6 600 Base     1,000.00
    handles K 3 Knob        10.05
    subtotal              1010.05  # cabinets
    charge Delivery         60.00
    percent -10 Sale      -107.01
    subtotal               -47.01
    total before VAT       963.04
    percent 20% VAT        192.61
    subtotal               192.61
    total                 1155.65
    """
  expect added_up(before) == after
}

test "a sum that's right keeps its spelling" {
  expect added_up("charge 1000.00\ntotal 1,000.00") == "charge 1000.00\ntotal 1,000.00"
}

test "a sum that's too large is refused" {
  huge = "charge 90000000000000000.00\n"
  expect added_up(huge + each(huge, "percent 200 0.00\n") + "total 0.00") fails Problem {
    line: 3,
    ..,
  }
}

test "the typed amounts above a percentage may add up to more than a sum can hold" {
  huge = "charge -90000000000000000.00\n".repeat(2)
  typed = quote.parse("range Oak\n{huge}percent 20 -1.00\ntotal 0.00")
  check_discounts(typed.entries())
}
