const header = "code,kind,purpose,level,width,min_width,handles,sides,price,description\n"

fn refusal(text: Str) -> Text {
  _ = parse("Test", text) catch problem { return "{problem.line}: {problem.message}" }
  "accepted"
}

test "reads each kind of product" {
  rows = """
    D6,unit,Drawers,base,600,,3,finished,210.00,"Drawers, deep"
    S8,sink,sink,base,800,,,,"1,240.00",Sink base
    ,,,,,,,,,
    F,filler,,tall,150,20,,,22.00,Filler
    K, handle, knob,,,,,, 4.50, Brass  knob
    P,panel,,upper,,,,,45.00,
    """
  catalog = parse("Test", header + rows)
  expect catalog.cabinets[0] == Cabinet {
    product: Product { code: "D6", description: "Drawers, deep", price: 210 },
    purpose: Purpose { name: "drawers", level: :base },
    width: 600,
    handles: 3,
    has_finished_sides: true,
  }

  expect catalog.cabinets[1].is_fixed and catalog.cabinets[1].product.price == 1240
  expect catalog.strips is [Strip { level: :tall, min_width: 20, max_width: 150, .. }]
  expect catalog.handles == [
    Handle { product: Product { code: "K", description: "Brass knob", price: 4.5 }, style: "knob" },
  ]
  expect catalog.panels is [Panel { level: :upper, .. }]
}

test "reads a spreadsheet's export, with its columns in any order" {
  text =
    "\u{feff}Price;Code;Stock;Kind;Level;Description\r\n45.00;P;3;Panel;Base;\"End\npanel\"\r\n"
  expect parse("Test", text).panels[0].product
    == Product { code: "P", description: "End panel", price: 45 }
}

test "says which cell is wrong" {
  (row, message) = each(
    (
      "A,shelf,door,base,600,,1,,1.00,x",
      "kind has to be unit, sink, fixed, filler, handle or panel",
    ),
    ("A B,unit,door,base,600,,1,,1.00,x", "code has to be one word that doesn't begin with #"),
    ("#A,unit,door,base,600,,1,,1.00,x", "code has to be one word that doesn't begin with #"),
    ("A,unit,,base,600,,1,,1.00,x", "purpose has to be filled in"),
    ("A,unit,door,low,600,,1,,1.00,x", "level has to be base, upper or tall"),
    ("A,unit,door,base,0,,1,,1.00,x", "width has to be a whole number of millimeters"),
    ("A,unit,door,base,600,,-1,,1.00,x", "handles has to be blank or a number from 0 to 255"),
    ("A,unit,door,base,600,,1,yes,1.00,x", "sides has to be blank or finished"),
    ("A,unit,door,base,600,,1,,,x", "price has to be an amount like 189.00"),
    ("A,unit,door,base,600,,1,,-1.00,x", "price has to be 0.00 or more"),
    ("A,handle,bar,,,,,,1.00,Bar #4", "description has to be free of words that begin with #"),
    ("A,handle,bar,,,,,,1.00,Bar 1.50#4", "description has to be free of a # after an amount"),
    ("1.50#4,handle,bar,,,,,,1.00,Bar", "code has to be free of a # after an amount"),
    ("A,filler,,base,100,150,,,1.00,x", "min_width has to be no more than width"),
  )
  expect refusal(header + row) == "2: {message}"
}

test "refuses a file that isn't a catalog" {
  expect refusal(header + "P,panel,,base,,,,,1.00,x\n".repeat(2)) == "3: P is listed twice"
  expect refusal("code,kind\nP,panel\n") == "1: there's no column named description"
  expect refusal(header + "\"P,panel\n") == "2: a quote isn't closed"
}

fn purpose_of(name: Str) -> Purpose {
  parse("Test", header + "A,unit,{name},base,600,,,,1.00,").cabinets[0].purpose
}

test "the same words are the same purpose, however they're typed" {
  (one, other) = each(
    ("cupboard\u{a0}", "cupboard"),
    ("Wine  rack", "wine\u{a0}rack"),
    ("Évier", "évier"),
    ("e\u{301}vier", "évier"),
  )
  expect purpose_of(one) == purpose_of(other)
}
