# Kitchen Quote Range Switcher

This command is for a kitchen salesperson whose customer likes her plan, but wants to see it in
another range of cabinets. It takes the quote, which is a text file that's edited by hand, and
refits each wall with the widths that the new range has. Then it works out the handles, end panels
and totals again.

Sinks and appliances stay where they are, and so do your notes and other charges. Tall units keep to
the stretch of wall that they had, so they still suit the upper row. If a wall can't be fitted, the
command says why and leaves the quote unchanged.

## Switching a quote
Build the command, and try it on the example, which is in a range called Heritage. The later
examples are run from the same folder.

    stet build -o tmp/switch-range
    cd example
    ../tmp/switch-range quote.txt --to Metro --dry-run

That prints the new quote, [quote-metro.txt](example/quote-metro.txt). It also prints a summary,
which shows each wall before and after, and ends like this:

                Heritage     Metro
    Handles           21        23
    End panels         2         5
    Total       6,162.60  3,287.04

Leave out `--dry-run` to edit the quote in place. To reprice and recount a quote without changing
its range, give its own range to `--to`.

The exit code is 0 if the quote was switched, 1 if the kitchen can't be fitted, and 2 if a file or
an option is wrong.

## Writing a quote
[example/quote.txt](example/quote.txt) is a whole quote. Each line begins with a keyword, and a word
that begins with `#` begins a note. List each wall from left to right, with its upper cupboards as a
wall of their own. Lengths are in millimeters. An amount is one word with two decimals, such as
`-1,250.00`, and is the price of its whole line.

| Line | Meaning |
|-|-|
| `range NAME` | The range that the quote is in now. |
| `wall LENGTH NAME` | Begins a wall. Its widths have to add up to LENGTH. |
| `unit CODE WIDTH DESCRIPTION AMOUNT` | A cabinet that may be resized. |
| `sink …` or `fixed …` | The same, but it keeps its place and width unless it's held. |
| `filler …` | A strip, cut to WIDTH. |
| `appliance …` | It's never changed, and needn't be in a catalog. |
| `gap WIDTH DESCRIPTION` | A window, a doorway or another space that stays empty. |
| `holds FROM TO DESCRIPTION` | The span that the `sink`, `fixed` or `gap` above it has to cover. |
| `open` | The row ends in the open here, and not against a wall. |
| `handles` or `panels`, then `CODE QUANTITY DESCRIPTION AMOUNT` | Recounted from the cabinets. |
| `charge DESCRIPTION AMOUNT` | Anything else. It's never changed, and may be negative. |
| `percent RATE DESCRIPTION AMOUNT` | A tax or a discount on everything above it. |
| `subtotal DESCRIPTION AMOUNT` | The sum since the last subtotal or total. |
| `total DESCRIPTION AMOUNT` | The sum of everything above. A quote has to end with one. |

A percentage is always its RATE of the bill above it, so a discount needs its minus there, as in
`percent -10 Sale -24.35`. **List a deposit below the percentages.** Otherwise they're worked out on
what's left after the deposit, and if a switch takes that below zero, a discount comes out positive.

Only cabinets take handles and end panels. Those for an appliance or an island's back belong on a
`charge` line, or they'll be recounted away. They're counted for the whole quote, so rooms that are
priced separately need a quote each.

## Writing a catalog
Each range is a CSV file, named in lower case, in `catalogs/` or the folder that `--catalogs` names.
A switch needs both the old range and the new one. [metro.csv](example/catalogs/metro.csv) is an
example.

| Column | Meaning |
|-|-|
| `code`, `description`, `price` | What goes into the quote. |
| `kind` | `unit`, `sink`, `fixed`, `filler`, `handle` or `panel`. |
| `purpose` | What a cabinet is for, or a handle's style. Use the same words in every catalog. |
| `level` | `base`, `upper` or `tall`. Cabinets are equivalent if purpose and level match. |
| `width`, `min_width` | A cabinet's width, or the limits that a filler can be cut to. |
| `handles` | How many a cabinet takes. |
| `sides` | `finished` if a cabinet needs no end panels, and otherwise blank. |

## Letting a sink's cabinet, a hob's or a window's gap change
A wall is refused if the new range has no cabinet of just the right width for its sink or its hob.
To let that cabinet change, put a `holds` line under it, which says what really has to stay. The
same works for a gap. FROM and TO are whole millimeters from the *wall's* left end, and the
description is optional. This is [held-sink.txt](example/held-sink.txt):

    range Heritage
    wall 2600 Window wall
    unit H-D500 500 Oak drawers 340.00
    sink H-S1000 1000 Oak sink base 355.00
    holds 620 1380 Steel sink
    unit H-B500 500 Oak base unit 210.00
    appliance DW-60 600 Dishwasher 449.00
    handles H-KNOB 6 Pewter knob 51.00
    total 1405.00

Metro has no 1000 mm sink base, but this quote can still be switched:

    ../tmp/switch-range held-sink.txt --to Metro --dry-run

The summary says what moved:

    Window wall, 2600 mm
      was  drawers 500, sink 1000, cupboard 500, appliance 600
      now  drawers 600, sink 800, cupboard 600, appliance 600
      moved  sink from 500-1500 to 600-1400

- A held cabinet becomes one cabinet of the same purpose and level, of any width and at any place
  that covers the span. It may get a filler on either side.
- A held gap may shrink as far as its span, or grow by up to 150 mm at each edge in one switch.
- As few held pieces change as can be, so none does if the wall fits without. Their neighbors are
  refitted, but nothing that's fixed and isn't held moves, and tall pieces cover just what they did.
- The `holds` line is kept word for word, so the quote can be switched again.

## Refitting a wall to its surveyed length
If the survey finds that a wall is longer or shorter, leave its `wall` line as it is, so that the
quote still adds up. Give `--length NAME=MM` for each wall that's out, with any `--to`, including
the quote's own range. An upper row is a wall of its own, so name it too.

    ../tmp/switch-range quote.txt --to Metro --length "Oven wall=2810" --dry-run

The wall is fitted straight to the new range and length, and only the number on its `wall` line
changes. Here it gets a 30 mm filler, and the summary gives both lengths:

    Oven wall, 2810 mm (was 2780)

The difference is taken up at the right end, to the right of all that's tall or stays put. A filler
there is recut, added or removed, or cabinets change width. Some ends can't move freely:

| If the row ends with | It |
|-|-|
| an appliance, or a cabinet that stays put | can get longer by one filler, but not shorter. |
| a held gap | can get shorter as far as the span, or longer by up to 150 mm in one switch. |
| `open`, or a gap that isn't held | can't change, since it doesn't reach the corner. |
| a tall cabinet or a tall filler | can't change, since tall pieces cover just what they did. |

A new filler goes at the wall, where it can be scribed. Take the cabinets to the right of all that's
tall, is held or stays put. If the best fit would begin them with a new filler, and end them with a
cabinet of the same level, the filler moves to the right end and the rest moves left. A filler that
the quote had already keeps its place in the order, as do all on a wall that keeps its length.

NAME is the wall's whole name, with the capitals and spaces that it was typed with, and without any
note. A wall with no name has to be given one first. MM follows the last `=`, in whole millimeters
above zero. Giving a wall the length that it has is the same as not naming it.

## What's refused
Each of these is refused with exit code 2, and the quote is left unchanged.
- **A second kind of handle,** or of end panel at one level, is refused. A second line for the same
  product is merged into the first, but it's refused too if a `percent`, `subtotal` or `total` line
  comes between them.
- **A `percent` line whose minus is only on its amount** is refused, unless the amounts above it add
  up to less than zero. They're taken as typed, leaving out subtotals and totals.
- **A `charge` or `appliance` line with a lone dash before its amount** is refused, as in
  `charge Discount - 250.00`. That's a `-`, `–` or `−`, however far from the amount. Write the
  amount as one word, or add a word after the dash to keep it.
- **A `charge` or `appliance` line whose amount looks split at the thousands** is refused, as in
  `charge Worktop 1 250.00`. That's a description whose last word is one to three digits, with or
  without a `-` before them or a comma after them. Exactly one space follows, and then an unsigned
  amount with three digits before its point. To keep the number, use two spaces, as in
  `charge Delivery zone 2  120.00`. A width isn't part of the description, so
  `appliance DW-60 600 449.00` is fine.
- **A `holds` line** is refused unless it's under a `sink`, `fixed` or `gap` line, with only notes
  and blank lines between. To hold a `unit`, change that word to `sink` or `fixed`. It's also
  refused under a tall cabinet, if FROM isn't below TO, or if it reaches outside its piece.
- **A `--length`** is refused if it's malformed, if a wall is named twice, or if NAME matches no
  wall or several. A length that just can't be fitted gives exit code 1.

## Limits
- Some typing is misread without a warning. `total 1 100.00` keeps its `1` when it's recounted,
  `percent 12 1/2%` is worked out at 12%, and `charge Worktop 3.60 #W12 oak 450.00` bills 3.60.
- Only the two kinds of split amount above are noticed. So `charge Worktop 1  250.00` charges
  250.00, and so do `−1 250.00` with a long dash, `£1 250.00`, `Discount- 250.00` and
  `Discount — 250.00` with an em dash.
- A price that was edited by hand is replaced with the catalog's, even in the quote's own range. Put
  a discount that should last on a `charge` or `percent` line.
- A corner cabinet needs a purpose of its own in the catalog, or it may be put in a straight wall.
- An upper row with no cabinet or filler is closed with a base filler when it gets longer.
- Walls aren't compared with each other, so it's up to the quote to leave a gap in the upper row for
  each tall unit.
- `--length` has no upper limit, so a mistyped length is filled with cabinets. A huge one could run
  out of memory, which leaves the quote unchanged.
- The summary is printed after the save. If it can't be written (exit code 101, or 141 for a closed
  pipe), the quote has still been switched.
- The times depend on the range. A kitchen takes milliseconds in the example's ranges, but a 4.9 m
  wall took 35 s in one with a cabinet for every 10 mm. A small `--length` isn't always free either.

The time grows with the square of the longest run that has no tall edge and nothing that stays put.
If the best fit would drop a unit, a stricter search follows, which can grow with the cube. These
times are only a rough guide:

| What's fitted | Time |
|-|-|
| A run of 10 m, or of 100 m | 0.1 s, or 20 s and 2 GB |
| A run of 5, 10 or 20 m that needs the stricter search | 0.2 s, 2 s, or 23 s and 1.6 GB |
| Six 5 m walls, each with two held pieces, in Metro | 0.2 to 0.7 s |
| A held gap of 100 m that has to change | 0.7 s |
| A 1.2 m wall that's made 1.26 km long | 2 s and 400 MB |

## What's proved and what's tested
The compiler proves some rules for every input, with `stet prove`. Each proof covers one step of a
switch, such as refitting a wall or adding up. Reading the files and options, passing one step's
result to the next, and writing the new lines aren't proved. They're covered by an audit of every
run, and by the tests, which `stet test --scripts` runs.

### Proved
**The walls**
- Each wall and piece is taken as the quote gives it, and a wall that doesn't add up is refused.
- Each refitted wall is exactly as long as `--length` says, and one that isn't named is refitted as
  it would be without the option. A name is refused just if it's repeated, or belongs to no wall or
  several.
- Sinks, appliances, gaps, open ends and cabinets that the quote or the old catalog lists as fixed
  keep their place and width, unless they're held.
- A `holds` line holds only the piece right above it. Its span ends up inside one cabinet of the
  same purpose and level, or inside its gap.
- Tall cabinets and tall fillers cover exactly what they covered before.
- Every new cabinet is in the new catalog, with the purpose and level of the one that it replaces.
  Every filler can be cut from one of that catalog's strips.
- A wall only fails to fit if the range lacks a cabinet for it, its end can't take up a new length,
  or the search finds no fit. The search is given every width that the range has for each unit.

**The bill**
- The handles and end panels are just those that the new cabinets need, at the new prices.
- A chosen handle stays if the new range has its code in the same style, and so does an end panel at
  the same level. Lines are only merged if they name one product, with no sum or percentage between.
- Each total and subtotal is the sum of its lines, and each percentage is its RATE of the bill above
  it, to the nearest cent. So a RATE below zero never adds to a bill above zero.
- A percentage is refused for its sign just as "What's refused" says, and the sums that a switch
  works out always pass that check.

**The file**
- A quote is only saved if every wall was fitted, and the very text that's saved passed the audit.
- A dry run saves nothing, and no other file is ever changed.

### Checked on every run
If one of these checks fails, the command stops and saves nothing.
- Each refit is checked for a dropped unit. Every unit has to have a cabinet of its own, or be in a
  row of like units that merged and lost less than the width of its narrowest.
- An audit reads the new text back. It checks the walls' lengths, what stays put, the held spans,
  the tall pieces and the order of purposes, and then the prices, counts and sums. It also finds
  your notes, charges, appliances and `holds` lines, word for word and in order. It works all of
  this out for itself, but shares the code that reads quotes and catalogs.
- Only the audit checks that a cabinet stays put if just the new catalog lists it as fixed, and that
  a held gap grows by at most 150 mm at an edge.

### Only tested
- The search finds a fit whenever there is one, and finds the best. Random walls are compared with a
  slow model that tries every layout. That also covers which ends can take up a new length, a
  filler's level, and its move to a surveyed wall's end.
- A wall that fits with no `holds` lines still fits with them, and no held piece changes.
- The right cabinet, filler, handle and panel are picked, including finding the ones that you chose.
  Random quotes are compared with what they should become, line for line.
- Notes, new lines and columns go in the right places, and the summary is right.
- Missing or wrong files, split amounts and wrong `holds` lines are refused.
- A saved quote can be switched again.
- The audit notices each kind of mistake.
- A crash leaves the old quote or the new one, and two switches at once don't mix.

## Finding your way in the code
[NOTES.md](NOTES.md) has the rules that must always hold, and the finer ones that aren't given here.
In src/, `main` reads and saves the files, and `switch` runs these steps in order:
1. `kitchen` looks up the walls of a `quote` in its `catalog`, and `lengths` matches `--length` to
   them.
2. `refit` divides each wall, and each `stretch` is turned into `slots` of `products` for the
   `search` to fill. `wall_end` takes up a new length, and `banks` sees that no unit is dropped.
3. The new lines are written into a `draft`, `fitting_lines` adds the handles and end panels, and
   `totals` adds up.
4. `audit` checks the new text, and `summary` describes it.

The spec functions, the audit, and the slow models in layouts.tests and quote_model.tests repeat the
code that they check on purpose. Keep them separate from it.
