# Kitchen Quote Range Switcher

Switches a hand-edited kitchen quote to another cabinet range. It refits each wall with the widths
that the range has, leaves sinks and appliances where they are, and recounts handles, end panels and
totals. Tall units and their fillers keep to the stretch of wall that they had, so they still suit
the upper row. If a wall can't be fitted, it says why and leaves the quote unchanged.

    stet build -o tmp/switch-range
    cd example
    ../tmp/switch-range quote.txt --to Metro --dry-run

That prints the new quote, [quote-metro.txt](example/quote-metro.txt), and a summary of each wall
before and after. Without `--dry-run` it edits the quote in place. Naming the quote's own range
reprices and recounts it. The exit code is 1 if the kitchen can't be fitted, and 2 for a file or an
option that's wrong. The summary is printed after the save, so if it can't be written (exit code
101, or 141 for a closed pipe), the quote has still been switched.

## The quote
[example/quote.txt](example/quote.txt) is a whole one. Each line begins with a keyword, and a word
that begins with `#` begins a note. List each wall from left to right, with its upper cupboards as a
wall of their own. Lengths are in millimeters. An amount is one word with two decimals, such as
`-1,250.00`, and covers its whole line.

| Line | Meaning |
|-|-|
| `range NAME` | The range that the quote is in now. |
| `wall LENGTH NAME` | Begins a wall. Its widths have to add up to LENGTH. |
| `unit CODE WIDTH DESCRIPTION AMOUNT` | A cabinet that may be resized. |
| `sink …` or `fixed …` | The same, but it keeps its place and width unless it's held. |
| `filler …` | A strip, cut to WIDTH. |
| `appliance …` | It's never changed, and needn't be in a catalog. |
| `gap WIDTH DESCRIPTION` | A window, a doorway or another space that stays empty. |
| `holds FROM TO DESCRIPTION` | The span that the `sink`, `fixed` or `gap` above it has to cover. |
| `open` | The row ends in the open here, and not against a wall. |
| `handles` or `panels`, then `CODE QUANTITY DESCRIPTION AMOUNT` | Recounted from the cabinets. |
| `charge DESCRIPTION AMOUNT` | Anything else. It's never changed, and may be negative. |
| `percent RATE DESCRIPTION AMOUNT` | A tax or a discount on everything above it. |
| `subtotal DESCRIPTION AMOUNT` | The sum since the last subtotal or total. |
| `total DESCRIPTION AMOUNT` | The sum of everything above. A quote has to end with one. |

Only cabinets take handles and end panels. Those for an appliance or an island's back belong on a
`charge` line, or they'll be recounted away. A quote has one kind of handle, and one kind of end
panel for each level. A line that names a second kind is refused, with exit code 2.

Handles and panels are counted for the whole quote, so rooms that are priced separately need a quote
each. A second `handles` line, or a second `panels` line of one level, is merged into the first. If
a `percent`, `subtotal` or `total` line comes between them, it's refused, with exit code 2.

A percentage is worked out from its RATE, so a discount needs its minus there: `percent -10 …`. A
`percent` line whose amount is below zero when its RATE isn't is refused, with exit code 2, unless
the amounts above it, as typed and leaving out subtotals and totals, add up to less than zero.

A `charge` or `appliance` line is refused, with exit code 2, if its amount looks split in one of
these two ways. Write the amount as one word, or keep the description's last word as follows.
- That word is a lone `-`, `–` or `−`, however far from the amount, as in
  `charge Discount - 250.00`. To keep the dash, add a word after it.
- That word is one to three digits, with or without a `-` before them or a comma after them. Exactly
  one space follows, and then an unsigned amount with three digits before its point, as in
  `charge Worktop 1 250.00`. To keep the number, use two spaces: `charge Delivery zone 2  120.00`.

No other split is noticed, so `charge Worktop 1  250.00` charges 250.00. So do `−1 250.00` with a
long dash, `£1 250.00`, `Discount- 250.00` and `Discount — 250.00` with an em dash. An appliance's
code and width aren't part of its description, so `appliance DW-60 600 449.00` is fine.

## Letting a sink's cabinet, a hob's or a window's gap change
Put a `holds` line under a `sink`, `fixed` or `gap` line to say what really has to stay. FROM and TO
are whole millimeters from the *wall's* left end, and the description is optional.

    wall 2600 Window wall
    unit H-D500 500 Oak drawers 340.00
    sink H-S1000 1000 Oak sink base 355.00
    holds 620 1380 Steel sink
    unit H-B500 500 Oak base unit 210.00
    appliance DW-60 600 Dishwasher 449.00

Metro has no 1000 mm sink base, but now this wall fits, and the summary says what moved:

    Window wall, 2600 mm
      was  drawers 500, sink 1000, cupboard 500, appliance 600
      now  drawers 600, sink 800, cupboard 600, appliance 600
      moved  sink from 500-1500 to 600-1400

- A held cabinet becomes one cabinet of the same purpose and level, of any width and at any place
  that covers the span. It may get a filler on either side.
- A held gap may shrink as far as its span, or grow by up to 150 mm at each edge in one switch.
- As few held pieces change as can be, so none does if the wall fits without. Their neighbors are
  refitted, but nothing that's fixed and isn't held moves, and tall pieces cover just what they did.

The line is kept word for word, so the quote can be switched again. Only notes and blank lines may
come between it and its piece. It's refused, with exit code 2, under anything else or a tall
cabinet, if FROM isn't below TO, or if it reaches outside its piece. To hold a cabinet that's listed
as `unit`, change that word to `sink` or `fixed`.

## Refitting a wall to its surveyed length
Leave the `wall` line as it is, so that the quote still adds up, and give `--length NAME=MM` for
each wall that's out. It works with any `--to`, including the quote's own range, and with
`--dry-run`.

    switch-range quote.txt --to Metro --length "Window wall=2080"

NAME is the wall's whole name, with the capitals and spaces that it was typed with, and without any
note. A wall with no name has to be given one first. MM follows the last `=`, in whole millimeters
above zero. The wall is fitted straight to the new range and length, only the number on its `wall`
line changes, and the summary heads it `Window wall, 2080 mm (was 2050)`. Giving a wall the length
that it has is the same as not naming it. An upper row is a wall of its own, so name it too.

The difference is at the right end, where a filler is recut, added or removed, or cabinets change
width. It's only taken up to the right of all that's tall or stays put.

A new filler goes at the wall, where it can be scribed. If the best fit would begin the last stretch
with one, and end it with a cabinet of the same level, the filler moves to the right end and the
rest moves left. That stretch is what's right of all that's tall, is held or stays put. A filler
that the quote had already keeps its place in the order, as do all on a wall that keeps its length.

| If the row ends with | It |
|-|-|
| an appliance, or a cabinet that stays put | can get longer by one filler, but not shorter. |
| a held gap | can get shorter as far as the span, or longer by up to 150 mm in one switch. |
| `open`, or a gap that isn't held | can't change, since it doesn't reach the corner. |
| a tall cabinet or a tall filler | can't change, since tall pieces cover just what they did. |

The exit code is 1 if a new length can't be fitted. It's 2 if the option is malformed, a wall is
named twice, or NAME matches no wall or several. Either way the quote is unchanged.

## The catalogs
Each range is a CSV file, named in lower case, in `catalogs/` or the folder that `--catalogs` names.
Both the old and the new one are needed. See [metro.csv](example/catalogs/metro.csv).

| Column | Meaning |
|-|-|
| `code`, `description`, `price` | What goes into the quote. |
| `kind` | `unit`, `sink`, `fixed`, `filler`, `handle` or `panel`. |
| `purpose` | What a cabinet is for, or a handle's style. Use the same words in every catalog. |
| `level` | `base`, `upper` or `tall`. Cabinets are equivalent if purpose and level match. |
| `width`, `min_width` | A cabinet's width, or the limits that a filler can be cut to. |
| `handles` | How many a cabinet takes. |
| `sides` | `finished` if a cabinet needs no end panels, and otherwise blank. |

## What's proved and what's tested
**Proved.** Each of these is proved for one step of a switch, such as refitting a wall or adding up.
Reading the files and options, passing one step's result to the next, and writing the new lines
aren't proved. The audit and the tests below cover those.
- Each wall has the length, and each piece the product, place and width, that the quote gives it.
  A wall that doesn't add up is refused.
- A wall that's named with `--length` comes out exactly that long. Any other is refitted to its own
  length, as it would be without the option. A name is refused if it's repeated, or belongs to no
  wall or several, and not otherwise.
- A `sink`, `fixed`, `appliance`, `gap` or `open` keeps its place and width, unless it's held. So
  does a `unit` that the old catalog lists as `sink` or `fixed`. If only the new catalog does, it's
  the audit that checks this.
- A `holds` line holds the piece right above it, and no other piece is held. After a refit, the span
  that was typed is wholly inside one cabinet of the same purpose and level, or inside its gap.
- Tall cabinets and tall fillers cover exactly the millimeters of each wall that they covered
  before. Walls aren't compared with each other, so it's up to the quote to leave a matching gap in
  the upper row.
- Every new cabinet is in the new catalog, and has the purpose and level of the one that it
  replaces. Every filler can be cut from one of that catalog's strips. That base rows get base
  fillers, and upper rows upper ones, is only tested.
- A wall is said not to fit for only three reasons: the range lacks a cabinet for it, its last piece
  can't take up a new length, or the search finds no fit. The search is given every width that the
  range has for each unit. That it misses no fit is only tested, and so is which last pieces count
  as staying put.
- The handles and end panels are just those that the new cabinets need, at the new catalog's prices.
  Their lines are only merged if they name the same product, with no sum or percentage between.
- A chosen handle stays if the new range has its code in the same style, and so does an end panel at
  the same level. Finding the chosen one in the quote is only tested.
- Each total and subtotal is the sum of the lines that it covers.
- Each percentage is its RATE of everything above it, to the nearest cent, so a RATE below zero
  never adds to a bill above zero.
- A quote isn't switched if a percentage's minus is only on its amount, unless the bill above it is
  below zero. That check refuses nothing else, and the sums that a switch works out always pass it.
- A quote is only saved if every wall was fitted, and the very text that's saved has passed the
  audit. A dry run saves nothing, and no other file is changed.

**Checked on every run.** If one of these checks fails, the command stops and saves nothing.
- No unit is dropped: each has a cabinet of its own, or is in a row of like units that merged and
  lost less than the width of its narrowest. It's proved that every refit has passed this check.
- An audit reads the new text back. The walls add up, fixed pieces that aren't held haven't moved
  and are still pinned, tall pieces cover the same stretches, purposes are in the same order, and no
  unit is dropped. Prices are the catalog's, and the counts of handles and end panels, the
  percentages and the sums are right. Notes, including those at the ends of lines, and charges and
  appliances are there word for word and in order. The audit finds places, pins and counts for
  itself, but it shares the code that reads quotes and catalogs.
- The audit also finds each `holds` line word for word, right below a piece that covers its span and
  has the keyword and purpose that it had. No held gap has grown by more than 150 mm at an edge.
  Each wall has the length that `--length` gave it, or else the one that it had.

**Only tested:**
- That a fit is found whenever there is one, and is the best. Walls in generated ranges are compared
  with a model that tries every layout. It also checks that a surveyed wall's new filler is moved to
  the wall.
- That a wall which fits with no `holds` lines still fits with them, and no held piece changes.
- Which `holds` lines are refused.
- That a quote with a new length can be switched again, beyond the audit's reading it back.
- Finding and reading the files, which equivalent or filler is chosen, and what replaces a handle or
  panel that the range lacks. Generated quotes with every kind of line are compared with what they
  should become, line for line.
- That a split amount is refused. Generated amounts are typed in each of those ways, and have to be
  billed whole or refused.
- Which replacement gets a note, where new lines go, the columns and the summary.
- That the audit notices each kind of mistake.
- That a crash leaves the old quote or the new, and that two switches at once don't mix.

A kitchen takes milliseconds. The search grows with the square of the longest run with no fixed
piece or tall edge in it: 10 m takes 0.1 s, and 100 m takes 20 s and 2 GB. If its best fit
would drop a unit, a stricter search follows, which can grow with the cube: 5 m takes 0.2 s, 10 m
takes 2 s, and 20 m takes 23 s and 1.6 GB.

A held piece doesn't end a run. Six 5 m walls, each with two held pieces of which one has to change,
take 0.2 to 0.7 s in Metro. The slowest that were found, rows of 300 mm units with many fillers in
made-up ranges, take about 1.5 s. A held gap that has to change is tried at every width, so one of
100 m takes 0.7 s.

A few centimeters of `--length` cost nothing. But there's no limit to it, so a mistyped length is
filled with cabinets. Making a 1.2 m wall 1.26 km long takes 1.7 s and 320 MB, and a far longer one
could run out of memory, which leaves the quote unchanged.
