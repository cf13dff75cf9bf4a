# Reviews

## 2027-01-08, at e156150
The inputs below use the catalogs in example/.

### What I tried
- About 48,000 random walls in random ranges, with holds, tall pieces, notes and CR LF, most with a
  new `--length`. A model that I wrote from NOTES.md agreed every time on whether the wall fits, and
  on how many held pieces move. It didn't rank fits any further. Each saved quote had the length
  that was asked for, and could be switched again. No refused one was changed.
- About 32,000 copies of the example quote or catalog with odd characters, or moved or repeated
  lines. None panicked, and all that were saved could be switched again.
- Odd wall names and lengths, linked quotes and catalogs, a catalog cut short, one with semicolons,
  two quotes in a file, a dry run piped into another, and six switches at once, of which one won.
- About 4,800 walls of 4.5 to 5.5 m in made-up ranges, changed by up to 80 mm. The slowest took 3 s.

I found no fault in the fitting.

### Bugs
**1. A discount whose minus is on its amount becomes a surcharge, without warning.**

    range Heritage
    wall 600 A
    unit H-B600 600 Oak base unit 235.00
    handles H-KNOB 1 Pewter knob 8.50
    percent 10% Trade discount -24.35
    total 219.15

- Command: `switch-range q.txt --to Metro`
- Right answer: a discount of -10.14 and a total of 91.26, or else a refusal that names the line.
  The quote adds up as typed, and plainly takes 10% off. README.md calls `percent` "a tax or a
  discount", and didn't say that the minus has to be on the rate.
- What it did: it exited with 0, and saved `percent 10% Trade discount 10.14` and `total 111.54`.
  The customer is charged 22% too much, and the typed minus is gone. With `--to Heritage`, where
  nothing should change, the total goes from 219.15 to 267.85.

**2. A note comes off its cabinet when `unit` is rewritten as `fixed`.** This one is minor. Copy
metro.csv to loose.csv, and change the kind of M-S800 from `sink` to `unit`.

    range Heritage
    wall 1400 A
    unit H-B600 600 Oak base unit 235.00
    unit H-S800 800 Oak sink base 310.00 # left-hand bowl
    total 545.00

- Command: `switch-range q.txt --to Loose`
- Right answer: `fixed M-S800 800 White sink base 129.00 # left-hand bowl`. NOTES.md says that a
  note goes to its line's first replacement, and onto a line of its own only if there's none.
- What it did: it put `# left-hand bowl` on a line of its own, between the cupboard and the sink's
  cabinet, so it's no longer clear which it's about. With `--to Metro` the note stays on its line.

### For the owner to decide
These follow from gaps that README.md or NOTES.md names, but could hurt a user.
1. **A total typed with a space keeps its old thousands.** In bug 1's quote, put
   `charge Worktop 856.50` and `total 1 100.00` in place of the last two lines. Metro's total is
   957.90, but the saved line is `total 1 957.90`, which reads as 1,000.00 more. Only charges and
   appliances are checked for splits, as other lines are repriced, but that leaves the `1` behind.
2. **Other split amounts are still billed in part.** `charge Worktop 1  250.00` bills 250.00, and
   `charge Discount — 250.00` adds 250.00. You've settled this before.
3. **A price that was edited by hand is lost without a word,** even in the quote's own range.
   `unit H-B600 600 Oak base unit 0.00 # free, as promised` becomes 235.00, and keeps that note.
4. **A mistyped length is saved as a bigger kitchen.** `--length "Oven wall=27800"` for 2780 takes
   the example's Metro total from 3,287.04 to 8,392.80. Large changes can be slow too. In made-up
   ranges, a 6 m wall took up to 20 s with an extra zero, and 11 s to get 1 m shorter.
5. **Shortening a base row leaves its upper row too long,** with no warning, unless both are named.
6. **Some small changes of length are refused.** A wall that ends with a larder and a 100 mm tall
   filler can't get 30 mm longer (the open question in NOTES.md). Nor, in Metro, can one that ends
   with an appliance and a 100 mm filler, though two strips would do.
7. **An upper row with no cabinet or filler gets a base filler.** `gap 600 Window` and
   `appliance HOOD 600 Hood 200.00`, made 30 mm longer, are closed with `H-FB`.

## 2027-01-08, second review, at 66036ab
The code is as it was for the review above, so its two bugs are still open. The inputs below use the
catalogs in example/, with any rows that are given added to them.

### What I tried
- Whether a fit is the *best* one, which the review above left out. I made about 85,000 switches of
  random quotes, up to four in a row, on a 25 mm grid. The ranges had shared codes, several strips
  and purposes that were only partly pinned. A model of NOTES.md's whole order agreed on every
  refusal, and on the rank of all 58,000 fitted walls. Handles, panels and sums matched my own count,
  and no note was lost or out of order. The model follows the code on how a merged edge counts.
- The bill: several rooms, several kinds of panel, a deposit, odd rates and a new year's price list.
- A quote that's edited or moved during a switch, a save that runs out of room, file modes, range
  names that look like paths, and catalogs with a byte order mark, a repeated column or a bad row.
- The time taken by about 24,000 walls of 3 to 8 m, in inch, made-to-measure and wide-strip ranges.

I found no fault in the fitting or in saving.

### Bugs
**1. A second kind of end panel is replaced by the first, without warning, even in the quote's own
range.** Add `H-PBG,panel,,base,,,,,160.00,Oak grooved end panel` to heritage.csv.

    range Heritage
    wall 600 Island
    open
    unit H-B600 600 Oak base unit 235.00
    open
    handles H-KNOB 1 Pewter knob 8.50
    panels H-PB 1 Oak base end panel 85.00
    panels H-PBG 1 Oak grooved end panel 160.00 # faces the dining room
    total 488.50

- Command: `switch-range q.txt --to Heritage`
- Right answer: the quote as it was, or else a refusal that names the line, as a second kind of
  handle gets. Its counts and prices are right, and NOTES.md says that an end panel stays if the new
  range lists it unchanged. NOTES.md also gives each level one line and merges repeats, but a
  different product isn't a repeat.
- What it did: it exited with 0, and saved `panels H-PB 2 Oak base end panel 170.00` and
  `total 413.50`. The grooved panel is gone, with no `# was:` note, and the summary shows 2 panels
  before and after. With the two lines swapped, both panels become grooved, and the total is 563.50.

### For the owner to decide
These follow from what README.md or NOTES.md says, but could hurt a user.
1. **One room is billed for another's handles,** since repeats are merged into the first line. With
   `--to Heritage`, this correct quote gets `handles H-KNOB 4` in the kitchen. The subtotals become
   215.20 and 375.00, and the total 590.20, as the kitchen's offer now covers the utility's handles.

       range Heritage
       wall 600 Kitchen
       unit H-B600 600 Oak base unit 235.00
       handles H-KNOB 1 Pewter knob 8.50
       percent -20 Kitchen offer -48.70
       subtotal Kitchen 194.80
       wall 600 Utility
       unit H-D600 600 Oak drawers 375.00
       handles H-KNOB 3 Pewter knob 25.50
       subtotal Utility 400.50
       total 595.30

2. **A chosen handle or panel is swapped when only its price changes.** Add bug 1's row and
   `H-BRASS,handle,knob,,,,,,19.00,Brass knob` to heritage.csv, and copy it to heritage27.csv with
   those two prices raised. `--to Heritage27` turns H-BRASS into the pewter H-KNOB, and H-PBG into
   the plain H-PB, with no note. For cabinets and fillers, the same code wins.
3. **A corner cabinet can go into the middle of a straight wall.** Add
   `M-C1000,fixed,cupboard,base,1000,,1,,189.00,White corner base unit` to metro.csv. An H-B1000
   between two drawer units becomes that corner unit. Every base cupboard is pinned too, so
   example/quote.txt is refused. README.md doesn't say that a corner needs a purpose of its own.
4. **A stock number with a `#` can cut a charge short.** `charge Worktop 3.60 #W12 oak 450.00` bills
   3.60, since the rest is a note.
5. **A rate with a fraction loses it.** `percent 12 1/2% Service 30.44` is worked out at 12%, and
   still reads as 12 1/2%.
6. **An ordinary wall can take far longer than README.md's 0.2 s for 5 m,** though none took a
   minute. Take a range with cupboards and drawers in every 10 mm from 250 to 1200, and a strip of
   20 to 100 mm. Switching this 4932 mm row into it took 30 s and 485 MB: drawers 150 and 1000,
   filler 32, drawers 400, cupboard 800, drawers 500 and 150, six cupboards of 150, and one of 1000.
   Nor is a small `--length` always free: 40 mm off a 6.1 m wall took it from 0.6 s to 10 s, in a
   range whose strip can be cut up to 2400 mm.
