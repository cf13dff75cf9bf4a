# Reviews

## 2027-01-08, at e156150
The inputs below use the catalogs in example/.

### What I tried
- About 48,000 random walls in random ranges, with holds, tall pieces, notes and CR LF, most with a
  new `--length`. A model that I wrote from NOTES.md agreed every time on whether the wall fits, and
  on how many held pieces move. It didn't rank fits any further. Each saved quote had the length
  that was asked for, and could be switched again. No refused one was changed.
- About 32,000 copies of the example quote or catalog with odd characters, or moved or repeated
  lines. None panicked, and all that were saved could be switched again.
- Odd wall names and lengths, linked quotes and catalogs, a catalog cut short, one with semicolons,
  two quotes in a file, a dry run piped into another, and six switches at once, of which one won.
- About 4,800 walls of 4.5 to 5.5 m in made-up ranges, changed by up to 80 mm. The slowest took 3 s.

I found no fault in the fitting.

### Bugs
**1. A discount whose minus is on its amount becomes a surcharge, without warning.**

    range Heritage
    wall 600 A
    unit H-B600 600 Oak base unit 235.00
    handles H-KNOB 1 Pewter knob 8.50
    percent 10% Trade discount -24.35
    total 219.15

- Command: `switch-range q.txt --to Metro`
- Right answer: a discount of -10.14 and a total of 91.26, or else a refusal that names the line.
  The quote adds up as typed, and plainly takes 10% off. README.md calls `percent` "a tax or a
  discount", and didn't say that the minus has to be on the rate.
- What it did: it exited with 0, and saved `percent 10% Trade discount 10.14` and `total 111.54`.
  The customer is charged 22% too much, and the typed minus is gone. With `--to Heritage`, where
  nothing should change, the total goes from 219.15 to 267.85.

**2. A note comes off its cabinet when `unit` is rewritten as `fixed`.** This one is minor. Copy
metro.csv to loose.csv, and change the kind of M-S800 from `sink` to `unit`.

    range Heritage
    wall 1400 A
    unit H-B600 600 Oak base unit 235.00
    unit H-S800 800 Oak sink base 310.00 # left-hand bowl
    total 545.00

- Command: `switch-range q.txt --to Loose`
- Right answer: `fixed M-S800 800 White sink base 129.00 # left-hand bowl`. NOTES.md says that a
  note goes to its line's first replacement, and onto a line of its own only if there's none.
- What it did: it put `# left-hand bowl` on a line of its own, between the cupboard and the sink's
  cabinet, so it's no longer clear which it's about. With `--to Metro` the note stays on its line.

### For the owner to decide
These follow from gaps that README.md or NOTES.md names, but could hurt a user.
1. **A total typed with a space keeps its old thousands.** In bug 1's quote, put
   `charge Worktop 856.50` and `total 1 100.00` in place of the last two lines. Metro's total is
   957.90, but the saved line is `total 1 957.90`, which reads as 1,000.00 more. Only charges and
   appliances are checked for splits, as other lines are repriced, but that leaves the `1` behind.
2. **Other split amounts are still billed in part.** `charge Worktop 1  250.00` bills 250.00, and
   `charge Discount — 250.00` adds 250.00. You've settled this before.
3. **A price that was edited by hand is lost without a word,** even in the quote's own range.
   `unit H-B600 600 Oak base unit 0.00 # free, as promised` becomes 235.00, and keeps that note.
4. **A mistyped length is saved as a bigger kitchen.** `--length "Oven wall=27800"` for 2780 takes
   the example's Metro total from 3,287.04 to 8,392.80. Large changes can be slow too. In made-up
   ranges, a 6 m wall took up to 20 s with an extra zero, and 11 s to get 1 m shorter.
5. **Shortening a base row leaves its upper row too long,** with no warning, unless both are named.
6. **Some small changes of length are refused.** A wall that ends with a larder and a 100 mm tall
   filler can't get 30 mm longer (the open question in NOTES.md). Nor, in Metro, can one that ends
   with an appliance and a 100 mm filler, though two strips would do.
7. **An upper row with no cabinet or filler gets a base filler.** `gap 600 Window` and
   `appliance HOOD 600 Hood 200.00`, made 30 mm longer, are closed with `H-FB`.
