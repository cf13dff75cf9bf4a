# Notes

## Rules that must always hold
1. Every wall's units and fillers add up to its exact length, which is the one that I give with
   `--length`, or else its own. Naming one wall doesn't change how another is fitted.
2. My sink and appliances stay exactly where they were. So do their cabinets, unless they're held.
3. However often I switch, each held span stays where I typed it, wholly inside one cabinet of the
   same purpose, or inside its gap. If a wall would fit with no `holds` lines, it fits with them,
   and none of its held pieces changes place or width.
4. Whatever replaces a unit does the same job, and no unit is dropped for a filler.
5. Tall units and their fillers cover exactly the stretches of wall that they covered before.
6. If any wall can't be fitted, my quote isn't touched.
7. My notes and unrelated charges are still there, word for word and in order.
8. I pay for the handles and end panels that the new units need. One that I chose is never swapped
   while the new range still has it, nor merged into a different product or across a sum or a
   percentage.
9. The totals add up, and a discount never becomes a surcharge while the bill above it, as it's
   saved, is above zero.
10. A line whose amount is split in one of the two ways that README.md gives is never billed.
11. Every saved quote can be switched again.

## Other rules
### What stays put
- A cabinet stays put if the quote or its catalog lists it as `sink` or `fixed`, or the new catalog
  lists any cabinet of its purpose that way, unless it's held. A range without its width is refused,
  and if it isn't tall, the message suggests a `holds` line.
- A `unit` that only the old catalog lists that way is written as `fixed`, so that it stays put in
  the next switch too.
- A *tall edge* is where a tall cabinet or filler meets a piece that isn't tall. Tall edges and
  pieces that stay put divide a wall into *stretches*, and a held piece doesn't. Each stretch is
  fitted by itself, and if one can't be filled, all of its lines are named.
- Tall units may change width within their stretch, and are written as `unit`.

### Which fit is best
- The best fit changes the place or width of the fewest held pieces. Next it keeps the most units at
  their width, held cabinets included, where a new filler beside a gap or an open end counts like a
  resized unit. Next it moves edges and grows fillers least, where an extra or a merged cabinet
  counts as 150 mm and an added or removed filler as 25 mm. Then it has the cheapest cabinets.
- So even a width that the range has may change, if a better fit or the only fit needs that.
- An edge that a held piece shares with its neighbor counts once. If a new filler parts them, each
  side of it counts from where that edge was.
- The last piece's right edge counts for nothing if it's at the wall's new end. If a new filler
  follows it, it counts from the old end.

### Cabinets
- Purposes and styles match whatever their case and spacing.
- Among equivalents of one width, the same code wins, and then the cheapest, whatever end panels it
  needs.
- Neighbors with the same purpose may merge. A row of them that merges has to lose less than the
  width of its narrowest unit. So 600 + 150 may become 610 and a filler, but not 600 and a filler.
  A unit that doesn't merge may shrink by any amount.
- Units with a filler between them don't merge with each other, but count as one row. A row ends at
  a tall edge, or at a held cabinet, which never merges.

### Fillers
- A filler is one strip. An old one may be recut or removed. A new one only goes at the end of a
  stretch or beside something held.
- No filler is added beside another, unless a tall edge is between them. So a 150 mm filler between
  a wall and a sink can't go into Metro, whose strips are at most 120 mm. Nor is one added in place
  of an old one that's removed, except by the move to a surveyed wall's end.
- A new filler has the level of its unit. Between a held cabinet and a cabinet of another level it
  may have either, and on a tie it has the level of the one that isn't held. After an appliance,
  it's an upper filler if the wall's last cabinet or filler is upper, and otherwise a base one.
- A new filler is only moved to a surveyed wall's end once the best fit has been chosen. It's
  written right below the last cabinet, and never takes the note of an old filler that's removed. If
  that takes it past a `percent` or `subtotal` line inside the wall, it's billed where it now is.

### Handles and end panels
- A handle stays if the new range has its code in the same style. Otherwise it becomes the range's
  first of that style, or else its first of all.
- An end panel stays if the new range has its code at the same level, and else becomes the first of
  that level. A handle or panel that stays takes the new price and description.
- A side needs an end panel beside a gap, an open end or a cabinet of another level that isn't
  tall. A tall cabinet also needs one beside an appliance. End panels take up no wall.
- A `handles` or `panels` line that's missing is added below the others, or else below the walls.
- A range that lacks the handles or a panel that the kitchen needs can't be fitted.

### Writing the quote
- A line's note goes to its first replacement that has the same keyword. If it has none, the note
  gets a line of its own in that place. So when `unit` is rewritten as `fixed`, its note gets a line
  of its own above it.
- A description that isn't the old catalog's is kept as a note, `# was: …`.
- A new filler on a held cabinet's right is written directly below its `holds` line.
- New numbers are lined up so that padded columns stay in place, but a `wall` line keeps its
  spacing, even if its new length has more or fewer digits.
- A percentage is rounded to the nearest cent, with halves away from zero.
- A quote whose old total is wrong is just recounted, and the summary shows the old total as typed.

### Refusals
- A code that isn't in the old catalog, a width that disagrees with it, or a line that isn't
  understood gets the quote refused.
- A `#` inside a word, as in `no#4`, is just text. After an amount, as in `60.00#`, it's refused.
- In looking for a split amount, a description's last word may follow any kind of space, such as a
  no-break one. The one space before the amount is a plain one, so a tab there is accepted.
- Lines end with LF or CR LF. Any other line break inside a line gets the quote refused.
- A wall that's named twice is refused even if the lengths agree, or one is the length that it has.
- A wall that can't be fitted is reported before a `handles` or `panels` line that's wrong.
- If the quote is saved by someone else during a switch, the switch is refused.
