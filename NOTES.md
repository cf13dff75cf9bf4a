# Notes

## Open questions
- **What should a discount do once a switch takes the bill above it below zero,** as a large deposit
  can? For now it's still its rate of that bill, so `percent -10` of -98.60 is 9.86, which makes the
  refund smaller. Rule 13 is taken to be about the bill as it's saved.

## Rules that must always hold
1. Every wall's units and fillers add up to its exact length.
2. My sink and appliances stay exactly where they were. So do their cabinets, unless they're held.
3. Whatever replaces a unit does the same job, and no unit is dropped for a filler.
4. If any wall can't be fitted, my quote isn't touched.
5. My notes and unrelated charges are still there, word for word and in order.
6. I pay for the handles and end panels that the new units need, and the totals add up.
7. Tall units and their fillers cover exactly the stretches of wall that they covered before.
8. A line whose amount is split in one of the two ways that README.md gives is never billed.
9. However often I switch, each held span stays where I typed it, wholly inside one cabinet of the
   same purpose, or inside its gap.
10. A wall that would fit with no `holds` lines still fits with them, and none of its held pieces
    changes place or width.
11. A wall that I name with `--length` comes out exactly as long as I said, and the saved quote can
    be switched again.
12. Every wall that I don't name is fitted just as it is without `--length`.
13. A discount on a bill above zero never becomes a surcharge, and every saved quote can be switched
    again.
14. A handle or panel that I chose is never swapped while the new range still has it, nor merged
    into a different product or across a sum or a percentage.

## Other rules
- The best fit changes the place or width of the fewest held pieces. Next it keeps the most units at
  their width, held cabinets included. Next it moves edges and grows fillers least, where an extra
  or a merged cabinet counts as 150 mm and an added or removed filler as 25 mm. Then it has the
  cheapest cabinets.
- An edge that a held piece shares with its neighbor counts once. If a new filler parts them, each
  side of it counts from where that edge was.
- Only a wall's last run, after its last tall edge or piece that stays put, takes up a new length.
- The last piece's right edge counts for nothing if it's at the wall's new end. If a new filler
  follows it, it counts from the old end. A filler's growth counts as usual.
- A new filler is only moved to a surveyed wall's end once the best fit has been chosen. It's
  written right below the last cabinet, and never takes the note of an old filler that's removed. If
  that takes it past a `percent` or `subtotal` line inside the wall, it's billed where it now is.
- A width that the range does have still changes if the wall fits in no other way, or if a better
  fit by that rule needs it.
- A sink's cabinet, an appliance housing or a corner keeps both of its edges unless it's held, so a
  range without that width is refused. If it isn't tall, the message suggests a `holds` line.
- A held piece is fitted together with its neighbors, held or not, as far as the next tall edge or
  piece that stays put. If they can't be fitted, all of their lines are named.
- A held cabinet never merges, and ends a row of like units.
- Neighbors with the same purpose may merge. A row of them that merges has to lose less than the
  width of its narrowest unit. So 600 + 150 may become 610 and a filler, but not 600 and a filler.
- A unit that doesn't merge may shrink by any amount.
- A *tall edge* is where a tall cabinet or filler meets a cabinet or filler that isn't tall. It
  stays put, and each side is fitted by itself, as beside anything fixed. If a side can't be filled,
  the wall can't be fitted, and that side's lines are named.
- Tall units may change width within their side, and are still written as `unit`.
- Units with a filler between them don't merge with each other, but count as one row. A row ends at
  a tall edge.
- A filler is one strip. An old one may be recut or removed. A new one only goes at the end of a
  wall, beside something fixed or held, or at a tall edge, and has the level of its unit. Beside a
  gap or an open end it counts like a resized unit.
- Between a held cabinet and a cabinet of another level, a new filler may have either level. On a
  tie it has the level of the one that isn't held.
- A wall that ends with an appliance or a cabinet that stays put can't get shorter, and gets longer
  by one new filler. After an appliance, that's an upper filler if the wall's last cabinet or filler
  is upper, and otherwise a base one.
- No filler is added beside another, unless a tall edge is between them. So a 150 mm filler between
  a wall and a sink can't go into Metro, whose strips are at most 120 mm. Nor is one added
  in place of an old one that's removed, except by that move to a surveyed wall's end.
- Purposes and styles match whatever their case and spacing.
- Among equivalents of one width, the same code wins, and then the cheapest, whatever end panels it
  needs.
- A cabinet stays put if the quote or its catalog pins it, or the new catalog pins its purpose.
  A `unit` that only the old catalog pinned is written as `fixed`, so that it stays pinned.
- Cabinets, fillers, handles and panels take the new catalog's price, even if the old one was edited
  by hand. A discount that should last belongs on a `charge` or `percent` line.
- A description that isn't the old catalog's is kept as a note, `# was: …`.
- A line's note goes to its first replacement, or onto a line of its own if it has none.
- A new filler on a held cabinet's right is written directly below its `holds` line.
- A held gap's new width is lined up like any other new number, so padded columns stay in place.
- A `wall` line with a new length keeps its spacing, even if the number has more or fewer digits.
- A wall that's named twice is refused even if the lengths agree, or one is the length that it has.
- Only cabinets take handles and end panels.
- End panels take up no wall.
- A handle stays if the new range has its code in the same style. Otherwise it becomes the range's
  first of that style, or else its first of all.
- An end panel stays if the new range has its code at the same level, and else becomes the first of
  that level. A handle or panel that stays takes the new price and description.
- A side needs an end panel beside a gap, an open end or a cabinet of another level that isn't
  tall. A tall cabinet also needs one beside an appliance.
- Handles get one line, and panels one for each level. A line that's missing is added below the
  others, or else below the walls.
- A wall that can't be fitted is reported before a handles or panels line that's wrong.
- A range that lacks the handles or a panel that the kitchen needs can't be fitted.
- A code that isn't in the old catalog, a width that disagrees with it, or a line that isn't
  understood gets the quote refused.
- A `#` inside a word, as in `no#4`, is just text. After an amount, as in `60.00#`, it's refused.
- In looking for a split amount, a description's last word may follow any kind of space, such as a
  no-break one. The one space before the amount is a plain one, so a tab there is accepted.
- A quote whose old total is wrong is just recounted, and the summary shows the old total as typed.
- Lines end with LF or CR LF. Any other line break inside a line gets the quote refused.
- A percentage is rounded to the nearest cent, with halves away from zero.
- If the quote is saved by someone else during a switch, the switch is refused.
