# Kitchen Quote Range Switcher

Switches a hand-edited kitchen quote to another cabinet range. It refits each wall with the widths
that the range has, leaves sinks and appliances where they are, and recounts handles, end panels and
totals. If a wall can't be fitted, it says why and leaves the quote unchanged.

    stet build -o tmp/switch-range
    cd example
    ../tmp/switch-range quote.txt --to Metro --dry-run

That prints the new quote, [quote-metro.txt](example/quote-metro.txt), and a summary of each wall
before and after. Without `--dry-run` it edits the quote in place. Naming the quote's own range
reprices and recounts it. The exit code is 1 if the kitchen can't be fitted, and 2 for a file or an
option that's wrong.

## The quote
[example/quote.txt](example/quote.txt) is a whole one. Each line begins with a keyword, and a `#`
begins a note. List each wall from left to right, with its upper cupboards as a wall of their own.
Lengths are in millimeters, and an amount has two decimals and covers its whole line.

| Line | Meaning |
|-|-|
| `range NAME` | The range that the quote is in now. |
| `wall LENGTH NAME` | Begins a wall. Its widths have to add up to LENGTH. |
| `unit CODE WIDTH DESCRIPTION AMOUNT` | A cabinet that may be resized. |
| `sink …` or `fixed …` | The same, but it keeps its place and width, as under a hob or in a corner. |
| `filler …` | A strip, cut to WIDTH. |
| `appliance …` | It's never changed, and needn't be in a catalog. |
| `gap WIDTH DESCRIPTION` | A window, a doorway or another space that stays empty. |
| `open` | The row ends in the open here, and not against a wall. |
| `handles` or `panels`, then `CODE QUANTITY DESCRIPTION AMOUNT` | Recounted from the cabinets. |
| `charge DESCRIPTION AMOUNT` | Anything else. It's never changed, and may be negative. |
| `percent RATE DESCRIPTION AMOUNT` | A tax or a discount on everything above it. |
| `subtotal DESCRIPTION AMOUNT` | The sum since the last subtotal or total. |
| `total DESCRIPTION AMOUNT` | The sum of everything above. A quote has to end with one. |

## The catalogs
Each range is a CSV file, named in lower case, in `catalogs/` or the folder that `--catalogs` names.
Both the old and the new one are needed. See [metro.csv](example/catalogs/metro.csv).

| Column | Meaning |
|-|-|
| `code`, `description`, `price` | What goes into the quote. |
| `kind` | `unit`, `sink`, `fixed`, `filler`, `handle` or `panel`. |
| `purpose` | What a cabinet is for, or a handle's style. Use the same words in every catalog. |
| `level` | `base`, `upper` or `tall`. Cabinets are equivalent if purpose and level match. |
| `width`, `min_width` | A cabinet's width, or the limits that a filler can be cut to. |
| `handles` | How many a cabinet takes. |
| `sides` | `finished` if a cabinet needs no end panels, and otherwise blank. |

## What's proved and what's tested
**Proved** of the layout and the sums that it works out:
- A wall that doesn't add up is refused, and a refitted wall is exactly as long as it was.
- Every piece that's marked as fixed keeps its position and its width. Reading the marks from the
  files is only tested.
- Every new cabinet has the purpose of the one that it replaces.
- Each total is the sum of the products, charges and percentages above it.
- The quote is only written with the result of a switch that fitted every wall, and never in a dry
  run. No other file is changed.

**Checked on every run,** by reading the new text back before it's saved: the walls add up, fixed
pieces haven't moved, each wall has the same purposes in the same order, and lines of notes, charges
and appliances are intact and in order.

**Only tested:** that a fit is found whenever there is one, and is the best (against a search of
every layout); reading the files; notes at the ends of lines; prices, handles, end panels,
percentages, subtotals and how sums are written; and that a crash leaves the old quote or the new.

A kitchen takes milliseconds. The search grows with the square of the longest run that has nothing
fixed in it: 10 m takes 0.1 s, and 100 m takes 20 s and 2 GB.
