// A quote that's being edited. Lines are named by their numbers in the original, and any line that
// isn't named is kept byte for byte.
import ./catalog { Product }
import ./columns { Columns }
import ./quote { Item, Quote }

// `lines[i]` holds what has become of the original's line i + 1.
pub type Draft { original: Quote, lines: List<List<Text>> }

pub fn Draft.new(take original: Quote) -> Draft {
  lines: List<List<Text>> = original.lines.map(line => [copy line.text])
  Draft { original, lines }
}

pub fn Draft.text(self) -> Text { @original.text_with(@lines.flat_map(lines => copy lines)) }

// Returns the line of the original that a line of `text()` replaces, or was added below.
pub fn Draft.original_line(self, line: Int) -> Int {
  var written = 0
  for at, lines in @lines {
    written += lines.size
    if written >= line { return at + 1 }
  }

  panic("the draft has this line")
}

pub fn Draft.rename_range(edit self, name: Str) {
  for at, line in @original.lines {
    if line.entry is not :range(_) { continue }
    var columns = Columns(line.text)
    columns.set_text(1, columns.words().size, name)
    @lines[at] = [columns.text()]
  }
}

// Only the number changes, so nothing is lined up again.
pub fn Draft.resize_wall(edit self, line: Int, length: Int) {
  text = @original.lines[line - 1].text
  (before, some(after)) =
    text.cut_text(Columns(text).words()[1]) else panic("a line has its own words")
  @lines[line - 1] = ["{before}{length}{after}"]
}

pub fn Draft.resize_gap(edit self, line: Int, width: Int) {
  original = @original.lines[line - 1]
  if original.entry == :gap(width) { return }
  var columns = Columns(original.text)
  columns.set_number(1, "{width}")
  @lines[line - 1] = [columns.text()]
}

// Puts `items` in place of a line that names the product `was`. The line's note goes to the first
// item of its own kind, or stays behind by itself.
pub fn Draft.replace(edit self, line: Int, was: Product, items: [Item]) {
  original = @original.lines[line - 1]
  :item(typed) = original.entry else panic("only a product's line is replaced")
  var template = Columns(original.text)

  // A description that isn't the catalog's was written by hand, so it's kept as a note.
  if not typed.description.is_empty() and typed.description != was.description {
    template.add_note("was: {typed.description}")
  }

  heir = items.find_where(item => item.kind == typed.kind)
  var lines = List<Text>()
  if heir is none and template.note_alone() is some(note) { lines.push(note) }
  for at, item in items {
    var columns = filled_in(template, item)
    if heir != at { columns.drop_note() }
    lines.push(columns.text())
  }

  @lines[line - 1] = lines
}

// Adds a line that's laid out like the last product above it. Replace `line` first, if at all.
pub fn Draft.add_below(edit self, line: Int, item: Item) {
  model = @original.lines[..line].last_where(above => above.entry is :item(_))
    else panic("a line is only added below a product")
  var columns = filled_in(Columns(model.text), item)
  columns.drop_note()
  if model.entry is :item(above) and above.kind.is_on_wall and not item.kind.is_on_wall {
    columns.drop_indent()
  }

  @lines[line - 1].push(columns.text())
}

// The words are replaced from the right, since a description may have any number of them.
fn filled_in(take template: Columns, item: Item) -> Columns {
  words = template.words()
  template.set_number(words.size - 1, item.price.text())
  template.set_text(3, words.size - 1, item.description)
  template.set_number(2, "{item.number}")
  template.set_text(1, 2, item.code)
  if words[0].lower_ascii() != item.kind.name { template.set_text(0, 1, item.kind.name) }
  template
}
