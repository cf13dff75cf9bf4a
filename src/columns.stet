// A line of a quote as words and a note. Words can be replaced without upsetting the columns that
// the salesperson lined up by hand.
import unicode

// `start` and `end` are the screen columns where the cell was found.
type Cell { gap: Text, text: Text, start: Int, end: Int, is_right_aligned: Bool = false }

pub type Columns {
  cells: List<Cell>,
  note: Text,    // All that follows the last word, including the spaces before a #.
  ending: Text,  // A carriage return, or nothing.
}

pub fn Columns.new(line: Str) -> Columns {
  var rest = line.trim_suffix("\r"), cells = List<Cell>(), column = 0
  ending = line[rest.size..]
  loop {
    ahead = rest.trim_start()
    word = ahead.words().first() else break
    if word.starts_with("#") { break }
    gap = rest[..rest.size - ahead.size]
    start = column + gap.size
    column = start + unicode.display_width(word)
    cells.push(Cell { gap, text: word, start, end: column })
    rest = ahead[word.size..]
  }

  Columns { cells, note: rest, ending }
}

pub fn Columns.words(self) -> List<Text> { @cells.map(cell => copy cell.text) }
pub fn Columns.gap_before(self, at: Int) -> Str { @cells[at].gap }

// Returns the words from `at` on, with the spaces that were typed between them.
pub fn Columns.text_from(self, at: Int) -> Text {
  @cells[at..].map(cell => cell.gap + cell.text).join("").trim_start()
}

// Replaces the words in `from..to`, which may be none, with a text that starts where they did.
pub fn Columns.set_text(edit self, from: Int, to: Int, text: Str) {
  if from == to {
    @cells.insert(from, Cell { gap: "  ", text: "", start: 0, end: 0 })
  }

  if to > from + 1 { @cells.remove_range(from + 1, to) }
  @cells[from].text = text
}

// Replaces one word with a number that ends where it did.
pub fn Columns.set_number(edit self, at: Int, number: Str) {
  @cells[at].text = number
  @cells[at].is_right_aligned = true
}

pub fn Columns.drop_indent(edit self) { @cells[0].gap = "" }
pub fn Columns.drop_note(edit self) { @note = "" }
pub fn Columns.add_note(edit self, remark: Str) { @note = "{@note.trim_end()}  # {remark}" }

// Returns the note as a line of its own, indented as this one is.
pub fn Columns.note_alone(self) -> Text? {
  if @note.is_blank() { return none }
  (@cells.first()?.gap else "") + @note.trim_start() + @ending
}

pub fn Columns.text(self) -> Text {
  var line = "", column = 0
  for at, cell in @cells {
    if cell.text.is_empty() { continue }
    width = unicode.display_width(cell.text)
    start = if cell.is_right_aligned { cell.end - width } else { cell.start }

    // Only a run of spaces between words is padding. Any other gap stays as it is.
    is_padding = at > 0 and cell.gap.size >= 2 and cell.gap.bytes.all(byte => byte == ' ')
    gap = if is_padding { " ".repeat(max(start - column, 2)) } else { copy cell.gap }
    line.add(gap + cell.text)
    column += gap.size + width
  }

  line + @note + @ending
}
