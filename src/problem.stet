// What's wrong with one line of a quote or a catalog, in words for the person who can mend it.
pub data Problem { line: Int, message: Text }

pub fn Problem.new(line: Int, take message: Text) -> Problem { Problem { line, message } }

pub fn Problem.in_file(self, file: Str) -> Text { "{file}:{@line}: {@message}" }

// Why a wall, or its handles or end panels, can't be fitted in the new range.
pub data Misfit { problem: Problem }

pub fn Misfit.new(line: Int, take message: Text) -> Misfit {
  Misfit { problem: Problem(line, message) }
}
