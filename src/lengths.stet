// The lengths that are given with --length, and the walls that they belong to.
import ./kitchen { Wall }
import ./numbers { Millimeters }

// `given` is the whole of NAME=MM, for messages.
pub data NewLength { given: Text, name: Text, length: Millimeters }

pub data BadLength { given: Text, reason: Text }

pub fn read(given: Str) -> NewLength {
  if given.cut_last('=') is (name, some(digits))
      and not name.is_empty()
      and numbers.read_width(digits) is some(length) {
    return NewLength { given, name, length }
  }

  fail BadLength { given, reason: "expected NAME=MM, in whole millimeters above zero" }
}

// A wall that's named has the length that was given, and any other has its own.
pub spec fn is_length_for(length: Int, wall: Wall, asked: [NewLength]) -> Bool {
  (every new in asked {
    if new.name == wall.typed_name { length == new.length }
  }) and (length == wall.length or any new in asked { new.name == wall.typed_name })
}

// Returns the length that each wall is to have.
pub fn for_walls(walls: [Wall], asked: [NewLength]) -> List<Millimeters> {
  claim succeeds == every at, new in asked {
    walls.count(wall => wall.typed_name == new.name) == 1
      and every later in asked[at + 1..] { later.name != new.name }
  }

  claim if succeeds {
    result.size == walls.size and every at, wall in walls { is_length_for(result[at], wall, asked) }
  }

  for at, new in asked {
    matches = walls.count(wall => wall.typed_name == new.name)
    if matches == 0 { fail new.refusal("no wall has this name") }
    if matches > 1 { fail new.refusal("{matches} walls have this name") }
    if asked[at + 1..].first_where(later => later.name == new.name) is some(again) {
      fail new.refusal("this wall is named again by \"{again.given}\"")
    }
  }

  walls.map(wall => asked.first_where(new => new.name == wall.typed_name)?.length else wall.length)
}

fn NewLength.refusal(self, take reason: Text) -> BadLength { BadLength { given: @given, reason } }
