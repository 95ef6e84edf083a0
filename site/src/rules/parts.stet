// The parts of the pattern, and which of them are to be shown and printed.

// They're in the order that they're printed.
pub table Part  | label: Str {
  instructions  | "Instructions"
  chart         | "Assembly chart"
  cutting_list  | "Cutting list"
  shopping_list | "Shopping list"
  templates     | "Templates"
}

pub type Ticks { unticked: Set<Part> }
  // There's always something to print.
  claim any part: Part { not @unticked.has(part) }

pub fn Ticks.new() -> Ticks {
  claim every part: Part { result.has(part) }

  Ticks { unticked: Set<Part>() }
}

pub fn Ticks.has(self, part: Part) -> Bool { not @unticked.has(part) }

pub fn Ticks.is_only(self, part: Part) -> Bool {
  claim result == every other: Part { @has(other) == (other == part) }

  Part.all.all(other => @has(other) == (other == part))
}

// Unticking the last ticked part does nothing.
pub fn Ticks.set(edit self, part: Part, is_ticked: Bool) {
  claim @has(part) == (is_ticked or old @is_only(part))
  claim every other: Part { other == part or @has(other) == old @has(other) }

  if is_ticked {
    _ = @unticked.swap_remove(part)
  } else if not @is_only(part) {
    _ = @unticked.add(part)
  }
}

pub fn Ticks.parts(self) -> List<Part> {
  claim every part: Part { result.has(part) == @has(part) }
  claim every i in 1..result.size { Int(result[i - 1]) < Int(result[i]) }
  claim not result.is_empty()

  Part.all.filter(part => @has(part))
}
