// Figures that are wider than the room which their template gives them.
import ./template { Field, Problem }

// `line` is the template's line that prints the figure. `needs` and `has` count characters.
pub data Misfit { line: Size, field: Field, needs: Int, has: Int }

// Maps each line's number to its worst misfit.
pub fn worst_on_each_line(misfits: [Misfit]) -> Map<Size, Misfit> {
  // No line is listed twice, or for something that was never found.
  claim every line, listed in result { listed.line == line and misfits.has(listed) }

  // Every line that has a misfit is listed, with its widest.
  claim every misfit in misfits {
    result.get(misfit.line) is some(listed) and listed.needs >= misfit.needs
  }

  var worst = Map<Size, Misfit>()
  for misfit in misfits {
    if worst.get(misfit.line) is some(listed) and not misfit.is_worse_than(listed) { continue }
    worst[misfit.line] = misfit
  }

  worst
}

// Beside a >>, figures of the same width can have more room or less.
fn Misfit.is_worse_than(self, other: Misfit) -> Bool {
  @needs > other.needs or (@needs == other.needs and @has < other.has)
}

pub fn Misfit.problem(self) -> Problem {
  Problem {
    line: @line,
    message: "\{{@field.name}} needs {@needs} characters and has {@has}. Give it more room, since a figure can't be broken between lines.",
  }
}
