// Figures that are wider than the room which their template gives them.
import ./template { Field, Problem }

// `line` is the template's line that prints the figure. `needs` and `has` count characters.
pub data Misfit { line: Size, field: Field, needs: Int, has: Int }

pub fn worst_on_each_line(misfits: [Misfit]) -> List<Misfit> {
  // No line is listed twice, or for something that was never found.
  claim every later in 0..result.size {
    every earlier in 0..later { result[earlier].line != result[later].line }
  }

  claim every listed in result { misfits.has(listed) }

  // Every line that has a misfit is listed, with its widest.
  claim every misfit in misfits {
    any listed in result { listed.line == misfit.line and listed.needs >= misfit.needs }
  }

  var worst = List<Misfit>()
  for misfit in misfits {
    match worst.find_where(it => it.line == misfit.line) {
      some(at) => if misfit.is_worse_than(worst[at]) { worst[at] = misfit }
      none => worst.push(misfit)
    }
  }

  worst
}

// Beside a >>, figures of the same width can have more room or less.
fn Misfit.is_worse_than(self, other: Misfit) -> Bool {
  @needs > other.needs or (@needs == other.needs and @has < other.has)
}

pub fn Misfit.problem(self) -> Problem {
  Problem {
    line: @line,
    message: "\{{@field.name}} needs {@needs} characters and has {@has}. Give it more room, since a figure can't be broken between lines.",
  }
}
