// Finds the blocks that the keeps under [page] hold together.
import ../template/template { KeptRows }
import ./pagination { Block, Keep }

pub fn keeps_in(blocks: [Block], kept: KeptRows) -> List<Keep> {
  var keeps = List<Keep>()
  for at in 0..blocks.size {
    if keep_of(blocks, at, kept) is some(keep) { keeps.push(keep) }
  }

  keeps
}

// What the block at `at` holds, if anything.
fn keep_of(blocks: [Block], at: Size, kept: KeptRows) -> Keep? {
  if blocks[at].height == 0 { return none }
  match blocks[at].part {
    :heading(_) => with_rows_after(blocks, at, kept.heading)
    :subtotal(_) => {
      heading = blocks[..at].find_last_where(block => block.part is :heading(_))
      with_rows_before(blocks, heading else 0, at, kept.subtotal)
    }
    :footer => with_rows_before(blocks, 0, at, kept.footer)
    :row(_) | :notice(_) => none
  }
}

fn with_rows_after(blocks: [Block], at: Size, most: Size) -> Keep {
  var end = at + 1
  while end < blocks.size and end <= at + most and blocks[end].part is :row(_) { end += 1 }
  Keep { start: at, end }
}

// Holds the block at `at` with the last rows of blocks[from..at].
fn with_rows_before(blocks: [Block], from: Size, at: Size, most: Size) -> Keep? {
  var start = at, rows = 0
  for place in reverse from..at {
    if rows == most { break }
    if blocks[place].part is :row(_) { (start, rows) = (place, rows + 1) }
  }

  if rows == 0 { return none }

  // A group's first row goes nowhere without its heading.
  if start > 0 and blocks[start - 1].part is :heading(_) { start -= 1 }
  Keep { start, end: at + 1 }
}
