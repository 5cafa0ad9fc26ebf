// Finds the blocks that the keeps under [page] hold together.
import ../template/template { KeptRows }
import ./pagination { Block, Keep }

pub spec fn row_count(blocks: [Block]) -> Int { blocks.count(block => block.part is :row(_)) }

// `keeps` has the keep of each block that should have one, and no others.
pub spec fn are_keeps_of(keeps: [Keep], blocks: [Block], kept: KeptRows) -> Bool {
  (every keep in keeps {
    any at in 0..blocks.size {
      has_keep(blocks, at, kept) and is_keep_of(keep, blocks, at, kept)
    }
  })
    and every at in 0..blocks.size {
      if has_keep(blocks, at, kept) {
        any keep in keeps { is_keep_of(keep, blocks, at, kept) }
      }
    }
}

spec fn has_keep(blocks: [Block], at: Int, kept: KeptRows) -> Bool {
  0 <= at < blocks.size and blocks[at].height > 0 and match blocks[at].part {
    :heading(_) => true
    :subtotal(_) => kept.subtotal > 0 and row_count(blocks[group_from(blocks, at)..at]) > 0
    :footer => kept.footer > 0 and row_count(blocks[..at]) > 0
    :row(_) | :notice(_) => false
  }
}

spec fn is_keep_of(keep: Keep, blocks: [Block], at: Int, kept: KeptRows) -> Bool {
  0 <= at < blocks.size and match blocks[at].part {
    :heading(_) => holds_rows_after(keep, blocks, at, kept.heading)
    :subtotal(_) => holds_rows_before(keep, blocks, group_from(blocks, at), at, kept.subtotal)
    else => holds_rows_before(keep, blocks, 0, at, kept.footer)
  }
}

// The position of the last heading before `at`.
spec fn group_from(blocks: [Block], at: Int) -> Int {
  claim 0 <= result <= max(at, 0)

  if not (0 < at <= blocks.size) { return 0 }
  if blocks[at - 1].part is :heading(_) { at - 1 } else { group_from(blocks, at - 1) }
}

// It holds the block at `at` and `most` of the rows straight after it, or all if there are fewer.
spec fn holds_rows_after(keep: Keep, blocks: [Block], at: Int, most: Int) -> Bool {
  keep.start == at < keep.end <= min(blocks.size, at + 1 + most)
    and (every place in at + 1..keep.end { blocks[place].part is :row(_) })
    and (keep.end == at + 1 + most
      or keep.end == blocks.size
      or blocks[keep.end].part is not :row(_))
}

// It holds the block at `at` and the last `most` rows of blocks[from..at], or all if there are
// fewer. It starts at the first of those rows, or at the heading straight over that.
spec fn holds_rows_before(keep: Keep, blocks: [Block], from: Int, at: Int, most: Int) -> Bool {
  if not (0 <= from <= at and keep.start < at and at + 1 == keep.end <= blocks.size) {
    return false
  }

  has_heading = blocks[keep.start].part is :heading(_)
  first = if has_heading { keep.start + 1 } else { keep.start }
  blocks[first].part is :row(_)
    and (has_heading or first == 0 or blocks[first - 1].part is not :heading(_))
    and row_count(blocks[first..at]) == min(most, row_count(blocks[from..at]))
}

pub fn keeps_in(blocks: [Block], kept: KeptRows) -> List<Keep> {
  claim are_keeps_of(result, blocks, kept)
  claim every keep in result { keep.start < keep.end <= blocks.size }

  var keeps = List<Keep>()
  for at in 0..blocks.size {
    if keep_of(blocks, at, kept) is some(keep) { keeps.push(keep) }
  }

  keeps
}

// What the block at `at` holds, if anything.
fn keep_of(blocks: [Block], at: Size, kept: KeptRows) -> Keep? {
  claim (result is not none) == has_keep(blocks, at, kept)
  claim if result is some(keep) {
    is_keep_of(keep, blocks, at, kept) and keep.start < keep.end <= blocks.size
  }

  if blocks[at].height == 0 { return none }
  match blocks[at].part {
    :heading(_) => with_rows_after(blocks, at, kept.heading)
    :subtotal(_) => with_rows_before(blocks, last_heading_before(blocks, at), at, kept.subtotal)
    :footer => with_rows_before(blocks, 0, at, kept.footer)
    :row(_) | :notice(_) => none
  }
}

fn last_heading_before(blocks: [Block], at: Size) -> Size {
  claim result == group_from(blocks, at)

  blocks[..at].find_last_where(block => block.part is :heading(_)) else 0
}

fn with_rows_after(blocks: [Block], at: Size, most: Size) -> Keep {
  require at < blocks.size
  claim holds_rows_after(result, blocks, at, most)

  var end = at + 1
  while end < blocks.size and end <= at + most and blocks[end].part is :row(_) { end += 1 }
  Keep { start: at, end }
}

// Holds the block at `at` with the last rows of blocks[from..at].
fn with_rows_before(blocks: [Block], from: Size, at: Size, most: Size) -> Keep? {
  require from <= at < blocks.size
  claim (result is none) == (most == 0 or row_count(blocks[from..at]) == 0)
  claim if result is some(keep) { holds_rows_before(keep, blocks, from, at, most) }

  var start = at, rows = 0
  for place in reverse from..at {
    invariant rows == row_count(blocks[start..at])
      and rows == min(most, row_count(blocks[place..at]))

    if rows < most and blocks[place].part is :row(_) { (start, rows) = (place, rows + 1) }
  }

  if rows == 0 { return none }

  // A group's first row goes nowhere without its heading.
  if start > 0 and blocks[start - 1].part is :heading(_) { start -= 1 }
  Keep { start, end: at + 1 }
}
