// Breaks the body of a statement into pages, and carries its total from each page to the next.
// Every height here is a number of lines.
import ./flow { Part }
import ./money { Money }

// A part that has been measured. It's never split between pages. `repeat_height` is the height of
// the heading that's repeated over it if it comes first on a page.
pub data Block { part: Part, height: Size, repeat_height: Size = 0, amount: Money = 0 }

// `first` and `later` are what's left of a page once its header and its foot are on it. Every page
// but the last gives up `carried` of those lines, for the total that it carries forward.
pub data Room { first: Int, later: Int, carried: Size }

// blocks[start..end] are to stay on one page.
pub data Keep { start: Size, end: Size }

// `start` is the number of blocks on earlier pages.
pub data Page { start: Size, blocks: List<Block>, brought: Money, carried: Money }

// `part` fits on no page. If it's none, even an empty first page is too full.
pub data NoRoom { part: Part? }

pub fn Page.end(self) -> Int { @start + @blocks.size }

// Only rows move the running total, so this is the sum of the page's rows.
pub fn Page.total(self) -> Money { @carried - @brought }

pub spec fn Page.parts(self) -> [Part] { @blocks.map(block => block.part) }

pub fn Room.on_page(self, index: Int) -> Int {
  if index == 0 { @first } else { @later }
}

// A break is named by the number of blocks before it.
pub fn Keep.is_parted_at(self, place: Int) -> Bool { @start < place < @end }

// The lines that blocks[start..end] take at the top of a page.
pub spec fn stacked_height(blocks: [Block], start: Int, end: Int) -> Int {
  if not (0 <= start < end <= blocks.size) { return 0 }
  blocks[start].repeat_height + blocks[start..end].sum(block => block.height)
}

// Whether blocks[start..end] can be the page at `index`.
pub spec fn can_be_page(blocks: [Block], room: Room, index: Int, start: Int, end: Int) -> Bool {
  if not (0 <= start <= end <= blocks.size) { return false }
  carried = if end < blocks.size { room.carried } else { 0 }
  strands_heading = start < end < blocks.size and blocks[end - 1].part is :heading(_)
  stacked_height(blocks, start, end) + carried <= room.on_page(index) and not strands_heading
}

// Whether the block at `start` can be printed at the top of a later page, by itself or with more.
pub spec fn can_open_page(blocks: [Block], room: Room, start: Int) -> Bool {
  any end in start + 1..=blocks.size { can_be_page(blocks, room, 1, start, end) }
}

// Whether what the keep holds would fit on a later page by itself. If not, the keep is waived.
pub spec fn Keep.fits_alone(self, blocks: [Block], room: Room) -> Bool {
  is_more_printed = any at in @end..blocks.size { blocks[at].height > 0 }
  stacked_height(blocks, @start, @end) + (if is_more_printed { room.carried } else { 0 })
    <= room.later
}

// A good end fits, leaves the page not empty, and parts no keep that isn't waived.
pub spec fn is_good_end(
  blocks: [Block],
  keeps: [Keep],
  room: Room,
  index: Int,
  start: Int,
  end: Int,
) -> Bool {
  start < end and can_be_page(blocks, room, index, start, end) and every keep in keeps {
    not (keep.start < end < keep.end and keep.fits_alone(blocks, room))
  }
}

pub fn paginate(blocks: [Block], keeps: [Keep], room: Room, opening: Money) -> List<Page> {
  proved require every keep in keeps { keep.start < keep.end <= blocks.size }

  // Every block is on exactly one page, and they stay in order.
  claim if succeeds {
    result.size > 0 and result.flat_map(page => page.blocks) == blocks
  }

  // The total starts at the opening balance, grows by what's on each page, and crosses each break.
  claim if succeeds { result[0].brought == opening }
  claim if succeeds {
    every page in result {
      page.carried == page.brought + page.blocks.sum(block => block.amount)
    }
  }

  claim if succeeds {
    every i in 1..result.size { result[i].brought == result[i - 1].carried }
  }

  claim if succeeds {
    result[result.size - 1].carried == opening + blocks.sum(block => block.amount)
  }

  claim if succeeds {
    every page in result {
      page.start <= blocks.size
        and page.brought == opening + blocks[..page.start].sum(block => block.amount)
    }
  }

  // The first page starts at the first block, and only the last page reaches the last.
  claim if succeeds { result[0].start == 0 }
  claim if succeeds {
    every i, page in result {
      (page.start + page.blocks.size < blocks.size) == (i + 1 < result.size)
    }
  }

  // No page overflows or ends with a heading, and each holds as much as the keeps let it.
  claim if succeeds {
    every i in 0..result.size { fits(blocks, room, i, result[i]) }
  }

  claim if succeeds {
    every i, page in result {
      is_fullest(blocks, keeps, room, i, page.start, page.start + page.blocks.size)
    }
  }

  claim if succeeds {
    every i, page in result {
      parts_no_keep_needlessly(blocks, keeps, room, i, page.start, page.start + page.blocks.size)
    }
  }

  // It only gives up if something fits on no page.
  claim if fails {
    room.first < room.carried
      or any start in 0..blocks.size { not can_open_page(blocks, room, start) }
  }

  var pages = List<Page>(), start = 0, total = opening
  while pages.is_empty() or start < blocks.size {
    // The proof is found without this, but only by a long search.
    invariant every i, page in pages {
      if i + 1 < pages.size {
        page.start + page.blocks.size < blocks.size
      } else {
        page.start + page.blocks.size == start
      }
    }

    // Only the first page may be empty, which it is if its header leaves too little room.
    end = match kept_end(blocks, keeps, room, pages.size, start) {
      some(end) if end > start or pages.is_empty() => end
      else => fail NoRoom { part: if pages.is_empty() { none } else { blocks[start].part } }
    }

    carried = total + blocks[start..end].sum(block => block.amount)
    pages.push(Page { start, blocks: blocks[start..end], brought: total, carried })
    (start, total) = (end, carried)
  }

  pages
}

pub spec fn fits(blocks: [Block], room: Room, index: Int, page: Page) -> Bool {
  end = page.start + page.blocks.size
  can_be_page(blocks, room, index, page.start, end) and page.blocks == blocks[page.start..end]
}

// The page ends at its last good end. If it has none, it ends at the last place that fits.
pub spec fn is_fullest(
  blocks: [Block],
  keeps: [Keep],
  room: Room,
  index: Int,
  start: Int,
  end: Int,
) -> Bool {
  opaque
  is_good = is_good_end(blocks, keeps, room, index, start, end)
  every other in start..=blocks.size {
    (if is_good_end(blocks, keeps, room, index, start, other) { is_good and other <= end })
      and (if can_be_page(blocks, room, index, start, other) { is_good or other <= end })
  }
}

// The page only parts a keep if that keep is waived, or the page has nowhere else to end.
pub spec fn parts_no_keep_needlessly(
  blocks: [Block],
  keeps: [Keep],
  room: Room,
  index: Int,
  start: Int,
  end: Int,
) -> Bool {
  opaque
  every keep in keeps {
    if keep.start < end < keep.end and keep.fits_alone(blocks, room) {
      every other in 0..=blocks.size { not is_good_end(blocks, keeps, room, index, start, other) }
    }
  }
}

fn Keep.is_waived(self, blocks: [Block], room: Room) -> Bool {
  require @start < @end <= blocks.size
  claim result == not @fits_alone(blocks, room)

  held = blocks[@start].repeat_height + blocks[@start..@end].sum(block => block.height)
  carried = if blocks[@end..].any(block => block.height > 0) { room.carried } else { 0 }
  held + carried > room.later
}

// Where the page ends, if it can end anywhere.
fn kept_end(blocks: [Block], keeps: [Keep], room: Room, index: Int, start: Int) -> Int? {
  require 0 <= start <= blocks.size
  proved require every keep in keeps { keep.start < keep.end <= blocks.size }
  claim if result is some(end) {
    can_be_page(blocks, room, index, start, end)
      and is_fullest(blocks, keeps, room, index, start, end)
      and parts_no_keep_needlessly(blocks, keeps, room, index, start, end)
  }

  // Keeps never leave a page empty that could have had something.
  claim every other in start..=blocks.size {
    if can_be_page(blocks, room, index, start, other) {
      result is some(end) and (other == start or end > start)
    }
  }

  last = try page_end(blocks, room, index, start)
  for place in reverse start + 1..=last {
    invariant every later in place + 1..=blocks.size {
      not is_good_end(blocks, keeps, room, index, start, later)
    }

    if may_break_at(blocks, keeps, room, place) {
      prove can_be_page(blocks, room, index, start, place)
      return place
    }
  }

  last
}

fn may_break_at(blocks: [Block], keeps: [Keep], room: Room, place: Int) -> Bool {
  is_after_heading = place < blocks.size and blocks[place - 1].part is :heading(_)
  not is_after_heading
    and keeps.all(keep => not keep.is_parted_at(place) or keep.is_waived(blocks, room))
}

// The last place at which the page could end without keeps, if there is one.
fn page_end(blocks: [Block], room: Room, index: Int, start: Int) -> Int? {
  require 0 <= start <= blocks.size
  claim if result is some(end) { can_be_page(blocks, room, index, start, end) }
  claim every end in start..=blocks.size {
    if can_be_page(blocks, room, index, start, end) { result is some(last) and end <= last }
  }

  limit = room.on_page(index)
  var best: Int? = none, used = 0
  for at in start..blocks.size {
    invariant used == stacked_height(blocks, start, at)

    // `best` is the last of the places so far at which the page can end.
    invariant if best is some(end) { can_be_page(blocks, room, index, start, end) }

    // So no place that has been passed would do better.
    invariant every end in start..at {
      if can_be_page(blocks, room, index, start, end) { best is some(last) and end <= last }
    }

    if used > limit { return best }
    is_after_heading = at > start and blocks[at - 1].part is :heading(_)
    if used + room.carried <= limit and not is_after_heading { best = at }
    if at == start { used += blocks[at].repeat_height }
    used += blocks[at].height
  }

  if used <= limit { blocks.size } else { best }
}
