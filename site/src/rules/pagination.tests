fn row(at: Int, amount: Money = 1) -> Block { Block { part: :row(at), height: 1, amount } }

fn rows(count: Size) -> List<Block> { List.filled_by(count, at => row(at)) }

fn sizes(blocks: [Block], room: Room, keeps: [(Size, Size)] = []) -> List<Int> {
  paginate(blocks, keeps.map(((start, end)) => Keep { start, end }), room, 0)
    .map(page => Int(page.blocks.size))
}

const small = Room { first: 3, later: 4, carried: 1 }

test "the total is carried over each break" {
  pages = paginate([row(0, amount: 5), row(1, amount: -2.5), row(2), row(3)], [], small, 100)
  expect pages.map(page => (page.brought, page.carried)) == [(100, 102.5), (102.5, 104.5)]
}

test "the last page needs no room for a carried total" {
  expect sizes(rows(3), small) == [3]
  expect sizes(rows(4), small) == [2, 2]
  expect sizes(rows(6), small) == [2, 4]
  expect sizes(rows(7), small) == [2, 3, 2]
}

test "a heading goes to the next page with its first row" {
  heading = Block { part: :heading(1), height: 1 }
  expect sizes([row(0), heading, row(1), row(2)], small) == [1, 3]
}

test "a repeated heading takes room" {
  blocks = List.filled_by(6, at => Block { ..row(at), repeat_height: min(at, 1) })
  expect sizes(blocks, small) == [2, 2, 2]
}

test "a block that's too tall for the first page waits for the second" {
  expect sizes([Block { part: :footer, height: 4 }], small) == [0, 1]
}

test "a block that fits on no page is refused" {
  expect sizes([Block { part: :footer, height: 5 }], small) fails NoRoom { part: some(:footer) }
  expect sizes(rows(2), Room { ..small, first: 0 }) fails NoRoom { part: none }
}

const roomy = Room { first: 5, later: 5, carried: 1 }

test "a keep that a break would part goes whole to the next page" {
  expect sizes(rows(7), roomy) == [4, 3]
  expect sizes(rows(7), roomy, keeps: [(2, 5)]) == [2, 5]
  expect sizes(rows(7), roomy, keeps: [(1, 4), (4, 7)]) == [4, 3]
  expect sizes(rows(7), roomy, keeps: [(1, 4), (3, 5)]) == [1, 4, 2]
}

test "a keep is waived if a later page has no room for it and its carried total" {
  expect sizes(rows(8), roomy, keeps: [(2, 6)]) == [2, 4, 2]
  expect sizes(rows(8), roomy, keeps: [(2, 7)]) == [4, 4]
}

test "a keep needs no carried total if nothing is printed after it" {
  expect sizes(rows(7), roomy, keeps: [(2, 7)]) == [2, 5]
  expect sizes(rows(7) + [Block { part: :footer, height: 0 }], roomy, keeps: [(2, 7)]) == [2, 6]
}

test "a keep needs room for the heading that would be repeated over it" {
  blocks = List.filled_by(7, at => Block { ..row(at), repeat_height: min(at, 1) })
  expect sizes(blocks, roomy, keeps: [(3, 7)]) == [3, 4]
  expect sizes(blocks, roomy, keeps: [(2, 7)]) == [4, 3]
}

test "a page that has nowhere else to end ends where it would without keeps" {
  expect sizes(rows(4), small, keeps: [(0, 4)]) == [2, 2]
  expect sizes(rows(7), roomy, keeps: [(0, 3), (2, 5)]) == [4, 3]
}

test "a page doesn't end at a heading to spare a keep" {
  heading = Block { part: :heading(1), height: 1 }
  expect sizes([row(0), heading] + rows(4), roomy, keeps: [(2, 6)]) == [1, 5]
}
