// Puts the pages of a print run onto sheets of paper.

pub type Sides = one | both

// Customers and their pages are both counted from 0.
pub data Side { customer: Int, page: Int }

pub data Sheet { front: Side, back: Side? }

pub spec fn sides_of(sheet: Sheet) -> [Side] {
  if sheet.back is some(back) { [sheet.front, back] } else { [sheet.front] }
}

pub spec fn sheets_needed(pages: Int, sides: Sides) -> Int {
  if sides == :both { (pages + 1) / 2 } else { pages }
}

// One customer's sheets. If the last has a side to spare, it stays blank.
pub fn sheets_for(customer: Int, pages: Size, sides: Sides) -> List<Sheet> {
  claim every sheet in result {
    sheet.front.customer == customer and (sheet.back?.customer else customer) == customer
  }

  // Each page is printed once and in order, on no more paper than it needs.
  claim result.flat_map(sides_of).map(side => side.page) == range_list(0, pages)
  claim result.size == sheets_needed(pages, sides)
  claim if sides == :one {
    every sheet in result { sheet.back is none }
  }

  var sheets = List<Sheet>(), page = 0
  while page < pages {
    invariant page <= pages and (sides == :one or page % 2 == 0 or page == pages)

    front = Side { customer, page }
    if sides == :both and page + 1 < pages {
      sheets.push(Sheet { front, back: Side { customer, page: page + 1 } })
      page += 2
    } else {
      sheets.push(Sheet { front, back: none })
      page += 1
    }
  }

  sheets
}

// `page_counts` has the length of each customer's statement.
pub fn print_run(page_counts: [Size], sides: Sides) -> List<Sheet> {
  // Two customers never share the sides of one sheet.
  claim every sheet in result {
    if sheet.back is some(back) { back.customer == sheet.front.customer }
  }

  // Each customer gets all of their own sheets, and no others.
  claim every customer in 0..page_counts.size {
    sheets_of(result, customer) == sheets_for(customer, page_counts[customer], sides)
      and sheets_of(result, customer).size == sheets_needed(page_counts[customer], sides)
  }

  var run = List<Sheet>()
  for customer, pages in page_counts {
    invariant every sheet in run { sheet.front.customer < customer }
    invariant every earlier in 0..customer {
      sheets_of(run, earlier) == sheets_for(earlier, page_counts[earlier], sides)
        and sheets_of(run, earlier).size == sheets_needed(page_counts[earlier], sides)
    }

    run.append(sheets_for(customer, pages, sides))
  }

  run
}

// The sheets that go into one customer's envelope.
pub fn sheets_of(run: [Sheet], customer: Int) -> List<Sheet> {
  run.filter(sheet => sheet.front.customer == customer)
}
