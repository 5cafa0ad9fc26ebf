// Compares the layout with a slow model of README.md's rules for keeps and optional notices. The
// model knows only the bands that print, and how many lines each has.
import ../helpers { plain_band, statement_of, template_of }
import ./flow { Part }
import ./layout { lay_out }
import ./money { Money }
import ./statement { Statement }

type Few = Int where 0 <= it <= 3
type Several = Int where 0 <= it <= 9

data Notice { lines: Several, is_optional: Bool }

// Each band has this many lines, or one more if it has to print a sum. `groups` has their rows.
data Design {
  extra_lines: Several,
  is_two_sided: Bool,
  first_header: Several,
  header: Few,
  heading: Few,
  continued: Few,
  is_row_tall: Bool,
  subtotal: Few,
  carried: Few,
  footer: Few,
  notices: List<Notice>,
  keep_heading: Several,
  keep_subtotal: Several,
  keep_footer: Several,
  groups: List<Several>,
} where notices.size <= 4 and groups.size <= 4

fn Design.lines(self) -> Int { 10 + @extra_lines }

fn Design.row_lines(self) -> Int {
  if @is_row_tall { 2 } else { 1 }
}

// The notices come first, so that each one's position is its position among the notices.
fn Design.source(self) -> Text {
  notices = @notices.map(
    it => plain_band(if it.is_optional { :optional_notice } else { :notice }, it.lines)
  )
  notices.join("")
    + [
      "[page]\nlines = {@lines()}\nsides = {if @is_two_sided { 2 } else { 1 }}",
      "keep heading = {max(1, @keep_heading)}",
      "keep subtotal = {@keep_subtotal}\nkeep footer = {@keep_footer}",
      plain_band(:first_header, @first_header),
      plain_band(:header, @header),
      plain_band(:brought, 0, first: "\{balance}"),
      plain_band(:group, @heading),
      plain_band(:continued, @continued),
      plain_band(:row, @row_lines() - 1, first: "\{amount}\n"),
      plain_band(:subtotal, @subtotal),
      plain_band(:carried, @carried, first: "\{balance}\n"),
      plain_band(:footer, @footer),
    ].join("\n")
}

fn Design.statement(self) -> Statement {
  var rows = List<(Str, Money)>()
  for at, size in @groups {
    rows += List.filled(size, ("abcd"[at..at + 1], Money.units(100)))
  }

  statement_of(0, rows)
}

// `over` is the heading that's repeated over it at the top of a page.
data Item { part: Part, lines: Int, over: Int = 0 }

// All that's printed, and the first and last parts that each keep holds.
fn Design.body(self, taken: [Int]) -> (List<Item>, List<(Part, Part)>) {
  var items = List<Item>(), keeps = List<(Part, Part)>(), first = 0
  for size in @groups.filter(it => it > 0) {
    last = first + size - 1
    items.push(Item { part: :heading(first), lines: @heading })
    for row in first..=last {
      items.push(Item {
        part: :row(row),
        lines: @row_lines(),
        over: if row == first { 0 } else { @continued },
      })
    }

    items.push(Item { part: :subtotal(last), lines: @subtotal })
    if @heading > 0 {
      keeps.push((:heading(first), :row(min(last, first + max(1, @keep_heading) - 1))))
    }

    if @subtotal > 0 and @keep_subtotal > 0 {
      keeps.push((:row(max(first, last + 1 - @keep_subtotal)), :subtotal(last)))
    }

    first += size
  }

  for at, notice in @notices {
    if not notice.is_optional or taken.has(at) {
      items.push(Item { part: :notice(at), lines: notice.lines })
    }
  }

  items.push(Item { part: :footer, lines: @footer })
  if @footer > 0 and @keep_footer > 0 and first > 0 {
    keeps.push((:row(max(0, first - @keep_footer)), :footer))
  }

  (items.filter(it => it.lines > 0), keeps)
}

// Whether items[start..end] fit on a page, with all that they need there.
fn Design.fits(self, items: [Item], is_first: Bool, start: Int, end: Int) -> Bool {
  top = if is_first { @first_header } else { @header + 1 + items[start].over }
  foot = if end < items.size { @carried + 1 } else { 0 }
  top + items[start..end].sum(it => it.lines) + foot <= @lines()
}

fn is_after_heading(items: [Item], place: Int) -> Bool {
  items.get(place - 1)?.part is some(:heading(_))
}

// The parts on each page, and whether the break after it parts a keep.
type Pages = List<(List<Part>, Bool)>

fn Design.pages_with(self, taken: [Int]) -> Pages? {
  (items, ends) = @body(taken)
  place_of = items.map(it => it.part)
  keeps = ends.map(((first, last)) => {
    (place_of.find(first) else panic("it prints"), place_of.find(last) else panic("it prints"))
  })

  unwaived = keeps.filter(((first, last)) => {
    @fits(items, false, if is_after_heading(items, first) { first - 1 } else { first }, last + 1)
  })

  var pages: Pages = [], start = 0
  while pages.is_empty() or start < items.size {
    places = List.filled_by(items.size + 1, end => Int(end)).filter(end => {
      (end > start or pages.is_empty())
        and @fits(items, pages.is_empty(), start, end)
        and not is_after_heading(items, end)
    })

    good = places.filter(end => end > start and not unwaived.any(it => it.0 < end <= it.1))
    end = good.last() else try places.last()
    pages.push((place_of[start..end], keeps.any(it => it.0 < end <= it.1)))
    start = end
  }

  pages
}

fn Design.sheets(self, pages: Pages) -> Int {
  if @is_two_sided { (pages.size + 1) / 2 } else { pages.size }
}

fn partings(pages: Pages) -> Int { pages.count(it => it.1) }

fn Design.pages(self) -> Pages? {
  var taken = List<Int>(), pages = try @pages_with([])
  for at, notice in @notices {
    if not notice.is_optional { continue }
    tried = @pages_with(taken + [at]) else continue
    if @sheets(tried) <= @sheets(pages) and partings(tried) <= partings(pages) {
      taken.push(at)
      pages = tried
    }
  }

  pages
}

fn Design.laid_out(self) -> Pages? {
  layout = lay_out(template_of([@source()]), @statement()) catch _ { return none }
  some(layout.pages.map(page => {
    (page.blocks.filter(it => it.height > 0).map(it => it.part), layout.parts_keep_after(page))
  }))
}

test "pages break, and optional notices are taken, just as in the model" (design: Design) {
  for extra_lines in 0..=9 {
    sized = Design { ..design, extra_lines }
    expect sized.laid_out() == sized.pages()
  }
}

test "deleting the optional notices never saves a sheet, or makes a mistake go" (design: Design) {
  deleted = Design { ..design, notices: design.notices.filter(it => not it.is_optional) }
  match (design.laid_out(), deleted.laid_out()) {
    (some(pages), some(without)) => expect design.sheets(pages) <= design.sheets(without)
    (pages, without) => expect pages == none and without == none
  }
}
