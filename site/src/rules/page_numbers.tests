import ../helpers { plain_statement, small_source, smallest_source, template_of }
import ../line_helpers { Place, source_with_line }
import ../mailing/run_helpers { printed_lines, problem_with }
import ../starter { example_source }
import ../template/template { BandKind }
import ./layout { lay_out }
import ./printing { print_pages }

// A line that has page numbers and a figure, each side after some letters.
data NumberedLine { kind: BandKind, place: Place, own: u8, other: u8, is_figure_beside: Bool }

fn NumberedLine.source(self) -> Text {
  figure = if @is_figure_beside { `{closing}` } else { "" }
  own = "{"x".repeat(@own % 28)} \{page}/\{pages}"
  line = @place.line(own, "x".repeat(@other % 12) + figure)
  source_with_line("lines = 20\nwidth = 30\ncolumns = * 12", @kind, line, row_gap: 5)
}

// The same template, with that many digits typed in place of each page number.
fn with_digits(source: Str, digits: Size) -> Text {
  source.replace(`{page}`, "8".repeat(digits)).replace(`{pages}`, "8".repeat(digits))
}

// A figure that's too wide has no part in this.
fn page_count(source: Str, statement: Statement) -> Int {
  measures = measures_of(template_of([source]), statement, 1)
  paginate(measures.blocks, [], measures.room, statement.opening).size catch _ { 0 }
}

fn settled_digits(source: Str, statement: Statement) -> Size {
  if page_count(with_digits(source, 1), statement) <= 9 { return 1 }
  if page_count(with_digits(source, 2), statement) <= 99 { 2 } else { 3 }
}

type Verdict = laid_out(List<Page>) | too_narrow(List<Misfit>) | too_tall

fn verdict(source: Str, statement: Statement) -> Verdict {
  :laid_out(lay_out(template_of([source]), statement).pages) catch failure {
    match failure {
      TooNarrow(found) => :too_narrow(found.misfits)
      else => :too_tall
    }
  }
}

test "page numbers take just the room of the digits that their statement needs" (
  line: NumberedLine,
  extra: u8,
) {
  source = line.source()

  // A page holds two or three rows, so these are on either side of 9 pages and of 99.
  for rows in [1, 18, 27, 198, 297] {
    statement = plain_statement(rows + extra % 2)
    found = verdict(source, statement)
    expect found == verdict(with_digits(source, settled_digits(source, statement)), statement)
    if found is not :laid_out(_) { continue }

    template = template_of([source])
    for page in print_pages(template, statement, lay_out(template, statement)) {
      used = page.bands.sum(band => band.lines.sum(it => it.style.scale))
      expect page.spare_lines >= 0 and used + page.spare_lines == 20
    }
  }
}

test "a page footer of 63 characters fits on a line of 64" {
  wording = "Harrow & Finch Ltd, registered in England, 01234567"
  source = example_source.replace("Harrow & Finch Ltd", wording)
  expect printed_lines(source, 56, :page_footer)
    == ["", "{wording}  Page 1 of 2", "", "{wording}  Page 2 of 2"]
}

test "page numbers take a second digit's room only in a statement of over nine pages" {
  foot = `Harrow & Finch Ltd >> Page {page} of {pages}`
  source = "[page]\nlines = 10\nwidth = 30\n{smallest_source}\n[page footer]\n{foot}"
  expect printed_lines(source, 65, :page_footer)
    == List.filled_by(9, at => "Harrow & Finch Ltd Page {at + 1} of 9")

  wrapped = printed_lines(source, 66, :page_footer)
  expect wrapped.size == 22 and wrapped.chunks(2).all(lines => lines[1] == "Ltd")
}

// A fourth digit would wrap the page's foot, and push it off the paper.
test "a statement can have 999 pages, and no more" {
  source = small_source.replace(`Page {page} of {pages}`, "{"x".repeat(26)} \{pages}")
  full_page = "\n[notice]\n.\n.\n.\n."
  expect problem_with(source + full_page.repeat(999)) == "none"
  expect problem_with(source + full_page.repeat(1000))
    == "0: A statement would have more than 999 pages"
}
