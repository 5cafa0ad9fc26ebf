import ../helpers { plain_statement, small_source, statement_of, template_of }
import ./flow { Part }

fn parts_by_page(more_bands: Str, statement: Statement) -> List<List<Part>> {
  layout = lay_out(template_of([small_source, more_bands]), statement)
  layout.pages.map(page => page.blocks.map(block => block.part))
}

test "five rows fill a page, and a sixth needs another" {
  expect parts_by_page("", plain_statement(5)).size == 1
  expect parts_by_page("", plain_statement(6))[1] == [:subtotal(5), :footer]
}

test "a heading that would end a page moves to the next" {
  statement = statement_of(0, [("A", 1), ("A", 1), ("A", 1), ("A", 1), ("B", 1)])
  layout = lay_out(template_of([small_source]), statement)
  expect layout.pages[1].blocks[0].part == :heading(4)
  expect (layout.spare_lines(0), layout.spare_lines(1)) == (1, 3)
}

test "only an overdue account gets the overdue notice" {
  bands = "[overdue notice]\nPay up\n[notice]\nThank you"
  overdue = Statement { ..plain_statement(0), is_overdue: true }
  expect parts_by_page(bands, plain_statement(0)) == [[:notice(10), :footer]]
  expect parts_by_page(bands, overdue) == [[:notice(9), :notice(10), :footer]]
}

test "one more word in a notice can add a page" {
  notice = "[notice]\nWe are closed on bank holidays"
  expect parts_by_page(notice, plain_statement(4)).size == 1
  expect parts_by_page("{notice} too", plain_statement(4)).size == 2
}
