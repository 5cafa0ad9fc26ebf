import unicode
import ../helpers { characters_of, statement_of }
import ../line_helpers { Place }
import ../rules/spots { BalanceRoom }
import ./parse { parse }
import ./parse_line { parse_line }

const sample = statement_of(10, [("Flour", 1), ("Dairy", 20), ("Dairy", 300), ("Flour", -4000)])

fn set(line: Str, spot: Spot = Spot { balance: 31, row: 1 }) -> List<Text> {
  template = parse("[page]\nwidth = 30\ncolumns = 5 * >10\n[row]\n{line}").template
  typeset(template.bands[0], template.paper, sample, spot).map(printed => printed.text)
}

test "each field has its own value" {
  expect set(`{customer}/{street}/{town}/{account}`) == ["Ada/1 Mill Lane/Leeds/A-7"]
  expect set(`{opening} {balance} {closing}`) == ["£10.00 £31.00 -£3,669.00"]
  expect set(`{date}/{reference}/{description}/{amount}`) == ["2 May/R2/Item 2/£20.00"]
  expect set(`{page} of {pages}`, spot: Spot { balance: 0, page: 2, pages: 13 }) == ["2 of 13"]
  returned = Spot { balance: 31, page_total: -1234.5, page_total_width: 12 }
  expect set(`({page_total})`, spot: returned) == ["(-£1,234.50)"]
}

test "a subtotal covers its whole group, and no other of the same name" {
  totals = List.filled_by(4, row => set(`{group} {subtotal}`, spot: Spot { balance: 0, row })[0])
  expect totals == ["Flour £1.00", "Dairy £320.00", "Dairy £320.00", "Flour -£4,000.00"]
}

test "a cell wraps within its column" {
  expect set(`| {date} | Strong white bread flour | {amount}`)
    == ["2 May Strong white      £20.00", "      bread flour"]
}

test "what follows >> is set to the right" {
  expect set(`>> {amount}`) == ["                        £20.00"]
  expect set(`Please pay all of this by Friday >> {amount}`)
    == ["Please pay all of this  £20.00", "by Friday"]
}

test "of two sides that both wrap, the right one gets the odd place" {
  expect set("{"l".repeat(20)} >> {"r".repeat(20)}")[0] == "{"l".repeat(14)} {"r".repeat(15)}"
}

test "a title has half the width and twice the height" {
  expect set("^ Your monthly statement") == ["Your monthly", "statement"]
  band = parse("[footer]\n^ Your monthly statement\n---").template.bands[0]
  var misfits = List<Misfit>()
  expect height_of(band, Paper { width: 30 }, sample, Spot { balance: 0 }, edit misfits) == 5
}

test "page numbers and a carried total can't change a band's height" {
  line = "{"x".repeat(each(0..45))} \{page}/\{pages} {each("", ">>")} \{balance}"
  short = Spot { balance: 0, balance_room: :widest, widest_balance: 10, page_digits: 3 }
  long = Spot { ..short, balance: -3669, page: 100, pages: 120 }
  expect set(line, spot: short).size == set(line, spot: long).size
}

test "a carried total that's part of a longer word can't change a band's height" {
  line = "{"x".repeat(each(15..35))}\{balance} {"x".repeat(each(15..31))}"
  short = Spot { balance: 0, balance_room: :widest, widest_balance: 10 }
  long = Spot { balance: -3669, balance_room: :widest, widest_balance: 10 }
  expect set(line, spot: short).size == set(line, spot: long).size
}

// The proof that no printed page overflows stops at this.
test "no page number, carried total or page's total changes a height, in any place on a line" {
  (field, gap) = (each(`{page}`, `{pages}`, `{balance}`, `{page_total}`), each("", " ", "円"))
  own = "{"x".repeat(each(0..31))}{gap}{field}{gap}x"
  line = each(Place.all).line(own, each("", "x x x x x"))
  (page_digits, most) = each((1, 9), (2, 99), (3, 999))
  short = Spot {
    balance: 0,
    balance_room: :widest,
    widest_balance: 10,
    page_total_width: 10,
    page_digits,
  }

  long = Spot { ..short, balance: -3669, page_total: -3669, page: most, pages: most }
  expect set(line, spot: short).size == set(line, spot: long).size
}

// Only its balance may be split from the room that's kept for it.
test "a page's total can't change the height of the first page's header" {
  own = "{"x".repeat(each(0..31))}{each("", " ")}\{page_total}{each("", " ")}x"
  line = each(Place.all).line(own, each("", "x x x x x"))
  short = Spot { balance: 0, balance_room: each(BalanceRoom.exact, :spare), page_total_width: 10 }
  expect set(line, spot: short).size == set(line, spot: Spot { ..short, page_total: -3669 }).size
}

test "a page number or a carried total keeps its width beside any character that's accepted" {
  set_time_limit(120s)
  short = Spot { balance: 0, balance_room: :widest, widest_balance: 10, page_digits: 3 }
  long = Spot { ..short, balance: -3669, page: 999 }
  for code in 0..0x11_0000 {
    mark = Char.of(code) else continue
    line = parse_line("{mark}\{page}{mark} {mark}\{balance}{mark}", :carried, 0) catch _ {
      continue
    }

    :across(phrase, _) = line.content else panic("there are no columns")
    expect display_width(fill(phrase, sample, short).text)
      == display_width(fill(phrase, sample, long).text)
  }
}

test "a page's total and its room change nothing in a band that doesn't use it" {
  field = each(Field.all.filter(it => it != :page_total))
  line = each(Place.all).line("{"x".repeat(each(0, 9, 25))}\{{field.name}}", `{balance}`)
  template = parse("[page]\nwidth = 30\ncolumns = 5 * >10\n[row]\n{line}").template
  (band, paper) = (template.bands[0], template.paper)
  spot = Spot { balance: 31, balance_room: each(BalanceRoom.all), widest_balance: 10, row: 1 }
  totalled = Spot { ..spot, page_total: -3669, page_total_width: 40 }
  expect typeset(band, paper, sample, totalled) == typeset(band, paper, sample, spot)

  var found = List<Misfit>(), expected = List<Misfit>()
  expect height_of(band, paper, sample, totalled, edit found)
    == height_of(band, paper, sample, spot, edit expected)
  expect found == expected
}

test "a long word is split around its figures, and anywhere else as before" {
  pad = "x".repeat(29)
  expect set("{pad}\{closing}.") == [pad, "-£3,669.00."]
  expect set("{pad}£5.00") == ["{pad}£", "5.00"]
  expect set(`| | | {closing}.`).map(it => Text(it.trim())) == ["-£3,669.00", "."]
  expect set(`| | | {opening}{amount}`).map(it => Text(it.trim())) == ["£10.00", "£20.00"]
}

// A browser sets a number in the direction of the last letter or direction mark before it, and
// with it all that's between them.
fn what_directs_figure(line: Str) -> Char? {
  line.cut_text("£").0.char_list().last_where(it => unicode.is_letter(it) or it == '\u{200e}')
}

test "a Hebrew word doesn't pull the figure after it out of its column" {
  expect what_directs_figure(set(`| | item | {amount}`)[0]) == 'm'
  expect what_directs_figure(set("| | \u{5d0} | \{amount}")[0]) != '\u{5d0}'
}

test "no right-to-left letter directs a figure in another cell or side" {
  script = each("Hebrew", "Arabic", "Syriac", "Thaana", "Nko", "Hanifi_Rohingya", "Adlam")
  place = each(Place.cell, :right, :title_right)
  for letter in characters_of(script).filter(unicode.is_letter) {
    expect what_directs_figure(set(place.line(`{amount}`, "a{letter}."))[0]) != letter
  }
}
