// A template that has been read: the size of its page, and its bands.
import ../rules/sheets { Sides }

// What a band or a field is about. Each scope can also use the fields of those before it.
pub type Scope = statement | group | row

pub table BandKind | label: Str        | scope: Scope | printed: Str {
  first_header     | "first header"    | :statement   | "At the top of page 1, in place of the header"
  header           | "header"          | :statement   | "At the top of each page"
  brought          | "brought forward" | :statement   | "Under the header, from page 2 on"
  group            | "group"           | :group       | "Over a group, and always with its first row"
  continued        | "group continued" | :group       | "Over rows that run on to a new page. Without it, the group band repeats"
  row              | "row"             | :row         | "Once for each row"
  subtotal         | "subtotal"        | :group       | "After a group's last row"
  carried          | "carried forward" | :statement   | "At the bottom of every page but the last"
  notice           | "notice"          | :statement   | "After the rows. There can be several"
  overdue_notice   | "overdue notice"  | :statement   | "A notice that only overdue accounts get"
  optional_notice  | "optional notice" | :statement   | "A notice that's only printed where it's free. There can be several"
  footer           | "footer"          | :statement   | "Once, at the end of the statement"
  page_footer      | "page footer"     | :statement   | "At the very bottom of each page"
}

pub table Field | scope: Scope | meaning: Str {
  customer      | :statement   | "The customer's name"
  street        | :statement   | "Their street"
  town          | :statement   | "Their town and postcode"
  account       | :statement   | "Their account number"
  opening       | :statement   | "The balance before the first row"
  closing       | :statement   | "The balance after the last row"
  balance       | :statement   | "The running balance at this point"
  page_total    | :statement   | "The sum of the rows on this page"
  page          | :statement   | "This page's number"
  pages         | :statement   | "The number of pages"
  group         | :group       | "The group's name"
  subtotal      | :group       | "The sum of the whole group"
  date          | :row         | "The row's date"
  reference     | :row         | "Its reference number"
  description   | :row         | "What it's for"
  amount        | :row         | "Its amount"
}

// A title's letters are twice as wide and twice as tall as the others.
pub table Style | scale: Size {
  plain         | 1
  bold          | 1
  bar           | 1
  title         | 2
  rule          | 1
  tear_off      | 1
}

pub type Piece = words(Text) | field(Field)
pub type Phrase = List<Piece>

pub type Content = across(left: Phrase, right: Phrase) | in_columns(List<Phrase>)

// `number` says where the line is in the template's text, and counts from 1.
pub data Line { style: Style = :plain, content: Content = :across([], []), number: Size = 0 }

// `first_line` and `last_line` say where the band is defined, and count from 1.
pub data Band { kind: BandKind, first_line: Size, last_line: Size, lines: List<Line> = [] }

pub data Column { width: Int, is_right_aligned: Bool = false }

// How many rows each of these bands holds on its own page.
pub data KeptRows { heading: Size = 1, subtotal: Size = 0, footer: Size = 0 }

// Every character takes the same room, as on a line printer, so widths are in characters.
pub data Paper {
  lines: Int = 54,
  width: Int = 64,
  sides: Sides = :both,
  columns: List<Column> = [],
  kept: KeptRows = KeptRows {},
}

pub data Template { paper: Paper = Paper {}, bands: List<Band> = [] }

// A mistake in a template. `line` is none if it's about something that's missing.
pub data Problem { line: Size?, message: Text }

pub fn BandKind.is_notice(self) -> Bool { self is :notice | :overdue_notice | :optional_notice }

pub fn BandKind.can_use(self, field: Field) -> Bool { Int(field.scope) <= Int(@scope) }

// A figure is a sum of money, which is never broken between lines.
pub fn Field.is_figure(self) -> Bool {
  self is :amount | :balance | :page_total | :subtotal | :opening | :closing
}

pub fn Band.uses(self, field: Field) -> Bool {
  claim if result { @lines.size > 0 }

  @lines.any(line => match line.content {
    :across(left, right) => left.has(:field(field)) or right.has(:field(field))
    :in_columns(cells) => cells.any(cell => cell.has(:field(field)))
  })
}

// The start of the first line that has any wording, with each field as it's typed.
pub fn Band.first_words(self) -> Text? {
  for line in @lines {
    phrases: List<Phrase> = match line.content {
      :across(left, right) => [left, right]
      :in_columns(cells) => cells
    }

    wording = phrases.map(as_typed).join(" ")
    words = wording.words().list()
    if words.size > most_first_words { return "{words[..most_first_words].join(" ")}…" }
    if not words.is_empty() { return words.join(" ") }
  }

  none
}

const most_first_words = 6

fn as_typed(phrase: Phrase) -> Text {
  phrase
    .map(piece => match piece {
      :words(words) => words
      :field(field) => "\{{field.name}}"
    })
    .join("")
}

// Where the bands of one kind are, in order.
pub fn Template.positions_of(self, kind: BandKind) -> List<Int> {
  claim every at: Int { result.has(at) == (@bands.get(at)?.kind == kind) }

  var found = List<Int>()
  for at, band in @bands {
    if band.kind == kind { found.push(at) }
  }

  found
}

// The position of the band that's printed for `kind`, which may be one that stands in for it.
pub fn Template.band_for(self, kind: BandKind) -> Int? {
  if @bands.find_where(band => band.kind == kind) is some(found) { return found }
  match kind {
    :first_header => @bands.find_where(band => band.kind == :header)
    :continued => @bands.find_where(band => band.kind == :group)
    else => none
  }
}

// Whether a row's amount and a carried total will be seen.
pub spec fn Template.prints_its_sums(self) -> Bool {
  @prints(:row, :amount) and @prints(:brought, :balance) and @prints(:carried, :balance)
}

spec fn Template.prints(self, kind: BandKind, field: Field) -> Bool {
  @band_for(kind) is some(at) and @bands[at].uses(field)
}

// Names a band in a way that outlasts edits to other bands. `nth` tells notices apart.
pub data BandName { kind: BandKind, nth: Int = 0 }

pub fn Template.name_of(self, position: Int) -> BandName {
  kind = @bands[position].kind
  BandName { kind, nth: @bands[..position].count(band => band.kind == kind) }
}

pub fn Template.position_of(self, name: BandName) -> Int? { @positions_of(name.kind).get(name.nth) }

pub fn Template.band_at_line(self, line: Int) -> BandName? {
  @name_of(try @bands.find_where(band => band.first_line <= line <= band.last_line))
}

// The same template with a blank line added to the band at `position`.
pub fn Template.with_extra_line(self, position: Int) -> Template {
  var longer = copy self
  longer.bands[position].lines.push(Line {})
  longer
}
