import ../helpers { characters_of }
import ../line_helpers { Place }

fn mistake_in(text: Str, kind: BandKind) -> Text {
  _ = parse_line(text, kind, 2) catch mistake { return mistake.message }
  "none"
}

test "a line has a style, words and fields, and a part that's set to the right" {
  expect parse_line("* Dear \{customer}, >> \{ page }", :header, 0) == Line {
    style: :bold,
    content: :across([:words("Dear "), :field(:customer), :words(",")], [:field(:page)]),
  }
}

test "cells are trimmed, and a closing bar is optional" {
  expected = Line { content: :in_columns([[], [:field(:amount)]]) }
  expect parse_line("| | \{amount}", :row, 2) == expected
  expect parse_line("| | \{amount} |", :row, 2) == expected
}

test "rules and blank lines are whole lines" {
  expect parse_line("-----", :footer, 0).style == :rule
  expect parse_line("~~~", :footer, 0).style == :tear_off
  expect parse_line(".", :footer, 0) == Line {}
  expect parse_line("--- or not", :footer, 0).style == :plain
}

test "each mistake is explained" {
  expect mistake_in("\{nmae}", :row) == "There's no field called \{nmae}."
  expect mistake_in("\{amount", :row) == "This field has no closing }."
  expect mistake_in("\{amount}", :subtotal)
    == "\{amount} belongs to a row, so [subtotal] can't use it."
  expect mistake_in("\{group}", :notice) == "\{group} belongs to a group, so [notice] can't use it."
  expect mistake_in("| a | b | c", :row) == "This line has 3 cells, but [page] sets 2 columns."
  expect mistake_in("^ | a", :row) == "A title is too large to go in columns."
  expect mistake_in("\{group} \{customer}", :row) == "none"
}

test "a character that would be lost, or would widen a field, is a mistake" {
  expect mistake_in("a\u{e000}b", :notice)
    == "The character U+E000 can't be printed, so take it out."
  expect mistake_in("| | \{balance}\u{fe0f}\u{20e3}", :carried)
    == "Part of an emoji, U+FE0F, is hidden after \{balance}, so take it out."
  expect mistake_in("1\u{fe0f}\u{20e3} \{balance}❤\u{fe0f}", :carried) == "none"
}

test "a character that would print a sum backward, or push it off the line, is a mistake" {
  expect mistake_in("Pay \u{202e}\{closing}", :footer)
    == "The character U+202E can't be printed, so take it out."
  expect mistake_in("To\u{b}pay >> \{closing}", :footer)
    == "The character U+000B can't be printed, so take it out."
}

const left_to_right_mark = '\u{200e}'

test "no control, line separator or change of direction is accepted anywhere on a line" {
  kind = each("Control", "Line_Separator", "Paragraph_Separator", "Bidi_Control")
  place = each(Place.all)
  for hidden in characters_of(kind) {
    for line in [place.line("a{hidden}b", "c"), place.line("\{closing}{hidden}\{page}", "c")] {
      expect (mistake_in(line, :footer) == "none") == (hidden == left_to_right_mark)
    }
  }
}

test "the hidden characters that ordinary wording needs are accepted" {
  expect mistake_in("1\u{a0}May 👩\u{200d}👧 co\u{ad}op می\u{200c}شود", :notice) == "none"
}
