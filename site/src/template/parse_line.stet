// Reads one line of a band.
import unicode { display_width }
import ./template { BandKind, Content, Field, Line, Phrase, Style }
import ./typeset { filler }

// The caller knows which line this is about.
pub data Mistake { message: Text }

const markers: List<(Text, Style)> = [("^ ", :title), ("* ", :bold), ("! ", :bar)]

pub fn parse_line(text: Str, kind: BandKind, most_cells: Int?) -> Line {
  if text == "." { return Line {} }
  if is_run_of(text, '-') { return Line { style: :rule } }
  if is_run_of(text, '~') { return Line { style: :tear_off } }

  for (marker, style) in markers {
    rest = text.strip_prefix(marker) else continue
    content = parse_content(rest, kind, most_cells)
    if style == :title and content is :in_columns(_) {
      fail Mistake { message: "A title is too large to go in columns." }
    }

    return Line { style, content }
  }

  Line { content: parse_content(text, kind, most_cells) }
}

fn is_run_of(text: Str, mark: u8) -> Bool {
  text.size >= 3 and text.bytes.all(byte => byte == mark)
}

fn parse_content(text: Str, kind: BandKind, most_cells: Int?) -> Content {
  if text.strip_prefix("|") is some(rest) {
    cells = (rest.strip_suffix("|") else rest).split('|').list()
    if most_cells is some(most) and cells.size > most {
      wanted = cells.size.with_noun("cell", "cells")
      found = most.with_noun("column", "columns")
      fail Mistake { message: "This line has {wanted}, but [page] sets {found}." }
    }

    return :in_columns(cells.map(cell => parse_phrase(cell.trim(), kind)))
  }

  (left, right) = text.cut_text(">>")
  :across(parse_phrase(left.trim_end(), kind), parse_phrase((right else "").trim(), kind))
}

fn parse_phrase(text: Str, kind: BandKind) -> Phrase {
  if text.char_list().first_where(is_unprintable) is some(hidden) {
    fail Mistake { message: "The character {code_of(hidden)} can't be printed, so take it out." }
  }

  var phrase: Phrase = [], rest = text
  loop {
    (words, opened) = rest.cut('{')
    if not words.is_empty() { phrase.push(:words(words)) }
    (name, after) = (opened else return phrase).cut('}')
    rest = after else fail Mistake { message: "This field has no closing }." }
    phrase.push(:field(parse_field(name.trim(), kind)))
    if rest.first_bytes(4).char_list().first() is some(next) and joins_digit(next) {
      fail Mistake {
        message: "Part of an emoji, {code_of(next)}, is hidden after \{{name}}, so take it out.",
      }
    }
  }
}

// The filler would vanish, a control is drawn wider than it measures, and a change of direction can
// turn a figure around. A left-to-right mark does no harm.
fn is_unprintable(letter: Char) -> Bool {
  "{letter}" == filler or (letter.is_unsafe_to_print() and letter != '\u{200e}')
}

// Such a character makes an emoji of a field's last digit, but not of the filler that may follow
// that. So the line's width would depend on the field's value.
fn joins_digit(next: Char) -> Bool { display_width("0{next}") != 1 + display_width("{next}") }

fn code_of(hidden: Char) -> Text { "U+{Int(hidden).hex(4).upper_ascii()}" }

fn parse_field(name: Str, kind: BandKind) -> Field {
  field = Field.from_name(name) else fail Mistake { message: "There's no field called \{{name}}." }
  if not kind.can_use(field) {
    fail Mistake {
      message: "\{{name}} belongs to a {field.scope.name}, so [{kind.label}] can't use it.",
    }
  }

  field
}
