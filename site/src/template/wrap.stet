// Breaks text into lines of a given width.
import unicode { char_width, display_width }
import ./template { Field }

// A sum of money, which takes the bytes `start..end` of some text, and `width` places on a line.
pub data Figure { field: Field, start: Int, end: Int, width: Int }

// Unlike unicode/wrapping, this keeps the runs of spaces that a designer lines things up with, and
// splits a word that's wider than a line, so that nothing runs off the page. It never splits one of
// the `figures`, which are in order, so the caller has to refuse any that's wider than a line.
pub fn wrap(text: Str, width: Int, figures: [Figure] = []) -> List<Text> {
  if display_width(text) <= width { return [text] }

  var lines: List<Text> = [""], used = 0, gap = -1, next_start = 0
  for word in text.split(' ') {
    start = next_start
    next_start += word.size + 1
    gap += 1
    if word.is_empty() { continue }
    if used + gap + display_width(word) <= width {
      lines[lines.size - 1].add(" ".repeat(gap) + word)
      used += gap + display_width(word)
    } else {
      if used > 0 { lines.push("") }
      used = add_long_word(edit lines, word, start, figures, width)
    }

    gap = 0
  }

  lines
}

// Starts on the last line, which is empty. Returns how much of the line that it ends on is used.
fn add_long_word(
  edit lines: List<Text>,
  word: Str,
  start: Int,
  figures: [Figure],
  width: Int,
) -> Int {
  var used = 0, at = start
  for letter in word.chars {
    is_full = match figures.get(figures.partition_point(it => it.end <= at)) {
      some(figure) if figure.start <= at => at == figure.start and used + figure.width > width
      else => used + char_width(letter) > width
    }

    if used > 0 and is_full {
      lines.push("")
      used = 0
    }

    lines[lines.size - 1].push_char(letter)
    used += char_width(letter)
    at += letter.utf8_size()
  }

  used
}
