// Breaks text into lines of a given width.
import unicode { char_width, display_width }

// Unlike unicode/wrapping, this keeps the runs of spaces that a designer lines things up with, and
// splits a word that's wider than a line, so that nothing runs off the page.
pub fn wrap(text: Str, width: Int) -> List<Text> {
  if display_width(text) <= width { return [text] }

  var lines: List<Text> = [""], used = 0, gap = -1
  for word in text.split(' ') {
    gap += 1
    if word.is_empty() { continue }
    if used + gap + display_width(word) <= width {
      lines[lines.size - 1].add(" ".repeat(gap) + word)
      used += gap + display_width(word)
    } else {
      if used > 0 { lines.push("") }
      used = add_long_word(edit lines, word, width)
    }

    gap = 0
  }

  lines
}

// Starts on the last line, which is empty. Returns how much of the line that it ends on is used.
fn add_long_word(edit lines: List<Text>, word: Str, width: Int) -> Int {
  var used = 0
  for letter in word.chars {
    if used > 0 and used + char_width(letter) > width {
      lines.push("")
      used = 0
    }

    lines[lines.size - 1].push_char(letter)
    used += char_width(letter)
  }

  used
}
