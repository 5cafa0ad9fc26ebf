// Breaks text into lines of a given width.
import unicode { char_width, display_width }
import ./template { Field }

// A sum of money, which takes the bytes `start..end` of some text, and `width` places on a line.
pub data Figure { field: Field, start: Int, end: Int, width: Int }

// The bytes `start..end` of some text.
data Span { start: Int, end: Int }

// Unlike unicode/wrapping, this keeps the runs of spaces that a designer lines things up with, and
// splits a word that's wider than a line, so that nothing runs off the page. It never splits one of
// the `figures`, which are in order, so the caller has to refuse any that's wider than a line.
pub fn wrap(text: Str, width: Int, figures: [Figure] = []) -> List<Text> {
  line_spans(text, width, figures).map(line => Text(text[line.start..line.end]))
}

fn line_spans(text: Str, width: Int, figures: [Figure]) -> List<Span> {
  if fits(text, 0, text.size, width) { return [Span { start: 0, end: text.size }] }

  var lines = List<Span>(), line = Span { start: 0, end: 0 }, next_start = 0
  for letters in text.split(' ') {
    word = Span { start: next_start, end: next_start + letters.size }
    next_start = word.end + 1
    if letters.is_empty() { continue }
    if fits(text, line.start, word.end, width) {
      line.end = word.end
    } else {
      if line.start < line.end { lines.push(line) }
      line = split_word(edit lines, text, word, width, figures)
    }
  }

  lines.push(line)
  lines
}

// Starts `word` on a new line. Adds the lines that it fills, and returns the one that it ends on.
fn split_word(
  edit lines: List<Span>,
  text: Str,
  word: Span,
  width: Int,
  figures: [Figure],
) -> Span {
  if fits(text, word.start, word.end, width) { return word }

  var line = Span { start: word.start, end: word.start }
  for at in word.start + 1..word.end + 1 {
    if at < word.end and not can_split(text, at, figures) { continue }
    if line.start < line.end and not fits(text, line.start, at, width) {
      lines.push(line)
      line.start = line.end
    }

    line.end = at
  }

  line
}

// A line is measured whole, since an emoji's width isn't the sum of its characters' widths. That's
// seldom needed, since no text takes more places than it has bytes.
fn fits(text: Str, start: Int, end: Int, width: Int) -> Bool {
  end - start <= width or display_width(text[start..end]) <= width
}

// A character that takes no room, such as an accent, stays with the one before it.
fn can_split(text: Str, at: Int, figures: [Figure]) -> Bool {
  var rest = text.slice(at, text.size) else return false
  letter = rest.next_char() else return false
  char_width(letter) > 0 and not is_in_figure(at, figures)
}

fn is_in_figure(at: Int, figures: [Figure]) -> Bool {
  figures.get(figures.partition_point(it => it.end <= at)) is some(figure) and figure.start < at
}
