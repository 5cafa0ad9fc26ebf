// Breaks text into lines of a given width.
import unicode { char_width, display_width }
import ./template { Field }

// A sum of money, which takes the bytes `start..end` of some text, and `width` places on a line.
pub data Figure { field: Field, start: Int, end: Int, width: Int }

// The bytes `start..end` of some text.
data Span { start: Int, end: Int }

// Unlike unicode/wrapping, this keeps the runs of spaces that a designer lines things up with, and
// splits a word that's wider than a line, so that nothing runs off the page. It never splits one of
// the `figures`, so the caller has to refuse any that's wider than a line.
pub fn wrap(text: Str, width: Int, figures: [Figure] = []) -> List<Text> {
  proved require are_figures_of(figures, text)

  // Nothing but spaces is lost, and nothing is added or moved.
  claim result.flat_map(line => without_spaces(line)) == without_spaces(text)
  claim result.size > 0

  // So what's claimed of the spans is true of the lines.
  claim result.map(line => line.bytes)
    == line_spans(text, width, figures).map(span => span.of(text))

  spans = line_spans(text, width, figures)
  lines = spans.map(line => Text(text[line.start..line.end]))
  proof flat_map_same(
    lines,
    line => without_spaces(line),
    spans,
    line => without_spaces(line.of(text)),
  )
  lines
}

fn line_spans(text: Str, width: Int, figures: [Figure]) -> List<Span> {
  proved require are_figures_of(figures, text)
  claim result.size > 0 and ink(result, text) == without_spaces(text)
  claim every line in result { line.is_narrow(text, width, figures) }
  claim every line in result { line.keeps_whole(figures) }

  if fits(text, 0, text.size, width) { return [Span { start: 0, end: text.size }] }

  var lines = List<Span>(), line = Span { start: 0, end: 0 }, next_start = 0
  for letters in text.split(' ') {
    invariant line.end <= next_start <= text.size + 1
    invariant _rest.remaining()
      == if next_start > text.size { [] } else { text.bytes[next_start..].parts(' ') }
    invariant next_start == 0 or next_start > text.size or text[next_start - 1] == ' '
    invariant line.is_narrow(text, width, figures) and line.keeps_whole(figures)
    invariant every it in lines {
      it.is_narrow(text, width, figures) and it.keeps_whole(figures)
    }

    invariant ink(lines + [line], text) == without_spaces(text.bytes[..min(next_start, text.size)])
    invariant without_spaces(text.bytes[line.end..min(next_start, text.size)]) == []

    word = Span { start: next_start, end: next_start + letters.size }
    prove word.is_in(text) and (word.end == text.size or text[word.end] == ' ')
    prove word.keeps_whole(figures)
    next_start = word.end + 1
    proof joins(text, 0, word.start, word.end)
    proof joins(text, 0, word.end, min(next_start, text.size))
    prove without_spaces(text.bytes[word.end..min(next_start, text.size)]) == []
    proof joins(text, line.end, word.start, min(next_start, text.size))
    if letters.is_empty() { continue }
    if fits(text, line.start, word.end, width) {
      proof joins(text, line.start, line.end, word.start)
      proof joins(text, line.start, word.start, word.end)
      line.end = word.end
    } else {
      if line.start < line.end { lines.push(line) }
      line = split_word(edit lines, text, word, width, figures)
    }
  }

  lines.push(line)
  lines
}

// Starts `word` on a new line. Adds the lines that it fills, and returns the one that it ends on.
fn split_word(
  edit lines: List<Span>,
  text: Str,
  word: Span,
  width: Int,
  figures: [Figure],
) -> Span {
  proved require are_figures_of(figures, text) and word.is_in(text) and word.keeps_whole(figures)
  proved require every it in lines {
    it.is_narrow(text, width, figures) and it.keeps_whole(figures)
  }

  claim every it in lines {
    it.is_narrow(text, width, figures) and it.keeps_whole(figures)
  }

  claim result.is_narrow(text, width, figures) and result.keeps_whole(figures)
  claim result.end == word.end and ink(lines + [result], text) == ink(old lines + [word], text)

  if fits(text, word.start, word.end, width) { return word }

  var line = Span { start: word.start, end: word.start }
  for at in word.start + 1..word.end + 1 {
    invariant word.start <= line.start <= line.end < at and (at <= word.end or line.end == word.end)
    invariant every it in line.end + 1..at { not is_split_point(text, it, figures) }
    invariant line.is_narrow(text, width, figures) and line.keeps_whole(figures)
    invariant every it in lines {
      it.is_narrow(text, width, figures) and it.keeps_whole(figures)
    }

    invariant ink(lines, text)
      == ink(old lines, text) + without_spaces(text.bytes[word.start..line.start])

    if at < word.end and (not starts_letter(text, at) or is_in_figure(at, figures)) { continue }
    if line.start < line.end and not fits(text, line.start, at, width) {
      proof joins(text, word.start, line.start, line.end)
      lines.push(line)
      line.start = line.end
    }

    line.end = at
  }

  proof joins(text, word.start, line.start, line.end)
  line
}

// A line is measured whole, since an emoji's width isn't the sum of its characters' widths. That's
// seldom needed, since no text takes more places than it has bytes.
fn fits(text: Str, start: Int, end: Int, width: Int) -> Bool {
  end - start <= width or display_width(text[start..end]) <= width
}

// A character that takes no room, such as an accent, is part of the letter before it.
fn starts_letter(text: Str, at: Int) -> Bool {
  var rest = text.slice(at, text.size) else return false
  char_width(rest.next_char() else return false) > 0
}

fn is_in_figure(at: Int, figures: [Figure]) -> Bool {
  claim if are_in_order(figures) { result == cuts_figure(at, figures) }

  figures.get(figures.partition_point(it => it.end <= at)) is some(figure) and figure.start < at
}

// Each figure is within one word of `text`.
pub spec fn are_figures_of(figures: [Figure], text: [u8]) -> Bool {
  are_in_order(figures) and every figure in figures {
    0 <= figure.start
      and figure.end <= text.size
      and every at in figure.start..figure.end { text[at] != ' ' }
  }
}

spec fn are_in_order(figures: [Figure]) -> Bool {
  every later, figure in figures {
    figure.start <= figure.end
      and every earlier in 0..later { figures[earlier].end <= figure.start }
  }
}

// Whether a break just before the byte `at` would cut a figure in two.
spec fn cuts_figure(at: Int, figures: [Figure]) -> Bool {
  any figure in figures { figure.start < at < figure.end }
}

spec fn Span.keeps_whole(self, figures: [Figure]) -> Bool {
  not cuts_figure(@start, figures) and not cuts_figure(@end, figures)
}

spec fn is_split_point(text: Str, at: Int, figures: [Figure]) -> Bool {
  0 <= at <= text.size and starts_letter(text, at) and not cuts_figure(at, figures)
}

// A line is within the width, unless it's just one letter or one figure.
spec fn Span.is_narrow(self, text: Str, width: Int, figures: [Figure]) -> Bool {
  if not @is_in(text) { return false }
  @end - @start <= width
    or (text.slice(@start, @end) is some(line) and display_width(line) <= width)
    or every at in @start + 1..@end { not is_split_point(text, at, figures) }
}

spec fn Span.is_in(self, text: [u8]) -> Bool { 0 <= @start <= @end <= text.size }

spec fn Span.of(self, text: [u8]) -> [u8] {
  if @is_in(text) { text[@start..@end] } else { [] }
}

spec fn without_spaces(text: [u8]) -> [u8] { text.filter(byte => byte != ' ') }

// All that the lines print of `text`.
spec fn ink(lines: [Span], text: [u8]) -> [u8] {
  lines.flat_map(line => without_spaces(line.of(text)))
}

proof fn joins(text: [u8], start: Int, middle: Int, end: Int) {
  require 0 <= start <= middle <= end <= text.size
  claim without_spaces(text[start..end])
    == without_spaces(text[start..middle]) + without_spaces(text[middle..end])
}
