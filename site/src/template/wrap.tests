expect wrap("", 5) == [""]
expect wrap("one two three", 7) == ["one two", "three"]
expect wrap("one two three", 6) == ["one", "two", "three"]
expect wrap("  a   b  cdef", 8) == ["  a   b", "cdef"]
expect wrap("a £1,234.56 b", 6) == ["a", "£1,234", ".56 b"]
expect wrap("日本語の文", 5) == ["日本", "語の", "文"]

test "no line is too wide, and only spaces are lost" (words: List<Text>, spare: u8) {
  (text, width) = (words.join(" "), 2 + Int(spare) % 30)
  lines = wrap(text, width)
  expect lines.all(line => display_width(line) <= width)
  expect lines.join("").replace(" ", "") == text.replace(" ", "")
}

// The characters of a heart add up to one place and those of a family to six, but each takes two.
const heart = "❤\u{fe0f}"
const family = "👨\u{200d}👩\u{200d}👧"

expect wrap(heart.repeat(5), 5) == [heart.repeat(2), heart.repeat(2), heart]
expect wrap("xxxx{family}xx", 6) == ["xxxx{family}", "xx"]

// What a line never breaks inside.
table Unit     | text: Str    | width: Int {
  space        | " "          | 1
  letter       | "x"          | 1
  accented     | "e\u{301}"   | 1
  wide         | "円"         | 2
  emoji        | heart        | 2
  joined_emoji | family       | 2
  figure       | "£1.00"      | 5
  wide_figure  | "-£1,234.56" | 10
}

fn text_of(units: [Unit]) -> Text { units.map(unit => unit.text).join("") }

fn width_of(units: [Unit]) -> Int { units.sum(unit => unit.width) }

fn figures_of(units: [Unit]) -> List<Figure> {
  var figures = List<Figure>(), start = 0
  for unit in units {
    end = start + unit.text.size
    if unit is :figure | :wide_figure {
      figures.push(Figure { field: :amount, start, end, width: unit.width })
    }

    start = end
  }

  figures
}

fn wrap_plainly(units: [Unit], width: Int) -> List<Text> {
  if width_of(units) <= width { return [text_of(units)] }

  var lines = List<Text>(), line = List<Unit>(), rest = units
  while rest.find_where(unit => unit != :space) is some(start) {
    end = start + (rest[start..].find(:space) else (rest.size - start))
    if width_of(line + rest[..end]) <= width {
      line.extend(rest[..end])
    } else {
      for at, unit in rest[start..end] {
        if not line.is_empty() and (at == 0 or width_of(line) + unit.width > width) {
          lines.push(text_of(line))
          line.clear()
        }

        line.push(unit)
      }
    }

    rest = rest[end..]
  }

  lines + [text_of(line)]
}

test "it agrees with a plain model that counts whole units" (runs: List<(Unit, u8)>, spare: u8) {
  units = runs.flat_map(((unit, count)) => List.filled(1 + count % 4, unit))
  width = 2 + Int(spare) % 30
  expect display_width(text_of(units)) == width_of(units)
  expect wrap(text_of(units), width, figures: figures_of(units)) == wrap_plainly(units, width)
}

test "no text takes more places than it has bytes" (text: Text) {
  expect display_width(text) <= text.size
  for code in 0..128 { expect display_width("{Char(u8(code))}") <= 1 }
}
