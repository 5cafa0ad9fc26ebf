expect wrap("", 5) == [""]
expect wrap("one two three", 7) == ["one two", "three"]
expect wrap("one two three", 6) == ["one", "two", "three"]
expect wrap("  a   b  cdef", 8) == ["  a   b", "cdef"]
expect wrap("a £1,234.56 b", 6) == ["a", "£1,234", ".56 b"]
expect wrap("日本語の文", 5) == ["日本", "語の", "文"]

test "no line is too wide, and only spaces are lost" (words: List<Text>, spare: u8) {
  (text, width) = (words.join(" "), 2 + Int(spare) % 30)
  lines = wrap(text, width)
  expect lines.all(line => display_width(line) <= width)
  expect lines.join("").replace(" ", "") == text.replace(" ", "")
}
