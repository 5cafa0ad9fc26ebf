fn tinted(source: Str) -> List<Text> {
  names_in(source).map(mark => Text(source.lines()[mark.line - 1][mark.start..mark.end]))
}

test "a field is tinted on any line but a comment" {
  expect tinted("[row]\n# \{page}\n#\t\{pages}\n#\n#1 \{town}\n#\{street}\n## \{account}\n#[row]")
    == ["[row]", `{town}`, `{street}`, `{account}`]
}

test "tinting reads hidden characters as the parser does" {
  expect tinted("[row]\u{a0}\n\u{ad}[foot\u{ad}er]\n\u{ad}# \{page}\n#\u{a0}\{town}")
    == ["[row]", "[foot\u{ad}er]", `{town}`]
}
