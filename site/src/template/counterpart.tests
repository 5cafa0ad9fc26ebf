import ./parse { parse }

type Word = due | paid | thanks
type Notice = List<Word> where it.size <= 4
type Notices = List<Notice> where it.size <= 8

fn with_notices(notices: [Notice]) -> Template {
  parse(notices.map(lines => "[notice]\n{lines.map(it => it.name).join("\n")}").join("\n")).template
}

test "with no edits each notice is itself, even among others just like it" (notices: Notices) {
  template = with_notices(notices)
  for at in 0..notices.size {
    expect counterpart(template.name_of(at), template, template) == template.name_of(at)
  }
}

test "a notice that's wholly rewritten is known by its place" {
  second = BandName { kind: :notice, nth: 1 }
  (before, after) = (with_notices([[:due], [:paid]]), with_notices([[:due], [:thanks]]))
  expect counterpart(second, before, after) == second
}
