// Each edit is the text that it leaves, with a | at the caret.
fn after_edits(first: Str, edits: [(Str, Bool)]) -> History {
  var history = History(first)
  for (marked, is_typing) in edits {
    history.record(marked.replace("|", ""), (marked.cut('|').1 else "").size, is_typing)
  }

  history
}

fn History.marked(self, before: Str) -> Text { "{before}|{@text()[before.size..]}" }

fn History.undo_all(edit self) -> List<Text> {
  var seen = List<Text>()
  while @undo() is some(before) { seen.push(@marked(before)) }
  seen
}

fn History.redo_all(edit self) -> List<Text> {
  var seen = List<Text>()
  while @redo() is some(before) { seen.push(@marked(before)) }
  seen
}

test "a run of typing is one step, and the caret goes to where each step was made" {
  var history = after_edits("£ £", [("£a| £", true), ("£ab| £", true), ("£ab £c|", true)])
  expect history.undo_all() == ["£ab £|", "£| £"]
  expect history.redo_all() == ["£ab| £", "£ab £c|"]
}

test "a paste, a deletion or typing over a selection is a step of its own" {
  var history =
    after_edits("", [("a|", true), ("ab|", false), ("abc|", true), ("x|", true), ("|", false)])
  expect history.undo_all() == ["x|", "abc|", "ab|", "a|", "|"]
}

test "typing after an Undo starts a new step, and leaves nothing to redo" {
  var history = after_edits("", [("a|", false), ("ab|", true)])
  _ = history.undo()
  history.record("ac", 0, true)
  expect history.redo_all() == [] and history.undo_all() == ["a|", "|"]
}

type Step = write(text: Text, tail: u8, is_typing: Bool) | back | forward

test "it only gives texts that it had, and can go back to the first and return" (
  first: Text,
  steps: List<Step>,
) {
  var history = History(first), had: List<Text> = [first]
  for step in steps {
    match step {
      :write(text, tail, is_typing) => {
        history.record(text, min(Int(tail), text.size), is_typing)
        had.push(text)
        expect history.text() == text
      }
      :back => _ = history.undo()
      :forward => _ = history.redo()
    }

    expect had.has(history.text())
  }

  last = Text(history.text())
  undone = history.undo_all().size
  expect history.text() == first
  for _ in 0..undone { _ = history.redo() }
  expect history.text() == last
}
