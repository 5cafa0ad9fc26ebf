// The editor's Undo and Redo, which only bring back whole texts. A browser's Undo replays an edit
// on whatever text is there by then, and so can make one that nobody wrote.
import extra/undo

// `tail` is the number of bytes that follow an edit, and so are the same on both sides of it. In a
// text that can be redone from, that's the edit which was made next.
data Snapshot { text: Text, tail: Size = 0 }

pub type History { now: Snapshot, steps: undo.History<Snapshot>, is_typing: Bool = false }

pub fn History.new(text: Str) -> History {
  History { now: Snapshot { text }, steps: undo.History<Snapshot>.new() }
}

pub fn History.text(self) -> Str { @now.text }

// Notes an edit that left `tail` bytes after the caret. An unbroken run of typing is one step.
pub fn History.record(edit self, text: Str, tail: Size, is_typing: Bool) {
  if text == @now.text { return }
  is_at_caret = tail == @now.tail and text.starts_with(@before(tail))
  if not (is_typing and @is_typing and is_at_caret) {
    @steps.record(Snapshot { text: @now.text, tail })
  }

  @now = Snapshot { text, tail }
  @is_typing = is_typing
}

// Returns what comes before the caret afterward, or none if there's nothing to undo.
pub fn History.undo(edit self) -> Text? {
  @is_typing = false
  if @steps.undo(edit @now) { @before(@now.tail) } else { none }
}

// The same, for Redo.
pub fn History.redo(edit self) -> Text? {
  tail = @now.tail
  if @steps.redo(edit @now) { @before(tail) } else { none }
}

// Indenting changes text after the caret too, so the tail of a shorter text may be all of it.
fn History.before(self, tail: Size) -> Str { @now.text.first_bytes(max(0, @now.text.size - tail)) }
