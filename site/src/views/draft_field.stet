// The field that the draft is typed in, with its Undo and Redo.
//
// The draft is `saved.draft`. The field needs a var of its own, `typed`, and `edits` has the texts
// that Undo and Redo can give. A change starts at one of the three, and one function passes it on
// to the other two:
//
// - Typing changes `typed`, and `hear_input` passes it on.
// - Undo and Redo change `edits`, and `take_step` passes it on.
// - Discard, Open and the like, or another tab, change `saved.draft`, and `follow_draft` passes it
//   on.
//
// So they have the same text, except that `edits` waits for an input method to finish composing.
import browser
import extra/code_view { CodeField }
import ../caret
import ../history { History }
import ../saved
import ../workspace
import ./tints { names_in }

var typed = saved.draft
var edits = History(saved.draft)

pub view DraftField() {
  live marks = names_in(@typed)

  task watch_caret {
    document.on_selectionchange(_ => workspace.select_band_at_caret())
  }

  <CodeField
    id={caret.field_id}
    aria-label="Template"
    marks={@marks}
    value={edit @typed}
    on.input={hear_input(browser.event_of(event.handle)?.as<InputEvent>())}
    on.compositionend={record_edit(is_typing: true)}
  />
}

fn hear_input(input: InputEvent?) {
  kind = input?.input_type else ""

  // These come from the browser's menus, and the text that it has made is dropped.
  if kind is "historyUndo" | "historyRedo" {
    @typed = @edits.text()
    take_step(is_undo: kind == "historyUndo")
    return
  }

  // What an input method composes is one edit, which is noted when it ends.
  if input?.is_composing != true {
    record_edit(is_typing: kind is "insertText" | "insertLineBreak")
  }

  saved.set_draft(@typed)
  workspace.select_band_at_caret()
}

fn record_edit(is_typing: Bool) {
  @edits.record(@typed, caret.bytes_after() else return, is_typing)
}

// The draft is left alone while it's hidden, or behind a dialog.
pub fn take_step(is_undo: Bool) {
  if workspace.version != :draft or document.query_selector(":modal") is not none { return }
  before_caret = (if is_undo { @edits.undo() } else { @edits.redo() }) else return
  @typed = @edits.text()
  saved.set_draft(@typed)
  caret.show_after(before_caret)
}

// Replacing the draft can't be undone, so the history starts afresh.
task follow_draft {
  restart on saved.draft

  if saved.draft == @typed { return }
  @typed = saved.draft
  @edits = History(saved.draft)
}
