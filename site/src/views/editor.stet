// The template's text, and what's wrong with it.
import browser
import extra/code_view { CodeField, Mark }
import widgets/shortcuts
import ../history { History }
import ../saved
import ../template/parse { as_read }
import ../template/template { Problem }
import ../versions
import ../workspace

var typed = saved.draft
var edits = History(saved.draft)

// The draft can also be replaced from elsewhere, such as another tab, and that can't be undone.
task follow_draft {
  restart on saved.draft

  if saved.draft == @typed { return }
  @typed = saved.draft
  @edits = History(saved.draft)
}

pub view Editor() {
  live marks = names_in(@typed)

  task watch_caret { document.on_selectionchange(_ => follow_caret()) }

  <div class="source">
    <div class="layers">
      <CodeField
        id="source"
        aria-label="Template"
        marks={@marks}
        value={edit @typed}
        on.input={hear_input(browser.event_of(event.handle)?.as<InputEvent>())}
        on.compositionend={record_edit(is_typing: true)}
      />
      if workspace.selected_lines is some((first, last)) {
        <Stripe id="selected-band" first={first} last={last}/>
      }
      for at, problem in versions.draft_problems key at {
        if problem.line is some(line) {
          <Stripe id="problem-{line}" first={line} last={line} is_wrong={true}/>
        }
      }
    </div>
  </div>
  if not versions.draft_problems.is_empty() {
    <div class="problems" role="alert">
      <ul>
        for at, problem in versions.draft_problems key at { <ProblemItem problem={problem}/> }
      </ul>
      <small>"The pages and the counts are from the last template that worked."</small>
    </div>
  }
}

// Tints some lines. The id is on its left edge, so that scrolling to it shows where they start.
view Stripe(id: HtmlName, first: Int, last: Int, is_wrong: Bool = false) {
  <div class="stripe" class.wrong={is_wrong} style.--first={first} style.--last={last}>
    <div id={id} class="edge"></div>
  </div>
}

view ProblemItem(problem: Problem) {
  <li>
    if problem.line is some(line) {
      <button class="link" on.click={go_to_problem(line)}>"Line {line}"</button>
      " "
    }
    {problem.message}
  </li>
}

// The names of bands and fields, which are tinted to set them apart from the wording.
fn names_in(source: Str) -> List<Mark> {
  var marks = List<Mark>()
  for index, written in source.lines() {
    text = as_read(written) else continue
    is_band = text.starts_with("[") and text.ends_with("]")
    var opened: Size? = none
    for at, byte in written.bytes {
      if byte == '{' or (is_band and byte == '[' and at == written.find('[')) { opened = at }
      if (byte == '}' or (is_band and byte == ']')) and opened.take() is some(start) {
        marks.push(Mark { line: index + 1, start, end: at + 1 })
      }
    }
  }

  marks
}

// As in a browser, the keys for Undo and Redo work even when the editor doesn't have the focus.
pub fn hear_key(key: KeyEvent) {
  keys = shortcuts.keys_of(key) else return
  if keys is not ("mod+z" | "mod+shift+z" | "mod+y") { return }
  key.prevent_default()
  take_step(is_undo: keys == "mod+z")
}

fn hear_input(input: InputEvent?) {
  kind = input?.input_type else ""

  // These come from the browser's menus, and the text that it has made is dropped.
  if kind is "historyUndo" | "historyRedo" {
    @typed = @edits.text()
    take_step(is_undo: kind == "historyUndo")
    return
  }

  // What an input method composes is one edit, which is noted when it ends.
  if input?.is_composing != true {
    record_edit(is_typing: kind is "insertText" | "insertLineBreak")
  }

  saved.set_draft(@typed)
  follow_caret()
}

fn record_edit(is_typing: Bool) {
  field = source_field() else return
  after_caret = String.slice(field.value, field.selection_end, field.text_length)
  @edits.record(@typed, after_caret.size, is_typing)
}

// The draft is left alone while it's hidden, or behind a dialog.
fn take_step(is_undo: Bool) {
  if workspace.version != :draft or document.query_selector(":modal") is not none { return }
  before_caret = (if is_undo { @edits.undo() } else { @edits.redo() }) else return
  @typed = @edits.text()
  saved.set_draft(@typed)
  show_caret_after(before_caret)
}

action show_caret_after(before: Text) {
  restart if running

  await next_draw()
  field = source_field() else return
  caret = String.length(before)
  field.set_selection_range(caret, caret)

  // A browser only scrolls to the caret when its field gains the focus.
  field.blur()
  field.focus()
}

fn source_field() -> HTMLTextAreaElement? {
  document.get_element_by_id("source")?.as<HTMLTextAreaElement>()
}

// Selects the band that the caret is in, if the editor has the focus.
fn follow_caret() {
  field = document.active_element?.as<HTMLTextAreaElement>() else return
  before = String.slice(field.value, 0, field.selection_start)
  workspace.select_line(before.bytes.count(byte => byte == '\n') + 1)
}

fn go_to_problem(line: Size) {
  workspace.select_line(line)
  workspace.put_caret_on(line)
  Window.scroll_into_view("problem-{line}")
}
