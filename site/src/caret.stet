// Reads and moves the caret in the draft's text field.
import browser
import ./saved

pub const field_id: HtmlName = "source"

// The line that the caret is on, if the field has the focus.
pub fn current_line() -> Int? {
  focused = try document.active_element?.as<HTMLTextAreaElement>()
  String.slice(focused.value, 0, focused.selection_start).bytes.count(byte => byte == '\n') + 1
}

pub fn bytes_after() -> Size? {
  field = try find_field()
  String.slice(field.value, field.selection_end, field.text_length).size
}

pub fn put_at_end_of(line: Int) {
  lines = saved.draft.lines()
  Window.place_caret(field_id, lines[..min(line, lines.size)].join("\n"))
  Window.focus(field_id)
}

// Waits for the field to show a new text, which starts with `before`, and scrolls to the caret.
pub action show_after(before: Text) {
  restart if running

  await next_draw()
  field = find_field() else return
  place = String.length(before)
  field.set_selection_range(place, place)

  // A browser only scrolls to the caret when its field gains the focus.
  field.blur()
  field.focus()
}

fn find_field() -> HTMLTextAreaElement? {
  document.get_element_by_id(field_id)?.as<HTMLTextAreaElement>()
}
