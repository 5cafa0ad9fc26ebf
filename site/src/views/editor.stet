// The template's text, and what's wrong with it.
import browser
import extra/code_view { CodeField, Mark }
import ../template/template { Problem }
import ../versions
import ../workspace

pub view Editor() {
  var typed = versions.draft
  live marks = names_in(@typed)

  // The draft can also be changed from elsewhere, such as another tab.
  task follow_draft {
    restart on versions.draft

    @typed = versions.draft
  }

  task watch_caret { document.on_selectionchange(_ => follow_caret()) }

  <div class="source">
    <div class="layers">
      <CodeField
        id="source"
        aria-label="Template"
        marks={@marks}
        value={edit @typed}
        on.input={
          versions.set_draft(@typed)
          follow_caret()
        }
      />
      if workspace.selected_lines is some((first, last)) {
        <Stripe id="selected-band" first={first} last={last}/>
      }
      for at, problem in versions.problems key at {
        if problem.line is some(line) {
          <Stripe id="problem-{line}" first={line} last={line} is_wrong={true}/>
        }
      }
    </div>
  </div>
  if not versions.problems.is_empty() {
    <div class="problems" role="alert">
      <ul>
        for at, problem in versions.problems key at { <ProblemItem problem={problem}/> }
      </ul>
      <small>"The pages and the counts are from the last template that worked."</small>
    </div>
  }
}

// Tints some lines. The id is on its left edge, so that scrolling to it shows where they start.
view Stripe(id: HtmlName, first: Int, last: Int, is_wrong: Bool = false) {
  <div class="stripe" class.wrong={is_wrong} style.--first={first} style.--last={last}>
    <div id={id} class="edge"></div>
  </div>
}

view ProblemItem(problem: Problem) {
  <li>
    if problem.line is some(line) {
      <button class="link" on.click={go_to_problem(line)}>"Line {line}"</button>
      " "
    }
    {problem.message}
  </li>
}

// The names of bands and fields, which are tinted to set them apart from the wording.
fn names_in(source: Str) -> List<Mark> {
  var marks = List<Mark>()
  for index, text in source.lines() {
    if text.starts_with("#") { continue }
    is_band = text.starts_with("[") and text.trim_end().ends_with("]")
    var opened: Size? = none
    for at, byte in text.bytes {
      if byte == '{' or (is_band and at == 0) { opened = at }
      if (byte == '}' or (is_band and byte == ']')) and opened.take() is some(start) {
        marks.push(Mark { line: index + 1, start, end: at + 1 })
      }
    }
  }

  marks
}

// Selects the band that the caret is in, if the editor has the focus.
fn follow_caret() {
  field = document.active_element?.as<HTMLTextAreaElement>() else return
  before = String.slice(field.value, 0, field.selection_start)
  workspace.select_line(before.bytes.count(byte => byte == '\n') + 1)
}

fn go_to_problem(line: Size) {
  workspace.select_line(line)
  workspace.put_caret_on(line)
  Window.scroll_into_view("problem-{line}")
}
