// The draft's text, with a stripe on the selected band, and what's wrong with it.
import ../caret
import ../template/template { Problem }
import ../versions
import ../workspace
import ./draft_field { DraftField }

pub view Editor() {
  <div class="source">
    <div class="layers">
      <DraftField/>
      if workspace.selected_lines is some((first, last)) {
        <Stripe id="selected-band" first={first} last={last}/>
      }
      for at, problem in versions.draft_problems key at {
        if problem.line is some(line) {
          <Stripe id="problem-{line}" first={line} last={line} is_wrong={true}/>
        }
      }
    </div>
  </div>
  if not versions.draft_problems.is_empty() {
    <div class="problems" role="alert">
      <ul>
        for at, problem in versions.draft_problems key at { <ProblemItem problem={problem}/> }
      </ul>
      <small>"The pages and the counts are from the last template that worked."</small>
    </div>
  }
}

// Tints some lines. The id is on its left edge, so that scrolling to it shows where they start.
view Stripe(id: HtmlName, first: Int, last: Int, is_wrong: Bool = false) {
  <div class="stripe" class.wrong={is_wrong} style.--first={first} style.--last={last}>
    <div id={id} class="edge"></div>
  </div>
}

view ProblemItem(problem: Problem) {
  <li>
    if problem.line is some(line) {
      <button class="link" on.click={go_to_problem(line)}>"Line {line}"</button>
      " "
    }
    {problem.message}
  </li>
}

fn go_to_problem(line: Size) {
  workspace.select_line(line)
  caret.put_at_end_of(line)
  Window.scroll_into_view("problem-{line}")
}
