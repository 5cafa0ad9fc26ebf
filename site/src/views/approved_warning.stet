// Says that the saved approved template can't be used, and offers its text for mending.
import ../saved
import ../versions
import ./file_buttons { replace_draft }

pub view ApprovedWarning() {
  problem = versions.approved_problems.first() else return
  place = if problem.line is some(line) { "Line {line}: " } else { "" }

  <div id="approved-warning" class="approved-warning" role="alert">
    <div>
      <h2>"The approved template has a mistake"</h2>
      <p>"{place}{problem.message}"</p>
      <p>
        "Its text is kept until you approve another. Meanwhile the draft is compared with the example, whose pages and counts are shown in its place."
      </p>
    </div>
    if saved.draft == saved.approved {
      <p>"The draft has the same text, so mend it there."</p>
    } else {
      <button class="small" on.click={await replace_draft(saved.approved)}>
        "Mend it as the draft"
      </button>
    }
  </div>
}
