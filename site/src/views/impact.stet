// What the draft would cost, compared with the approved template.
import extra/diff_view
import widgets/dialog
import widgets/toasts
import ../estimate
import ../mailing/comparison { Difference }
import ../versions
import ./signed { signed_pounds, signed_sheets }

pub view Impact() {
  var is_reviewing = false
  live sheets = estimate.difference?.sheets else 0

  <section class="impact" class.worse={@sheets > 0} class.better={@sheets < 0}>
    <div role="status">
      if not versions.problems.is_empty() {
        <h2>"The draft can't be counted"</h2>
        <p>"Mend what's listed under it first."</p>
      } else if versions.draft == versions.approved {
        <h2>"No changes yet"</h2>
        <p>"Edit the draft to see what it would do to the mailing."</p>
      } else {
        baseline = if versions.is_example_standing_in { "example" } else { "approved template" }
        <h2>"The draft, against the {baseline}"</h2>
        <Summary/>
      }
    </div>
    if versions.draft != versions.approved {
      <button class="primary small" on.click={@is_reviewing = true}>"Review the change"</button>
    }
  </section>
  if @is_reviewing { <ReviewDialog on.close={@is_reviewing = false}/> }
}

view Summary() {
  if estimate.difference is some(change) {
    <Change change={change}/>
  } else {
    <p class="headline">"Counting…"</p>
  }
}

view Change(change: Difference) {
  <p class="headline">
    if change.sheets == 0 { "No extra sheets" } else { {signed_sheets(change.sheets)} }
  </p>
  <ul>
    if change.cost != 0 {
      <li>"Paper and postage " <b>{signed_pounds(change.cost)}</b></li>
    }
    <Count label="Statements with more sheets" count={change.gaining}/>
    <Count label="In a larger envelope" count={change.outgrowing}/>
    <Count label="Statements with fewer sheets" count={change.losing}/>
  </ul>
}

view Count(label: Str, count: Int) {
  if count > 0 { <li>"{label} " <b>{count.with_commas()}</b></li> }
}

view ReviewDialog(on.close) {
  fn approve() {
    if not versions.approve_draft() { return }
    toasts.show("Approved. Later drafts will be compared with this one.", kind: :success)
    on.close()
  }

  fn discard() {
    versions.discard_draft()
    on.close()
  }

  <dialog.Dialog class="review" aria-label="Review" on.close={on.close()}>
    <h2>"Review the change"</h2>
    <diff_view.Diff
      path="Template"
      before={versions.approved}
      after={versions.draft}
      layout={:inline}
    />
    if versions.is_example_standing_in {
      <p class="alert warning">
        "The approved template has a mistake, so the draft is counted against the example. Approving replaces the approved text."
      </p>
    }
    if versions.problems.is_empty() {
      <Summary/>
    } else {
      <p class="alert danger">"A draft that has mistakes can't be approved."</p>
    }
    <footer>
      <button class="danger" on.click={discard()}>"Discard the draft"</button>
      <button class="end" autofocus on.click={on.close()}>"Keep editing"</button>
      <button class="primary" disabled={not versions.is_draft_counted} on.click={approve()}>
        "Approve"
      </button>
    </footer>
  </dialog.Dialog>
}
