// What the draft would cost, compared with the approved template.
import extra/diff_view
import widgets/dialog
import widgets/toasts
import ../counter
import ../estimate
import ../mailing/comparison { Difference }
import ../mailing/samples { sample_count }
import ../saved
import ../versions
import ./out_of_date { OutOfDate }
import ./signed { signed_pounds, signed_sheets }

pub view Impact() {
  var is_reviewing = false
  live sheets = estimate.difference?.sheets else 0

  <section class="impact" class.worse={@sheets > 0} class.better={@sheets < 0}>
    <div role="status">
      if not versions.draft_problems.is_empty() {
        <h2>"The draft can't be counted"</h2>
        <p>"Mend what's listed under it first."</p>
      } else if saved.draft == saved.approved {
        <h2>"No changes yet"</h2>
        <p>"Edit the draft to see what it would do to the mailing."</p>
      } else {
        baseline = if versions.is_example_standing_in { "example" } else { "approved template" }
        <h2>"The draft, against the {baseline}"</h2>
        <Summary/>
      }
      if counter.is_stalled {
        <p>
          "Counting is held up, since part of the page couldn't be fetched. It will keep trying."
        </p>
      }
    </div>
    if saved.draft != saved.approved {
      <button class="primary small" on.click={@is_reviewing = true}>"Review the change"</button>
    }
  </section>
  if @is_reviewing { <ReviewDialog on.close={@is_reviewing = false}/> }
}

view Summary() {
  live is_stale = not versions.is_draft_counted

  // While the last draft to be counted is the approved one, there's no old change to show.
  live is_worth_showing = not @is_stale or versions.counted_draft != versions.baseline

  if @is_worth_showing and estimate.difference is some(change) {
    <div class.stale={@is_stale}><Change change={change}/></div>
    <p class="progress">
      <OutOfDate is_stale={@is_stale}/>
      if @is_stale {
        "Counting again…"
      } else {
        "Counted on all {sample_count.with_commas()} samples"
      }
    </p>
  } else {
    <p class="headline">"Counting…"</p>
  }
}

view Change(change: Difference) {
  <p class="headline">
    if change.sheets == 0 { "No extra sheets" } else { {signed_sheets(change.sheets)} }
  </p>
  <ul>
    if change.cost != 0 {
      <li>"Paper and postage " <b>{signed_pounds(change.cost)}</b></li>
    }
    <Statements label="Statements with more sheets" count={change.gaining}/>
    <Statements label="In a larger envelope" count={change.outgrowing}/>
    <Statements label="Statements with fewer sheets" count={change.losing}/>
  </ul>
}

view Statements(label: Str, count: Int) {
  if count > 0 { <li>"{label} " <b>{count.with_commas()}</b></li> }
}

view ReviewDialog(on.close) {
  fn approve() {
    if not versions.approve_draft() { return }
    toasts.show("Approved. Later drafts will be compared with this one.", kind: :success)
    on.close()
  }

  fn discard() {
    versions.discard_draft()
    on.close()
  }

  <dialog.Dialog class="review" aria-label="Review" on.close={on.close()}>
    <h2>"Review the change"</h2>
    <diff_view.Diff path="Template" before={saved.approved} after={saved.draft} layout={:inline}/>
    if versions.is_example_standing_in {
      <p class="alert warning">
        "The approved template has a mistake, so the draft is counted against the example. Approving replaces the approved text."
      </p>
    }
    if versions.draft_problems.is_empty() {
      <Summary/>
    } else {
      <p class="alert danger">"A draft that has mistakes can't be approved."</p>
    }
    <footer>
      <button class="danger" on.click={discard()}>"Discard the draft"</button>
      <button class="end" autofocus on.click={on.close()}>"Keep editing"</button>
      <button class="primary" disabled={not versions.is_draft_counted} on.click={approve()}>
        "Approve"
      </button>
    </footer>
  </dialog.Dialog>
}
