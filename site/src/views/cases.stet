// The awkward cases, each of which jumps to a sample that has it.
import ../estimate
import ../mailing/awkward { Case }
import ../workspace
import ./out_of_date { OutOfDate }

pub view AwkwardCases() {
  <section class.stale={workspace.is_count_stale}>
    <header>
      <h2>"Awkward cases"</h2>
      <OutOfDate is_stale={workspace.is_count_stale}/>
      <small>"Customers"</small>
    </header>
    <ul id="cases">
      for case in Case.all { <li><CaseButton case={case}/></li> }
    </ul>
    <small>"Click a case to see it, and again for the next."</small>
  </section>
}

view CaseButton(case: Case) {
  live found = workspace.samples_with(case)

  <button
    class="plain"
    data-case={case.name}
    disabled={@found.is_empty()}
    class.here={@found.has(workspace.sample.position())}
    on.click={workspace.jump_to(case)}
  >
    "{case.label} "
    <b>
      if workspace.count is none {
        "…"
      } else if @found.is_empty() {
        "none"
      } else {
        "{@found.sum(position => estimate.customers[position]).with_commas()}"
      }
    </b>
  </button>
}
