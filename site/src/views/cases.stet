// The awkward cases, each of which jumps to a sample that has it.
import ../estimate
import ../mailing/awkward { Case, customers_with }
import ../workspace

pub view AwkwardCases() {
  <section>
    <header><h2>"Awkward cases"</h2><small>"Customers"</small></header>
    <ul id="cases">
      for case in Case.all { <li><CaseButton case={case}/></li> }
    </ul>
    <small>"Click a case to see it, and again for the next."</small>
  </section>
}

view CaseButton(case: Case) {
  live found = workspace.findings.filter(it => it.case == case)

  <button
    class="plain"
    data-case={case.name}
    disabled={@found.is_empty()}
    class.here={@found.any(it => it.sample == workspace.sample)}
    on.click={workspace.jump_to(case)}
  >
    "{case.label} "
    <b>
      if @found.is_empty() {
        "none"
      } else {
        "{customers_with(@found, case, estimate.customers).with_commas()}"
      }
    </b>
  </button>
}
