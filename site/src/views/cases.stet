// The awkward cases, each of which jumps to a sample that has it.
import ../estimate
import ../mailing/awkward { Case }
import ../workspace
import ./count_list { CountItem, CountList }

pub view AwkwardCases() {
  <CountList
    id="cases"
    title="Awkward cases"
    hint="Click a case to see it, and again for the next."
  >
    for case in Case.all { <CaseItem case={case}/> }
  </CountList>
}

view CaseItem(case: Case) {
  live found = workspace.samples_with(case)
  live customers = if workspace.count is none {
    "…"
  } else if @found.is_empty() {
    "none"
  } else {
    "{@found.sum(position => estimate.customers[position]).with_commas()}"
  }

  <CountItem
    label={case.label}
    count={@customers}
    is_here={@found.has(workspace.sample.position())}
    data-case={case.name}
    disabled={@found.is_empty()}
    on.click={workspace.jump_to(case)}
  />
}
