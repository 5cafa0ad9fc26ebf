// One sample statement, sheet by sheet.
import icons { Icon }
import ../estimate
import ../mailing/samples { longest, per_length }
import ../rules/sheets { Sheet }
import ../workspace
import ./chart { Chart }
import ./out_of_date { OutOfDate }
import ./paper { BlankSide, PrintedSide }
import ./signed { signed_sheets }

pub view Preview() {
  <Chart/>
  <SampleBar/>
  <div class="desk" class.enlarged={workspace.is_enlarged}>
    for index, sheet in workspace.outcome.sheets key index {
      <SheetSides sheet={sheet} number={index + 1}/>
    }
  </div>
}

view SampleBar() {
  <header class="sample-bar">
    <button
      class="icon small"
      aria-label="Shorter statement"
      disabled={workspace.sample.rows == 0}
      on.click={workspace.show_length(workspace.sample.rows - 1)}
    >
      <Icon name={icons.chevron_left}/>
    </button>
    <button
      class="icon small"
      aria-label="Longer statement"
      disabled={workspace.sample.rows == longest}
      on.click={workspace.show_length(workspace.sample.rows + 1)}
    >
      <Icon name={icons.chevron_right}/>
    </button>
    <SampleFacts/>
    <SampleNumber/>
    <button
      class="ghost small wide-only"
      aria-pressed={workspace.is_enlarged}
      on.click={workspace.toggle_enlarged()}
    >
      <Icon name={icons.zoom_in}/>"Enlarge"
    </button>
  </header>
}

view SampleNumber() {
  number = workspace.sample.number

  <div class="sample-number">
    <button
      class="icon small"
      aria-label="Previous sample"
      disabled={number == 1}
      on.click={workspace.show_number(workspace.sample.number - 1)}
    >
      <Icon name={icons.chevron_up}/>
    </button>
    <span id="sample-number" role="status">"Sample {number} of {per_length}"</span>
    <button
      class="icon small"
      aria-label="Next sample"
      disabled={number == per_length}
      on.click={workspace.show_number(workspace.sample.number + 1)}
    >
      <Icon name={icons.chevron_down}/>
    </button>
    <OutOfDate is_stale={not workspace.are_pages_current}/>
  </div>
}

view SampleFacts() {
  sheets = workspace.outcome.sheets.size
  change = sheets - workspace.approved_sheets
  facts = [
    workspace.sample.rows.with_noun("row", "rows"),
    workspace.outcome.layout.pages.size.with_noun("page", "pages"),
    "{sheets.with_noun("sheet", "sheets")} in a {estimate.assumed.rates.envelope_for(sheets).label}",
    estimate.customers[workspace.sample.position()].with_noun("customer", "customers"),
  ]

  <hgroup>
    <h2>
      "{workspace.statement.customer.name} "
      if change != 0 {
        <span class="badge" class.danger={change > 0}>{signed_sheets(change)}</span>
      }
    </h2>
    <p id="sample-facts">{facts.join(" · ")}</p>
  </hgroup>
}

view SheetSides(sheet: Sheet, number: Int) {
  <PageFigure index={sheet.front.page} caption="Sheet {number}, front"/>
  if sheet.back is some(back) {
    <PageFigure index={back.page} caption="Sheet {number}, back"/>
  } else if workspace.shown.template.paper.sides == :both {
    <figure><figcaption><b>"Sheet {number}, back"</b></figcaption><BlankSide/></figure>
  }
}

view PageFigure(index: Int, caption: Str) {
  printed = workspace.pages.get(index) else return

  <figure id="page-{index + 1}">
    <figcaption>
      <b>{caption}</b>
      <span class="spare">"{printed.spare_lines.with_noun("line", "lines")} spare"</span>
    </figcaption>
    <PrintedSide printed={printed}/>
    for finding in workspace.findings.filter(it => it.page == index) key finding.case {
      <span class="flag">{finding.case.label}</span>
    }
  </figure>
}
