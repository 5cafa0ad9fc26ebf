// The form for the size of the mailing, its envelopes and its prices.
import widgets/dialog
import ../estimate
import ../mailing/envelopes { capacity_range, price_range }
import ../mailing/plan { Plan, customers_range, length_range }

// A type's own message is only shown for a number that's out of range, and not for a blank or a
// word.
table Entry | keyboard: Literal | range: (Int, Int) {
  customers | "numeric"         | customers_range
  rows      | "numeric"         | length_range
  sheets    | "numeric"         | capacity_range
  price     | "decimal"         | price_range
}

pub view PlanDialog(on.close) {
  fn save(plan: Plan) {
    estimate.assume(plan)
    on.close()
  }

  <dialog.Dialog aria-label="Mailing settings" on.close={on.close()}>
    // allow(unchecked-edit): A browser has one plan, and fields that aren't typed in follow it.
    <form on.submit={save(form)}>
      <h2>"Mailing settings"</h2>
      <p class="muted">
        "The counts are estimates. The customers who have each number of rows are shared among twenty samples."
      </p>
      <PlanFields plan={estimate.assumed}/>
      <footer>
        <button type="button" on.click={on.close()}>"Cancel"</button>
        <button class="primary">"Save"</button>
      </footer>
    </form>
  </dialog.Dialog>
}

view PlanFields(plan: Plan) {
  rates = plan.rates

  <div class="pairs">
    <Field label="Customers" name="customers" entry={:customers} value="{plan.customers}"/>
    <Field label="Commonest row count" name="commonest" entry={:rows} value="{plan.commonest}"/>
    <Field
      label="Most sheets in a DL"
      name="rates.dl_sheets"
      entry={:sheets}
      value="{rates.dl_sheets}"
    />
    <Field
      label="DL postage (£)"
      name="rates.dl_postage"
      entry={:price}
      value="{rates.dl_postage}"
    />
    <Field
      label="Most sheets in a C5"
      name="rates.c5_sheets"
      entry={:sheets}
      value="{rates.c5_sheets}"
    />
    <Field
      label="C5 postage (£)"
      name="rates.c5_postage"
      entry={:price}
      value="{rates.c5_postage}"
    />
    <p class="muted">"Anything thicker goes in a C4."</p>
    <Field
      label="C4 postage (£)"
      name="rates.c4_postage"
      entry={:price}
      value="{rates.c4_postage}"
    />
    <Field
      label="Each printed sheet (£)"
      name="rates.sheet_cost"
      entry={:price}
      value="{rates.sheet_cost}"
    />
  </div>
}

view Field(label: Str, name: HtmlName, entry: Entry, value: Str) {
  (least, most) = entry.range

  <div class="setting">
    <label>
      {label}
      <input
        name={name}
        inputmode={entry.keyboard}
        aria-describedby="accepts-{name}"
        required
        value={value}
      />
    </label>
    <small id="accepts-{name}" class="muted">
      "From {least.with_commas()} to {most.with_commas()}"
    </small>
  </div>
}
