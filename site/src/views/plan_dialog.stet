// The form for the size of the mailing, its envelopes and its prices.
import widgets/dialog
import ../estimate
import ../mailing/envelopes { Capacity, Price }

pub view PlanDialog(on.close) {
  var plan = estimate.assumed

  fn save() {
    estimate.assume(@plan)
    on.close()
  }

  <dialog.Dialog aria-label="Mailing settings" on.close={on.close()}>
    <form on.submit={save()}>
      <h2>"Mailing settings"</h2>
      <p class="muted">
        "The counts are estimates. Each sample stands for all the customers who have that many rows."
      </p>
      <div class="pairs">
        <label>
          "Customers" <input inputmode="numeric" required value={edit @plan.customers}/>
        </label>
        <label>
          "Commonest row count"
          <input inputmode="numeric" required value={edit @plan.commonest}/>
        </label>
        <CapacityField label="Most sheets in a DL" sheets={edit @plan.rates.dl_sheets}/>
        <PriceField label="DL postage" price={edit @plan.rates.dl_postage}/>
        <CapacityField label="Most sheets in a C5" sheets={edit @plan.rates.c5_sheets}/>
        <PriceField label="C5 postage" price={edit @plan.rates.c5_postage}/>
        <p class="muted">"Anything thicker goes in a C4."</p>
        <PriceField label="C4 postage" price={edit @plan.rates.c4_postage}/>
        <PriceField label="Each printed sheet" price={edit @plan.rates.sheet_cost}/>
      </div>
      <footer>
        <button type="button" on.click={on.close()}>"Cancel"</button>
        <button class="primary">"Save"</button>
      </footer>
    </form>
  </dialog.Dialog>
}

view CapacityField(label: Str, edit sheets: Capacity) {
  <label>{label} <input inputmode="numeric" required value={edit @sheets}/></label>
}

view PriceField(label: Str, edit price: Price) {
  <label>"{label} (£)" <input inputmode="decimal" required value={edit @price}/></label>
}
