// What one more line in the selected band would cost, before anyone has typed it.
import ../estimate
import ../mailing/comparison { Difference, compare }
import ../mailing/plan { batches_of }
import ../versions
import ../workspace
import ./signed { signed_pounds, signed_sheets }

type Forecast = counting | too_tall | costs(Difference)

pub view LinePrice() {
  <p id="line-price">
    if workspace.selected_on_paper is some(name)
        and workspace.shown.template.position_of(name) is some(band) {
      <span>"One more line in " <code>"[{name.kind.label}]"</code> " "</span>
      <Price band={band}/>
    } else {
      "Click a band to see what one more line in it would cost."
    }
  </p>
}

view Price(band: Int) {
  var forecast = Forecast.counting

  // This takes a run of its own, so it waits until the caret has settled.
  task count {
    restart on band, workspace.shown.template, estimate.assumed

    @forecast = :counting
    await sleep(300ms)
    @forecast = forecast_for(band)
  }

  match @forecast {
    :counting => <span class="muted">"Counting…"</span>
    :too_tall => <b>"Wouldn't fit on the page"</b>
    :costs(change) if change.sheets == 0 => <b>"No extra sheets"</b>
    :costs(change) => <b>"{signed_sheets(change.sheets)}, {signed_pounds(change.cost)}"</b>
  }
}

fn forecast_for(band: Int) -> Forecast {
  longer = workspace.shown.with_extra_line(band, versions.statements) else return :too_tall
  before = batches_of(workspace.shown, estimate.customers)
  :costs(compare(before, batches_of(longer, estimate.customers), estimate.assumed.rates))
}
