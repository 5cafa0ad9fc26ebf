// What one more line in the selected band would cost, before anyone has typed it.
import ../counter { try_on_every_sample }
import ../estimate
import ../mailing/count { Trial }
import ../versions
import ../workspace
import ./out_of_date { OutOfDate }
import ./signed { signed_pounds, signed_sheets }

pub view LinePrice() {
  <p id="line-price">
    if workspace.selected_on_paper is some(name)
        and workspace.shown.template.position_of(name) is some(band) {
      <span>"One more line in " <code>"[{name.kind.label}]"</code> " "</span>
      <Price band={band} is_optional={name.kind == :optional_notice}/>
      <span class="corner"><OutOfDate is_stale={workspace.is_count_stale}/></span>
    } else {
      "Click a band to see what one more line in it would cost."
    }
  </p>
}

// An optional notice is never printed where it would add a sheet, so its price is in customers.
view Price(band: Int, is_optional: Bool) {
  var trial: Trial? = none

  // This takes a count of its own, so it waits until the caret has settled and the workers are
  // free.
  task count {
    restart on band, workspace.shown.template, versions.is_counting

    @trial = none
    if versions.is_counting { return }
    await sleep(300ms)
    @trial = await try_on_every_sample(workspace.shown.template.with_extra_line(band))
  }

  match (workspace.count, @trial) {
    (some(count), some(:counted(longer))) if is_optional => {
      before = count.customers_given(band, estimate.customers)
      <b>{readers_lost(before - longer.customers_given(band, estimate.customers))}</b>
    }
    (some(count), some(:counted(longer))) => {
      change = estimate.difference_between(count, longer)
      if change.sheets == 0 {
        <b>"No extra sheets"</b>
      } else {
        <b>"{signed_sheets(change.sheets)}, {signed_pounds(change.cost)}"</b>
      }
    }
    (_, some(:refused(_))) => <b>"Wouldn't fit on the page"</b>
    else => <span class="muted">"Counting…"</span>
  }
}

// A line can win customers too, by getting a keep waived where a break would part it anyway.
fn readers_lost(lost: Int) -> Text {
  if lost == 0 { return "No fewer would get it" }
  "{lost.abs().with_commas()} {if lost > 0 { "fewer" } else { "more" }} would get it"
}

expect [2_883, 0, -1].map(readers_lost)
  == ["2,883 fewer would get it", "No fewer would get it", "1 more would get it"]
