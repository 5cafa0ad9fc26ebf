// The whole mailing as a bar for each length of statement. It's also the slider that picks one.
import ../mailing/envelopes { Envelope }
import ../mailing/samples { longest, per_length }
import ../mailing/summary { Fate, Summary }
import ../workspace
import ./out_of_date { OutOfDate }

pub view Chart() {
  live tallest = workspace.summaries.map(it => it.customers).max() else 1

  <section class="chart" class.stale={workspace.is_count_stale} style.--bars={longest + 1}>
    <header>
      <h2>"Customers, by rows on their statement"</h2>
      <Legend/>
    </header>
    <div class="plot">
      <svg viewBox="0 0 {longest + 1} 100" preserveAspectRatio="none" aria-hidden="true">
        for length in workspace.summaries key length.rows {
          <Bar length={length} tallest={@tallest}/>
        }
      </svg>
      <div class="corner"><OutOfDate is_stale={workspace.is_count_stale}/></div>
      <input
        type="range"
        aria-label="Rows in the sample"
        min="0"
        max={longest}
        value={workspace.sample.rows}
        on.input={workspace.show_length(value)}
      />
      <div class="pin" style.--at={workspace.sample.rows} aria-hidden="true">
        <b>{workspace.sample.rows}</b>
      </div>
    </div>
    <div class="axis" aria-hidden="true">
      for rows in 0..=longest by 30 {
        // A label that's near the pin would be half hidden by it.
        if (rows - workspace.sample.rows).abs() > 10 { <span style.--at={rows}>{rows}</span> }
      }
    </div>
  </section>
}

view Bar(length: Summary, tallest: Int) {
  // Even a few customers get a bar that can be seen.
  height = max(3.0, 100.0 * F64(length.customers) / F64(tallest))
  per_customer = if length.customers == 0 { 0.0 } else { height / F64(length.customers) }

  // The column is tinted as well, since a short bar is easily missed.
  for share in length.shares.filter(it => it.fate is :gains | :loses) key share.fate {
    <rect
      class="glow {class_of(share.fate)}"
      x={length.rows}
      width="1"
      height="100"
      fill-opacity={F64(share.samples) / F64(per_length)}
    />
  }
  <g data-rows={length.rows}>
    for at, share in length.shares key share.fate {
      top = per_customer * F64(length.shares[..at + 1].sum(it => it.customers))
      <rect
        class="bar {class_of(share.fate)}"
        x={length.rows}
        y={100.0 - top}
        width="1"
        height={per_customer * F64(share.customers)}
      />
    }
  </g>
}

table class_of(fate: Fate) -> Literal {
  :same(:dl) => "in-dl"
  :same(:c5) => "in-c5"
  :same(:c4) => "in-c4"
  :loses     => "loses"
  :gains     => "gains"
}

view Legend() {
  live shares = workspace.summaries.flat_map(it => it.shares)

  <ul>
    for envelope in Envelope.all {
      <li class={class_of(:same(envelope))}>{envelope.label}</li>
    }
    if @shares.any(it => it.fate == :gains) { <li class="gains">"More sheets"</li> }
    if @shares.any(it => it.fate == :loses) { <li class="loses">"Fewer sheets"</li> }
  </ul>
}
