// The whole mailing as a bar for each length of statement. It's also the slider that picks one.
import ../mailing/envelopes { Envelope }
import ../mailing/samples { longest }
import ../mailing/summary { Summary }
import ../workspace

pub view Chart() {
  live tallest = workspace.summaries.map(it => it.customers).max() else 1

  <section class="chart" style.--bars={longest + 1}>
    <header>
      <h2>"Customers, by rows on their statement"</h2>
      <Legend/>
    </header>
    <div class="plot">
      <svg viewBox="0 0 {longest + 1} 100" preserveAspectRatio="none" aria-hidden="true">
        for sample in workspace.summaries key sample.rows {
          <Bar sample={sample} tallest={@tallest}/>
        }
      </svg>
      <input
        type="range"
        aria-label="Rows in the sample"
        min="0"
        max={longest}
        value={workspace.sample}
        on.input={workspace.show_sample(value)}
      />
      <div class="pin" style.--at={workspace.sample} aria-hidden="true">
        <b>{workspace.sample}</b>
      </div>
    </div>
    <div class="axis" aria-hidden="true">
      for rows in 0..=longest by 30 {
        // A label that's near the pin would be half hidden by it.
        if (rows - workspace.sample).abs() > 10 { <span style.--at={rows}>{rows}</span> }
      }
    </div>
  </section>
}

view Bar(sample: Summary, tallest: Int) {
  // Even a few customers get a bar that can be seen.
  height = if sample.customers == 0 {
    0.0
  } else {
    max(3.0, 100.0 * F64(sample.customers) / F64(tallest))
  }

  <g
    class="in-{sample.envelope.name}"
    class.gains={sample.change > 0}
    class.loses={sample.change < 0}
  >
    if sample.change != 0 {
      <rect class="glow" x={sample.rows} width="1" height="100"/>
    }
    <rect class="bar" x={sample.rows} y={100.0 - height} width="1" height={height}/>
  </g>
}

view Legend() {
  <ul>
    for envelope in Envelope.all { <li class="in-{envelope.name}">{envelope.label}</li> }
    if workspace.summaries.any(it => it.change > 0) { <li class="gains">"More sheets"</li> }
    if workspace.summaries.any(it => it.change < 0) { <li class="loses">"Fewer sheets"</li> }
  </ul>
}
