// The main facts about each sample in a run.
import ./envelopes { Envelope, Rates }
import ./run { Run }

// `change` is how many more sheets it takes than with the approved template.
pub data Summary {
  rows: Int,
  customers: Int,
  pages: Int,
  sheets: Int,
  change: Int,
  envelope: Envelope,
}

pub fn summarize(run: Run, approved: Run, audience: [Int], rates: Rates) -> List<Summary> {
  List.filled_by(audience.size, rows => {
    sheets = run.outcomes[rows].sheets.size
    Summary {
      rows,
      customers: audience[rows],
      pages: run.outcomes[rows].layout.pages.size,
      sheets,
      change: sheets - approved.outcomes[rows].sheets.size,
      envelope: rates.envelope_for(sheets),
    }
  })
}
