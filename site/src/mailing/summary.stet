// What becomes of the customers who have each length of statement.
import ./count { Count }
import ./envelopes { Envelope, Rates }
import ./samples { Sample, longest, per_length }

// Only those who take as many sheets as with the approved template go by their envelope.
pub type Fate = same(Envelope) | loses | gains

const fates: List<Fate> = [:same(:dl), :same(:c5), :same(:c4), :loses, :gains]

// Some of a length's samples, and the customers that they stand for.
pub data Share { fate: Fate, samples: Int, customers: Int }

// There's a share for each fate that one of the length's samples has.
pub data Summary { rows: Int, customers: Int, shares: List<Share> }

pub fn summarize(count: Count, approved: Count, audience: [Int], rates: Rates) -> List<Summary> {
  List.filled_by(longest + 1, rows => {
    samples = List.filled_by(per_length, at => {
      position = Sample { rows, number: at + 1 }.position()
      fate = fate_of(count.samples[position].sheets, approved.samples[position].sheets, rates)
      (fate, audience[position])
    })

    shares = fates.map(fate => {
      own = samples.filter(it => it.0 == fate)
      Share { fate, samples: own.size, customers: own.sum(it => it.1) }
    })

    Summary {
      rows,
      customers: samples.sum(it => it.1),
      shares: shares.filter(it => it.samples > 0),
    }
  })
}

fn fate_of(sheets: Int, approved: Int, rates: Rates) -> Fate {
  if sheets == approved { return :same(rates.envelope_for(sheets)) }
  if sheets > approved { :gains } else { :loses }
}
