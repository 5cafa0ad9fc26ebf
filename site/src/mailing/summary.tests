import ../template/template { Template }
import ./count { SampleResult }
import ./samples { sample_at, sample_count }

// Every length has the same twenty samples, which take these sheets and then 1 each.
fn count_of(sheets: [Size]) -> Count {
  samples = List.filled_by(sample_count, position => {
    SampleResult { sheets: sheets.get(sample_at(position).number - 1) else 1, cases: [] }
  })

  Count { template: Template {}, samples }
}

test "one length can have customers who gain, who lose, and who stay in each envelope" {
  audience = List.filled_by(sample_count, position => Int(position))
  summaries = summarize(count_of([3, 2, 1, 2, 3]), count_of([1, 1, 2, 2, 3]), audience, Rates {})
  expect summaries.size == 181
  expect summaries[1] == Summary {
    rows: 1,
    customers: 590,
    shares: [
      Share { fate: :same(:dl), samples: 15, customers: 480 },
      Share { fate: :same(:c5), samples: 1, customers: 23 },
      Share { fate: :same(:c4), samples: 1, customers: 24 },
      Share { fate: :loses, samples: 1, customers: 22 },
      Share { fate: :gains, samples: 2, customers: 41 },
    ],
  }
}
