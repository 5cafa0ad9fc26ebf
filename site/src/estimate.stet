// The plan for the mailing, and the figures that follow from it.
import storage
import ./mailing/audience { customers_by_sample }
import ./mailing/comparison { Difference, compare }
import ./mailing/count { Count }
import ./mailing/envelopes { Tally, tally }
import ./mailing/plan { Plan, batches_of }
import ./versions

live saved_plan = storage.slot("plan", Plan {})
pub live assumed = @saved_plan.value

// The settings have no part in a count, so these follow them at once.
pub live customers = customers_by_sample(@assumed.customers, @assumed.commonest)

pub live draft = versions.counts.map(both => tally_of(both.draft))
pub live approved = versions.counts.map(both => tally_of(both.approved))
pub live difference = versions.counts.map(both => difference_between(both.approved, both.draft))

fn tally_of(count: Count) -> Tally { tally(batches_of(count, @customers), @assumed.rates) }

pub fn difference_between(before: Count, after: Count) -> Difference {
  compare(batches_of(before, @customers), batches_of(after, @customers), @assumed.rates)
}

pub fn assume(chosen: Plan) { @saved_plan.set(chosen) }
