// The plan for the mailing, and the figures that follow from it.
import storage
import ./mailing/audience { customers_by_sample }
import ./mailing/comparison { Difference, compare }
import ./mailing/count { Count }
import ./mailing/envelopes { Tally, tally }
import ./mailing/plan { Plan, batches_of }
import ./versions

live saved_plan = storage.slot("plan", Plan {})
pub live assumed = @saved_plan.value

// The settings have no part in a count, so these follow them at once.
pub live customers = customers_by_sample(@assumed.customers, @assumed.commonest)

pub live draft = versions.draft_count.map(count => tally_of(count))
pub live approved = versions.approved_count.map(count => tally_of(count))

pub live difference: Difference? = match (versions.approved_count, versions.draft_count) {
  (some(before), some(after)) => difference_between(before, after)
  else => none
}

fn tally_of(count: Count) -> Tally { tally(batches_of(count, @customers), @assumed.rates) }

pub fn difference_between(before: Count, after: Count) -> Difference {
  compare(batches_of(before, @customers), batches_of(after, @customers), @assumed.rates)
}

pub fn assume(chosen: Plan) { @saved_plan.set(chosen) }
