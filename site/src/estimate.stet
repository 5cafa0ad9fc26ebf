// The plan for the mailing, and the figures that follow from it.
import storage
import ./mailing/audience { customers_by_length }
import ./mailing/comparison { compare }
import ./mailing/envelopes { tally }
import ./mailing/plan { Plan, batches_of }
import ./mailing/samples
import ./versions

live saved_plan = storage.slot("plan", Plan {})
pub live assumed = @saved_plan.value

pub live customers = customers_by_length(@assumed.customers, @assumed.commonest, samples.longest)

pub live draft_batches = batches_of(versions.draft_run, @customers)
pub live draft = tally(@draft_batches, @assumed.rates)

live approved_batches = batches_of(versions.approved_run, @customers)
pub live approved = tally(@approved_batches, @assumed.rates)

pub live difference = compare(@approved_batches, @draft_batches, @assumed.rates)

pub fn assume(chosen: Plan) { @saved_plan.set(chosen) }
