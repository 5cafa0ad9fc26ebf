// Counts in workers, so that the page never waits for it.
import worker
import ./mailing/count { SetResult, Trial, conclude, try_set }
import ./mailing/samples { per_length }
import ./template/template { Template }

// Whether a count is held up because the workers' script can't be fetched.
pub var is_stalled = false

// Stopping the caller stops its workers too.
pub fn try_on_every_sample(template: Template) -> Trial {
  numbers = List.filled_by(per_length, at => at + 1)
  conclude(template, await all_of(numbers, number => await try_set_in_worker(template, number)))
}

fn try_set_in_worker(template: Template, number: Int) -> SetResult {
  loop {
    found = await worker.run(() => try_set(template, number))
    @is_stalled = found is none
    if found is some(set) { return set }
    await sleep(5s)
  }
}
