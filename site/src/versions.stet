// How far each version of the template has got toward a count. The draft is the one that's being
// edited, and it's compared with the approved one.
//
// A draft's text goes through three steps. Problems stop it at the second or the third, and each
// step keeps the last template that got through, so there's always something to show.
//
// 1. At every key it's parsed, as `parsed_draft`. From then on, older pages and counts are marked
//    as out of date.
// 2. At a pause in the typing it's read, into `reading`. Its problems are listed. If it has none,
//    it becomes `draft_to_show`, which the sample on show is laid out with.
// 3. After a longer pause it's tried on every sample, into `draft_trials`. If they all pass, it
//    becomes `counted_draft` and can be approved. If not, those problems are listed, and
//    `draft_to_show` goes back to `counted_draft`.
//
// Nobody types the approved text, so it has no pauses and no second step. If it has problems, the
// example takes its place as the `baseline`.
import ./counter { try_on_every_sample }
import ./mailing/count { Trial }
import ./saved
import ./starter { example_source, first_draft }
import ./template/parse { parse }
import ./template/template { Problem, Template }
import ./trials { Trials }

pub live example = parse(example_source).template

pub live parsed_approved = parse(saved.approved)
var approved_trials = Trials()

pub live approved_problems =
  @parsed_approved.problems + @approved_trials.problems_with(@parsed_approved.template)

// Only a template that runs is ever approved, but what's saved may be older than one of the rules,
// or have been changed by hand.
pub live is_example_standing_in = not @approved_problems.is_empty()
pub live baseline = if @is_example_standing_in { @example } else { @parsed_approved.template }

pub live approved_count = @approved_trials.passed
live is_baseline_counted = @approved_count?.template == @baseline
pub live is_approved_counted = @is_baseline_counted and not @is_example_standing_in

// The problems of the text at the last pause, and the last template that was read with none.
data Reading { problems: List<Problem> = [], template: Template? = none }

pub live parsed_draft = parse(saved.draft)
var reading = Reading {}
var draft_trials = Trials()

live trial_problems = @draft_trials.problems_with(@reading.template)

pub live draft_problems = if @reading.problems.is_empty() {
  @trial_problems
} else {
  @reading.problems
}

// Until a draft has passed, the baseline stands in for it.
pub live counted_draft = @draft_trials.passed?.template else @baseline

pub live draft_count = if @draft_trials.passed is none {
  @approved_count
} else {
  @draft_trials.passed
}

pub live draft_to_show = if @trial_problems.is_empty() {
  @reading.template else @counted_draft
} else {
  @counted_draft
}

pub live is_draft_counted = @is_baseline_counted and @parsed_draft.is_text_of(@counted_draft)
pub live is_counting = not @is_baseline_counted or @draft_to_show != @counted_draft

task read_on_opening { read_draft() }

// A half-typed field isn't worth reporting or counting.
task read_at_pause {
  restart on saved.draft

  await sleep(200ms)
  read_draft()
}

fn read_draft() {
  @reading.problems = @parsed_draft.problems
  if @parsed_draft.problems.is_empty() { @reading.template = @parsed_draft.template }
}

task count_baseline {
  restart on @baseline

  template = @baseline
  trial = await trial_of(template)
  @approved_trials.record(template, trial)
}

task count_draft {
  restart on @reading.template

  template = @reading.template else return

  // A busy worker is slow to stop, so starting some between words would soon slow the typing.
  await sleep(600ms)
  await until @is_baseline_counted
  trial = await trial_of(template)
  @draft_trials.record(template, trial)
}

// Approving, discarding or undoing comes back to a template that's been counted already.
fn trial_of(template: Template) -> Trial {
  for known in [@draft_count, @approved_count] {
    if known is some(count) and count.template == template { return :counted(count) }
  }

  await try_on_every_sample(template)
}

// Returns false unless every sample has passed the draft as it stands.
pub fn approve_draft() -> Bool {
  if not @is_draft_counted { return false }
  saved.set_approved(saved.draft)
  true
}

pub fn discard_draft() {
  saved.set_draft(saved.approved)
  read_draft()
}

pub fn start_over() {
  saved.set_approved(example_source)
  saved.set_draft(first_draft)
  read_draft()
}
