// The two versions of the template: the draft that's being edited, and the approved one that it's
// compared with.
import json
import storage
import ./mailing/run { Run }
import ./mailing/samples { make_samples }
import ./mailing/trial { try_source }
import ./template/template { Problem }

const starter: Str = embed "starter.txt"

// A first visit opens with one line already added, to show what the page is for.
const first_draft =
  starter.replace("the day before.\n", "the day before.\nThank you for your continued custom.\n")

pub live statements = make_samples(1)

live saved_draft =
  storage.slot("draft", first_draft, from_text: read_saved, on.outside_change: try_draft_soon())

live saved_approved = storage.slot("approved", Text(starter), from_text: read_saved)

// What can't be decoded is taken as it stands, so that it can be seen and mended.
fn read_saved(saved: Str) -> Text? { some(json.try_decode<Text>(saved) else Text(saved)) }

pub live draft = @saved_draft.value
pub live approved = @saved_approved.value

// Only a template that runs is ever approved, but what's saved may be older than one of the rules,
// or have been changed by hand. Its text is then kept, and the example's run stands in for its own.
live approved_trial = try_source(@approved, @statements)

pub live approved_problems: List<Problem> = if @approved_trial is :refused(found) {
  found
} else {
  []
}

pub live is_example_standing_in = @approved_trial is :refused(_)
pub live approved_run = if @approved_trial is :ran(run) { run } else { example_run() }

// While the draft has problems, this is the last run that had none.
pub var draft_run = @approved_run
pub var problems = List<Problem>()

task try_saved_draft { try_draft() }

pub fn set_draft(source: Text) {
  @saved_draft.set(source)
  try_draft_soon()
}

// Returns false if the draft has problems, which may not have been shown yet.
pub fn approve_draft() -> Bool {
  try_draft()
  if @problems.is_empty() { @saved_approved.set(@draft) }
  @problems.is_empty()
}

pub fn discard_draft() {
  @saved_draft.set(@approved)
  try_draft()
}

pub fn start_over() {
  @saved_approved.set(starter)
  @saved_draft.set(first_draft)
  try_draft()
}

// A run is slow enough to be felt between keys, so it waits for a pause in the typing.
action try_draft_soon() {
  restart if running

  await sleep(200ms)
  try_draft()
}

fn try_draft() {
  match try_source(@draft, @statements) {
    :ran(run) => (@draft_run, @problems) = (run, [])
    :refused(found) => @problems = found
  }
}

fn example_run() -> Run {
  :ran(run) = try_source(starter, @statements) else panic("the starter runs")
  run
}
