// The template that's being edited, and its trial run.
import storage
import ./mailing/run { Run }
import ./mailing/samples { make_samples }
import ./mailing/trial { try_source }
import ./template/template { Problem }

const starter: Str = embed "starter.txt"

pub live statements = make_samples(1)

live saved_draft = storage.slot("draft", Text(starter), on.outside_change: try_draft_soon())
pub live draft = @saved_draft.value

// While the draft has problems, this is the last run that had none.
pub var draft_run = run_of(starter)
pub var problems = List<Problem>()

task try_saved_draft { try_draft() }

pub fn set_draft(source: Text) {
  @saved_draft.set(source)
  try_draft_soon()
}

// A run is slow enough to be felt between keys, so it waits for a pause in the typing.
action try_draft_soon() {
  restart if running

  await sleep(200ms)
  try_draft()
}

fn try_draft() {
  match try_source(@draft, @statements) {
    :ran(run) => (@draft_run, @problems) = (run, [])
    :refused(found) => @problems = found
  }
}

fn run_of(source: Str) -> Run {
  :ran(run) = try_source(source, @statements) else panic("the starter has no problems")
  run
}
