// The two versions of the template: the draft that's being edited, and the approved one that it's
// compared with.
import json
import storage
import ./counter { try_on_every_sample }
import ./mailing/count { Count, Trial }
import ./template/parse { parse }
import ./template/template { Problem, Template }

const starter: Str = embed "starter.txt"

// A first visit opens with one line already added, to show what the page is for.
const first_draft =
  starter.replace("the day before.\n", "the day before.\nThank you for your continued custom.\n")

pub live example = parse(starter).template

live saved_draft =
  storage.slot("draft", first_draft, from_text: read_saved, on.outside_change: read_draft_soon())

live saved_approved = storage.slot("approved", Text(starter), from_text: read_saved)

// What can't be decoded is taken as it stands, so that it can be seen and mended.
fn read_saved(saved: Str) -> Text? { some(json.try_decode<Text>(saved) else Text(saved)) }

pub live draft = @saved_draft.value
pub live approved = @saved_approved.value

pub live parsed_draft = parse(@draft)
pub live parsed_approved = parse(@approved)

// A template that reads well, but that some sample can't be laid out with.
data Refused { template: Template, problems: List<Problem> }

fn problems_with(template: Template?, refused: Refused?) -> List<Problem> {
  if refused is some(it) and template == it.template { it.problems } else { [] }
}

var refused_approved: Refused? = none

pub live approved_problems =
  @parsed_approved.problems + problems_with(@parsed_approved.template, @refused_approved)

// Only a template that runs is ever approved, but what's saved may be older than one of the rules,
// or have been changed by hand. Its text is then kept, and the example stands in for it.
pub live is_example_standing_in = not @approved_problems.is_empty()
pub live baseline = if @is_example_standing_in { @example } else { @parsed_approved.template }

// The draft's own mistakes, as of the last pause in the typing, and the last draft that had none.
var misreadings = List<Problem>()
var readable_draft: Template? = none
var refused_draft: Refused? = none

live refusals = problems_with(@readable_draft, @refused_draft)
pub live problems = if @misreadings.is_empty() { @refusals } else { @misreadings }

// The last templates that every sample passed. Either may be older than its text.
var approved_count: Count? = none
var draft_count: Count? = none

pub data Counts { draft: Count, approved: Count }

// Until a draft has passed, the approved template's count stands in for its own.
pub live counts =
  @approved_count.map(approved => Counts { draft: @draft_count else approved, approved })

pub live passed_draft = @draft_count?.template else @baseline

// The last draft with no mistake that's known so far.
pub live newest_draft = if @refusals.is_empty() {
  @readable_draft else @passed_draft
} else {
  @passed_draft
}

live is_baseline_counted = @approved_count?.template == @baseline
pub live is_counting = not @is_baseline_counted or @newest_draft != @passed_draft

// This goes by the text itself, so it's false from the first key that changes what's printed.
pub live is_draft_counted =
  @is_baseline_counted and @counts is some(both) and @parsed_draft.is_text_of(both.draft.template)

pub live is_approved_counted = @is_baseline_counted and not @is_example_standing_in

task count_baseline {
  restart on @baseline

  template = @baseline
  match await trial_of(template) {
    :counted(count) => @approved_count = count
    :refused(found) => @refused_approved = Refused { template, problems: found }
  }
}

task count_draft {
  restart on @readable_draft

  template = @readable_draft else return

  // A busy worker is slow to stop, so starting some between words would soon slow the typing.
  await sleep(600ms)
  await until @is_baseline_counted
  match await trial_of(template) {
    :counted(count) => @draft_count = count
    :refused(found) => @refused_draft = Refused { template, problems: found }
  }
}

// Approving, discarding or undoing comes back to a template that's been counted already.
fn trial_of(template: Template) -> Trial {
  for known in [@draft_count, @approved_count] {
    if known is some(count) and count.template == template { return :counted(count) }
  }

  await try_on_every_sample(template)
}

task read_saved_draft { read_draft() }

pub fn set_draft(source: Text) {
  @saved_draft.set(source)
  read_draft_soon()
}

// Returns false unless every sample has passed the draft as it stands.
pub fn approve_draft() -> Bool {
  if not @is_draft_counted { return false }
  @saved_approved.set(@draft)
  true
}

pub fn discard_draft() {
  @saved_draft.set(@approved)
  read_draft()
}

pub fn start_over() {
  @saved_approved.set(starter)
  @saved_draft.set(first_draft)
  read_draft()
}

// A half-typed field isn't worth reporting or counting, so this waits for a pause in the typing.
action read_draft_soon() {
  restart if running

  await sleep(200ms)
  read_draft()
}

fn read_draft() {
  @misreadings = @parsed_draft.problems
  if @misreadings.is_empty() { @readable_draft = @parsed_draft.template }
}
