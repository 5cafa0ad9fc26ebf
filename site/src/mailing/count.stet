// Counts a template on every sample. The samples that have one number are a set, and each set is
// tried by itself, so that the work can be shared.
import ../rules/layout { lay_out }
import ../rules/sheets { sheets_needed }
import ../template/misfit { Misfit, worst_on_each_line }
import ../template/template { Problem, Template }
import ./awkward { Case, cases_in }
import ./run { Refusal, run_samples }
import ./samples { Sample, longest, make_samples, per_length, sample_at, sample_count }

// All that's kept of one sample's pages. `taken` has the positions in the template of the optional
// notices that it gets.
pub data SampleResult { sheets: Size, cases: List<Case>, taken: List<Int> = [] }

// The sample can be laid out with the template, takes this many sheets, and has these notices.
spec fn SampleResult.is_of(self, template: Template, sample: Sample) -> Bool {
  sample.statement() returns _
    and lay_out(template, sample.statement()) returns layout
    and @sheets == sheets_needed(layout.pages.size, template.paper.sides)
    and every band: Int {
      @taken.has(band)
        == (template.bands.get(band)?.kind == :optional_notice
          and layout.parts().has(:notice(band)))
    }
}

// What comes of trying a template on one set of samples.
pub type SetResult = passed(List<SampleResult>) | refused(Refusal)

spec fn SetResult.is_of(self, template: Template, number: Int) -> Bool {
  match self {
    :passed(lengths) => lengths.size == longest + 1
      and every rows, counted in lengths { counted.is_of(template, Sample { rows, number }) }
    :refused(refusal) => refusal.has_reason()
      and any sample in make_samples(number) { lay_out(template, sample) fails _ }
  }
}

export fn try_set(template: Template, number: Int) -> SetResult {
  claim result.is_of(template, number)

  run = run_samples(template, make_samples(number)) catch refusal { return :refused(refusal) }
  :passed(run.outcomes.map(outcome => SampleResult {
    sheets: outcome.sheets.size,
    cases: cases_in(outcome, template.paper.sides),
    taken: template.positions_of(:optional_notice)
      .filter(band => not outcome.layout.left_out[band]),
  }))
}

// A template that every sample has passed. `samples` goes by their positions.
pub data Count { template: Template, samples: List<SampleResult> }

// The positions of the samples that have an awkward case, in order.
pub fn Count.samples_with(self, case: Case, approved: Count) -> List<Int> {
  var found = List<Int>()
  for position, counted in @samples {
    has_extra_sheet = counted.sheets > approved.samples[position].sheets
    if counted.cases.has(case) or (case == :extra_sheet and has_extra_sheet) {
      found.push(position)
    }
  }

  found
}

// How many customers get the optional notice that's at `band` in the template. Each sample stands
// for the number that's at its position in `audience`.
pub fn Count.customers_given(self, band: Int, audience: [Int]) -> Int {
  var customers = 0
  for position, counted in @samples {
    if counted.taken.has(band) { customers += audience[position] }
  }

  customers
}

pub type Trial = counted(Count) | refused(List<Problem>)

// `sets` are the template's, in order of their numbers.
pub fn conclude(template: Template, sets: [SetResult]) -> Trial {
  require sets.size == per_length
  spec are_its_own = every at, set in sets { set.is_of(template, at + 1) }

  // Nothing is counted until every sample has passed, and then each has its own sheets.
  claim (result is :counted(_)) == every set in sets { set is :passed(_) }
  claim if are_its_own and result is :counted(count) {
    count.template == template
      and count.samples.size == sample_count
      and every position, counted in count.samples { counted.is_of(template, sample_at(position)) }
  }

  claim if are_its_own and result is :refused(problems) { not problems.is_empty() }

  if refusal_in(sets) is some(refusal) { return :refused(refusal.problems()) }
  samples = List.filled_by(sample_count, position => {
    sample = sample_at(position)
    :passed(lengths) = sets[sample.number - 1] else panic("no set was refused")
    lengths[sample.rows]
  })

  :counted(Count { template, samples })
}

// As within one set, a statement that's too long is reported before any figure is.
fn refusal_in(sets: [SetResult]) -> Refusal? {
  claim (result is none) == every set in sets { set is :passed(_) }
  claim if result is some(found) and not found.has_reason() {
    any set in sets { set is :refused(refusal) and not refusal.has_reason() }
  }

  var misfits = List<Misfit>()
  for set in sets {
    :refused(refusal) = set else continue
    :too_narrow(found) = refusal else return refusal
    misfits += found
  }

  if sets.all(set => set is :passed(_)) { return none }
  worst = worst_on_each_line(misfits)
  prove misfits.is_empty() or worst.has(misfits[0].line)
  Refusal.too_narrow(worst.values())
}
