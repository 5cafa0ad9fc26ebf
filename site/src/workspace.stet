// The version, the sample and the band that are being looked at.
import ./caret
import ./estimate
import ./mailing/awkward { Case, find_awkward }
import ./mailing/count { Count }
import ./mailing/envelopes { Tally }
import ./mailing/run { Run, run_samples }
import ./mailing/samples { Sample, sample_at }
import ./mailing/summary { Summary, summarize }
import ./rules/printing { print_pages }
import ./saved
import ./template/counterpart { counterpart }
import ./template/parse { Parsed, as_read }
import ./template/template { BandName, Template }
import ./versions

pub table Version | label: Str {
  draft           | "Draft"
  approved        | "Approved"
}

pub var version = Version.draft

// `text` and `results` choose between the versions, so that the rest of the page needn't. They're
// apart because the text changes at every key, and typing would be slower if the results did too.
data VersionText { source: Text, parsed: read Parsed, is_counted: Bool }
data Results { run: Run, count: Count?, tally: Tally? }

live text = match @version {
  :draft => VersionText {
    source: saved.draft,
    parsed: versions.parsed_draft,
    is_counted: versions.is_draft_counted,
  }
  :approved => VersionText {
    source: saved.approved,
    parsed: versions.parsed_approved,
    is_counted: versions.is_approved_counted,
  }
}

live results = match @version {
  :draft => Results { run: @draft_run, count: versions.draft_count, tally: estimate.draft }
  :approved => Results {
    run: @approved_run,
    count: versions.approved_count,
    tally: estimate.approved,
  }
}

pub live source = @text.source
pub live count = @results.count
pub live tally = @results.tally
pub live is_count_stale = @count is not none and not @text.is_counted

pub live summaries: List<Summary> = if @count is some(own)
    and versions.approved_count is some(approved) {
  summarize(own, approved, estimate.customers, estimate.assumed.rates)
} else {
  []
}

pub fn show_version(chosen: Version) { @version = chosen }

// The first to be shown is one that the first draft's extra line spills onto another sheet.
pub var sample = Sample { rows: 56 }
pub live statement = @sample.statement()

// The sample on show is laid out by itself, and doesn't wait for the count. So it may be given a
// template that has no room for it, which the count will refuse.
live approved_run =
  run_with(versions.baseline) else run_with(versions.example) else panic("the starter runs")

live draft_run =
  run_with(versions.draft_to_show) else run_with(versions.counted_draft) else @approved_run

fn run_with(template: Template) -> Run? {
  run_samples(template, [@statement]) catch _ { return none }
}

pub live shown = @results.run
pub live outcome = @shown.outcomes[0]
pub live approved_sheets = @approved_run.outcomes[0].sheets.size
pub live pages = print_pages(@shown.template, @statement, @outcome.layout)

pub live are_pages_current =
  @text.parsed.is_text_of(@shown.template) and @approved_run.template == versions.baseline

pub fn show_length(length: Int) {
  rows = length.clamp(0, samples.longest)
  if rows != @sample.rows { @sample = Sample { rows } }
}

pub fn show_number(number: Int) { @sample.number = number.clamp(1, samples.per_length) }

pub var is_enlarged = false

pub fn toggle_enlarged() { @is_enlarged = not @is_enlarged }

pub live findings = find_awkward(@outcome, @shown.template.paper.sides, @approved_sheets)

// The positions of the samples that have this case, in order.
pub fn samples_with(case: Case) -> List<Int> {
  (some(own), some(approved)) = (@count, versions.approved_count) else return []
  own.samples_with(case, approved)
}

// Shows the next sample that has this case. After the last, it goes back to the first.
pub fn jump_to(case: Case) {
  current = @sample.position()
  @sample = sample_at(samples_with(case).min_by(it => (it <= current, it)) else return)

  // The pages may be newer than the count, and no longer have it.
  finding = @findings.first_where(it => it.case == case) else return
  Window.scroll_into_view("page-{finding.page + 1}")
}

// Where a band of the pages is in the template that was counted, which may be older and not have
// it.
pub fn counted_position(name: BandName) -> Int? {
  own = try @count
  own.template.position_of(try counterpart(name, @shown.template, own.template))
}

// The selected band, by its name in the text and by its name on the pages, which may be older.
var selected: BandName? = BandName { kind: :notice }

pub live selected_on_paper: BandName? = if @selected is some(name) {
  counterpart(name, @text.parsed.template, @shown.template)
} else {
  none
}

// The first and last lines of the selected band's definition.
pub live selected_lines = lines_of(@text.parsed.template, @selected)

fn lines_of(template: Template, name: BandName?) -> (Int, Int)? {
  band = template.bands[try template.position_of(try name)]
  (band.first_line, band.last_line)
}

// A blank line counts as part of the band above it, since that's where a new line is typed.
pub fn select_line(line: Int) {
  lines = @source.lines()
  written =
    lines[..min(line, lines.size)].find_last_where(it => as_read(it)?.is_blank() != true) else 0
  @selected = @text.parsed.template.band_at_line(written + 1)
}

pub fn select_band_at_caret() { select_line(caret.current_line() else return) }

pub fn find_definition(name: BandName) {
  @selected = counterpart(name, @shown.template, @text.parsed.template)
  (first_line, last_line) = @selected_lines else return
  if @version == :approved {
    Window.scroll_to_row("approved-source", "{first_line}", -80.0)
    Window.scroll_into_view("approved-frame")
  } else {
    caret.put_at_end_of(last_line)
    Window.scroll_into_view("selected-band")
  }
}
