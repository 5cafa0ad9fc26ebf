// The version, the sample and the band that are being looked at.
import ./estimate
import ./mailing/awkward { Case, find_awkward, next_finding }
import ./mailing/samples
import ./mailing/summary { summarize }
import ./rules/printing { print_pages }
import ./template/counterpart { counterpart }
import ./template/parse { parse }
import ./template/template { BandName, Template }
import ./versions

pub table Version | label: Str {
  draft           | "Draft"
  approved        | "Approved"
}

pub var version = Version.draft
pub live source = if @version == :draft { versions.draft } else { versions.approved }
pub live shown = if @version == :draft { versions.draft_run } else { versions.approved_run }

pub live summaries =
  summarize(@shown, versions.approved_run, estimate.customers, estimate.assumed.rates)

pub fn show_version(chosen: Version) { @version = chosen }

// The sample's position, which is also its number of rows. The first to be shown is one that
// the first draft's extra line spills onto another sheet.
pub var sample = 56
pub live statement = versions.statements[@sample]
pub live outcome = @shown.outcomes[@sample]
pub live pages = print_pages(@shown.template, @statement, @outcome.layout)

pub fn show_sample(length: Int) { @sample = length.clamp(0, samples.longest) }

pub var is_enlarged = false

pub fn toggle_enlarged() { @is_enlarged = not @is_enlarged }

pub live findings = find_awkward(@shown, versions.approved_run)

pub fn jump_to(case: Case) {
  finding = next_finding(@findings, case, @sample) else return
  @sample = finding.sample
  Window.scroll_into_view("page-{finding.page + 1}")
}

// This is read from the text as it is now, which may be newer than the pages.
live outline = parse(@source).template

// The selected band, by its name in the text and by its name on the pages.
var selected: BandName? = BandName { kind: :notice }

pub live selected_on_paper: BandName? = if @selected is some(name) {
  counterpart(name, @outline, @shown.template)
} else {
  none
}

// The first and last lines of the selected band's definition.
pub live selected_lines = lines_of(@outline, @selected)

fn lines_of(template: Template, name: BandName?) -> (Int, Int)? {
  band = template.bands[try template.position_of(try name)]
  (band.first_line, band.last_line)
}

// A blank line counts as part of the band above it, since that's where a new line is typed.
pub fn select_line(line: Int) {
  lines = @source.lines()
  written = lines[..min(line, lines.size)].find_last_where(text => not text.is_blank()) else 0
  @selected = @outline.band_at_line(written + 1)
}

pub fn find_definition(name: BandName) {
  @selected = counterpart(name, @shown.template, @outline)
  (first_line, last_line) = @selected_lines else return
  if @version == :approved {
    Window.scroll_to_row("approved-source", "{first_line}", -80.0)
    Window.scroll_into_view("approved-frame")
  } else {
    put_caret_on(last_line)
    Window.scroll_into_view("selected-band")
  }
}

pub fn put_caret_on(line: Int) {
  lines = versions.draft.lines()
  Window.place_caret("source", lines[..min(line, lines.size)].join("\n"))
  Window.focus("source")
}
