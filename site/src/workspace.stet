// The sample that's being looked at.
import ./mailing/samples
import ./rules/printing { print_pages }
import ./versions

pub live shown = versions.draft_run

// The sample's position, which is also its number of rows.
pub var sample = 36
pub live statement = versions.statements[@sample]
pub live outcome = @shown.outcomes[@sample]
pub live pages = print_pages(@shown.template, @statement, @outcome.layout)

pub fn show_sample(length: Int) { @sample = length.clamp(0, samples.longest) }
