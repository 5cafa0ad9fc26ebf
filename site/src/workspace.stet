// The page's state: the template, and the sample that's being looked at.
import ./mailing/run { run_samples }
import ./mailing/samples { make_samples }
import ./rules/printing { print_pages }
import ./template/parse { parse }

const starter: Str = embed "starter.txt"

pub live statements = make_samples(1)

pub live shown = run_samples(parse(starter).template, @statements) catch _ {
  panic("the starter fits")
}

// The sample's position, which is also its number of rows.
pub var sample = 36
pub live statement = @statements[@sample]
pub live outcome = @shown.outcomes[@sample]
pub live pages = print_pages(@shown.template, @statement, @outcome.layout)

pub fn show_sample(length: Int) { @sample = length.clamp(0, samples.longest) }
