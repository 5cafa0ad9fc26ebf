// Reads a whole template. It goes on past a mistake, so that they can all be shown at once.
import unicode
import ./parse_line { parse_line }
import ./parse_paper { Setting, parse_paper }
import ./template { Band, BandKind, Field, Line, Problem, Template }

// The template is only fit to print if there are no problems.
pub data Parsed { template: Template, problems: List<Problem> }

// Whether the text that was read has no mistakes, and is that of `template`.
pub fn Parsed.is_text_of(self, template: Template) -> Bool {
  @problems.is_empty() and @template == template
}

// A line in brackets, and the numbered lines under it.
data Section { name: Text, line: Size, body: List<(Size, Text)> = [] }

// Without these, a row or a carried total would be laid out and never seen.
const required: List<(BandKind, Field)> = [
  (:row, :amount), (:brought, :balance), (:carried, :balance),
]

// These come with pasted wording, and can't be seen.
const soft_hyphen = "\u{ad}"
const no_break_space = "\u{a0}"

pub fn parse(source: Str) -> Parsed {
  claim if result.problems.is_empty() { result.template.prints_its_sums() }

  var problems = List<Problem>()
  sections = split_sections(source, edit problems)
  settings = sections.filter(section => section.name == "page").flat_map(settings_in)
  (paper, most_cells) = parse_paper(settings, edit problems)
  var template = Template { paper }
  for section in sections {
    if section.name != "page" { add_band(edit template, section, most_cells, edit problems) }
  }

  // A misspelled band or field would otherwise be reported again as a missing one.
  if problems.is_empty() { problems = missing_parts(template) }
  Parsed { template, problems: problems.sorted_by(problem => problem.line else 0) }
}

// How one line of the text is read, or none if it's a comment.
pub fn as_read(written: Str) -> Text? {
  var text = written.replace("\t", " ").replace(soft_hyphen, "").trim_end()
  while text.strip_suffix(no_break_space) is some(rest) { text = rest.trim_end() }
  if text == "#" or text.starts_with("# ") { none } else { Text(text) }
}

// Whether a line that's been read is the name of a band, or [page].
pub fn starts_section(text: Str) -> Bool { text.starts_with("[") and text.ends_with("]") }

fn split_sections(source: Str, edit problems: List<Problem>) -> List<Section> {
  var sections = List<Section>()
  for index, written in source.lines() {
    line = index + 1
    text = as_read(written) else continue
    if starts_section(text) {
      sections.push(Section { name: text[1..text.size - 1].trim().lower_ascii(), line })
    } else if mistyped_name(text) is some(name) {
      message = "Write [{name}] on a line of its own, with nothing before or after it."
      problems.push(Problem { line, message })
      sections.push(Section { name, line })
    } else if not sections.is_empty() {
      sections[sections.size - 1].body.push((line, text))
    } else if not text.is_empty() {
      problems.push(Problem { line, message: "Put this under a band, such as [header]." })
    }
  }

  // Blank lines at the end only keep the bands apart for whoever reads the template.
  for edit section in sections {
    section.body.truncate((section.body.find_last_where(((_, text)) => text != "") else -1) + 1)
  }

  sections
}

// The section that `text` was surely meant to start. As wording, it would join the band above.
fn mistyped_name(text: Str) -> Text? {
  seen = unicode.trim_where(text, it => it.is_space() or unicode.is_default_ignorable(it))
  (words, rest) = unicode.split_prefix_where(
    seen.strip_prefix("[") else seen,
    it => it == ' ' or unicode.is_letter(it),
  )
  is_bracketed = rest.starts_with("]") or rest == "}" or (rest == "" and seen.starts_with("["))
  name = words.trim().lower_ascii()
  is_known = name == "page" or BandKind.all.any(kind => kind.label == name)
  if is_bracketed and is_known { name } else { none }
}

fn settings_in(section: Section) -> List<Setting> {
  section.body.filter(((_, text)) => text != "").map(((line, text)) => {
    (name, value) = text.cut('=')
    Setting { line, name: name.trim(), value: (value else "").trim() }
  })
}

fn add_band(
  edit template: Template,
  section: Section,
  most_cells: Int?,
  edit problems: List<Problem>,
) {
  kind = BandKind.all.first_where(kind => kind.label == section.name) else {
    problems.push(Problem {
      line: section.line,
      message: "There's no band called [{section.name}].",
    })

    return
  }

  if not kind.is_notice() and template.bands.any(band => band.kind == kind) {
    problems.push(Problem { line: section.line, message: "There's already a [{kind.label}] band." })
  }

  var band = Band { kind, first_line: section.line, last_line: section.line }
  for (line, text) in section.body {
    band.last_line = line
    parsed = parse_line(text, kind, most_cells) catch mistake {
      problems.push(Problem { line, message: mistake.message })
      continue
    }

    band.lines.push(Line { ..parsed, number: line })
  }

  template.bands.push(band)
}

fn missing_parts(template: Template) -> List<Problem> {
  claim result.is_empty() == template.prints_its_sums()

  required.filter_map(((kind, field)) => {
    band: read Band? = template.bands.first_where(band => band.kind == kind)
    if band?.uses(field) else false { return none }
    some(Problem {
      line: band?.first_line,
      message: "A statement needs a [{kind.label}] band that prints \{{field.name}}.",
    })
  })
}
