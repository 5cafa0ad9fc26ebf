// Finds a band again after edits, since the pages can be older than the text.
import ./template { Band, BandName, Template }

// What the band that's called `name` in `from` is called in `to`, if it's there.
pub fn counterpart(name: BandName, from: Template, to: Template) -> BandName? {
  found = try most_alike(name, from, to)

  // Otherwise a notice that's gone would be taken for one of those that are left.
  if most_alike(found, to, from) == name { found } else { none }
}

fn most_alike(name: BandName, from: Template, to: Template) -> BandName? {
  band = from.bands[try from.position_of(name)]

  // Every optional notice is looked for after an edit, and most are just where they were.
  if to.position_of(name) is some(at) and is_unchanged(band, to.bands[at]) { return name }

  others = to.bands.filter(other => other.kind == name.kind)
  ranks = List.filled_by(others.size, nth => {
    other = others[nth]
    (not is_unchanged(band, other), -shared_lines(band, other), (nth - name.nth).abs(), nth)
  })

  BandName { kind: name.kind, nth: (try ranks.min()).3 }
}

fn is_unchanged(band: Band, other: Band) -> Bool {
  band.lines.size == other.lines.size and shared_lines(band, other) == band.lines.size
}

fn shared_lines(band: Band, other: Band) -> Int {
  band.lines.count(line => other.lines.any(it => it.content == line.content))
}
