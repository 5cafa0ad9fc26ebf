// Finds a band again after edits, since the pages can be older than the text.
import ./template { Band, BandName, Template }

// What the band that's called `name` in `from` is called in `to`, if it's there.
pub fn counterpart(name: BandName, from: Template, to: Template) -> BandName? {
  found = try most_alike(name, from, to)

  // Otherwise a notice that's gone would be taken for one of those that are left.
  if most_alike(found, to, from) == name { found } else { none }
}

fn most_alike(name: BandName, from: Template, to: Template) -> BandName? {
  band = from.bands[try from.position_of(name)]
  others = to.bands.filter(other => other.kind == name.kind)
  ranks = List.filled_by(others.size, nth => {
    shared = shared_lines(band, others[nth])
    is_unchanged = shared == band.lines.size and shared == others[nth].lines.size
    (not is_unchanged, -shared, (nth - name.nth).abs(), nth)
  })

  BandName { kind: name.kind, nth: (try ranks.min()).3 }
}

fn shared_lines(band: Band, other: Band) -> Int {
  band.lines.count(line => other.lines.any(it => it.content == line.content))
}
