// Finds the names of bands and fields, which are tinted to set them apart from the wording.
import extra/code_view { Mark }
import ../template/parse { as_read, starts_section }

pub fn names_in(source: Str) -> List<Mark> {
  var marks = List<Mark>()
  for index, written in source.lines() {
    text = as_read(written) else continue
    is_band = starts_section(text)
    var opened: Size? = none
    for at, byte in written.bytes {
      if byte == '{' or (is_band and byte == '[' and at == written.find('[')) { opened = at }
      if (byte == '}' or (is_band and byte == ']')) and opened.take() is some(start) {
        marks.push(Mark { line: index + 1, start, end: at + 1 })
      }
    }
  }

  marks
}
