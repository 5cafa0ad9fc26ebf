import ./flow { Part }

// Each letter is a block: a heading, a row, a subtotal, a notice or a footer. A capital is empty.
fn held(letters: Str, kept: KeptRows) -> List<Text> {
  blocks = letters.char_list().map(letter => {
    part: Part = match letter {
      'h' | 'H' => :heading(0)
      'r' => :row(0)
      's' | 'S' => :subtotal(0)
      'n' => :notice(0)
      else => :footer
    }

    Block { part, height: if letter is 'a'..='z' { 1 } else { 0 } }
  })

  keeps_in(blocks, kept).map(keep => Text(letters[keep.start..keep.end]))
}

test "a heading holds its first rows, and never its subtotal" {
  expect held("hrrrshrsf", KeptRows {}) == ["hr", "hr"]
  expect held("hrrrshrsf", KeptRows { heading: 2 }) == ["hrr", "hr"]
}

test "a subtotal holds its own group's last rows, and their heading if it holds them all" {
  expect held("HrrrsHrrsHrsf", KeptRows { subtotal: 2 }) == ["rrs", "Hrrs", "Hrs"]
}

test "a footer holds the last rows and everything between" {
  expect held("HrrsHrsnf", KeptRows { footer: 1 }) == ["Hrsnf"]
  expect held("HrrsHrsnf", KeptRows { footer: 2 }) == ["rsHrsnf"]
  expect held("HrrsHrsnf", KeptRows { footer: 9 }) == ["HrrsHrsnf"]
}

test "a keep does nothing without rows, or if its band is empty" {
  all = KeptRows { heading: 3, subtotal: 3, footer: 3 }
  expect held("nf", all) == []
  expect held("HrrSnF", all) == []
}
