// How to write a template. The bands, fields and settings are listed from the parser's tables.
import icons { Icon }
import widgets/dialog
import widgets/shortcuts
import ../commands
import ../template/parse_paper { SettingName }
import ../template/template { BandKind, Field, KeptRows, Scope }

// An example of a setting's value, and what the setting means.
fn about(name: SettingName) -> (Str, Text) {
  unset = KeptRows {}
  match name {
    :lines => ("54", "The lines on a page")
    :width => ("64", "The characters on a line. Longer text wraps")
    :sides => ("2", "Print on 1 side of a sheet, or on 2")
    :columns => ("6 * >9", "The columns' widths. * takes what's left, and > aligns to the right")
    :keep_heading => (
      "2",
      "Holds a group's heading with its first rows: {keep_range(name, unset.heading)}. It doesn't apply to a repeated heading",
    )
    :keep_subtotal =>
      ("2", "Holds a subtotal with its group's last rows: {keep_range(name, unset.subtotal)}")
    :keep_footer => (
      "2",
      "Holds the footer with the statement's last rows and everything between: {keep_range(name, unset.footer)}",
    )
  }
}

fn keep_range(name: SettingName, unset: Int) -> Text {
  (least, most) = name.number_range()
  "from {least} to {most}, and {unset} unless it's set"
}

const line_forms = [
  ("left >> right", "Text at each end of the line"),
  ("| one | two", "Cells, in the page's columns"),
  ("* words", "Bold"),
  ("! words", "White on a bar"),
  ("^ words", "A title, two lines tall"),
  ("---", "A rule"),
  ("~~~", "A line to tear along"),
  (".", "A blank line, even at the end of a band"),
  (
    "# words",
    "A comment, which isn't printed. Its # is alone, or has a space or a tab after it, so #1 is wording",
  ),
]

table heading_for(scope: Scope) -> Str {
  :statement => "Fields for any band"
  :group     => "Fields for groups, rows and subtotals"
  :row       => "Fields for rows"
}

pub view Guide(on.close) {
  <dialog.Sheet class="guide" side={:right} aria-label="Writing a template" on.close={on.close()}>
    <header>
      <h2>"Writing a template"</h2>
      <button class="ghost icon" aria-label="Close" on.click={on.close()}>
        <Icon name={icons.x}/>
      </button>
    </header>
    <p>
      "A band is a name in brackets and the lines under it. It's never split between pages, so write a long notice as several."
    </p>
    <Terms title="Bands">
      for kind in BandKind.all { <Term name="[{kind.label}]" meaning={kind.printed}/> }
    </Terms>
    <Terms title="Lines">
      for (form, meaning) in line_forms key form { <Term name={form} meaning={meaning}/> }
    </Terms>
    <p id="pasting-rule">
      "No-break spaces at the end of a line are ignored, as ordinary spaces are. A soft hyphen is read as if it weren't there."
    </p>
    for scope in Scope.all {
      <Terms title={heading_for(scope)}>
        for field in Field.all.filter(it => it.scope == scope) {
          <Term name="\{{field.name}}" meaning={field.meaning}/>
        }
      </Terms>
    }
    <FigureRule/>
    <Terms title="Settings, under [page]">
      for name in SettingName.all {
        (value, meaning) = about(name)
        <Term name="{name.label} = {value}" meaning={meaning}/>
      }
    </Terms>
    <p id="setting-rule">
      "Give each setting once. Giving it again is a mistake, even with the same value or under a second [page]."
    </p>
    <KeepRule/>
    <OptionalNoticeRule/>
    <section id="undo-rule">
      <h3>"Undo and Redo"</h3>
      <p>
        "They only give a text that the draft had, and start afresh when it's replaced: by Discard, Open, Start over or another tab."
      </p>
    </section>
    <section>
      <h3>"Keys, outside the editor"</h3>
      <shortcuts.Sheet commands={commands.all}/>
    </section>
  </dialog.Sheet>
}

view FigureRule() {
  names = Field.all.filter(it => it.is_figure()).map(it => "\{{it.name}}")

  <section id="figure-rule">
    <h3>"Sums of money"</h3>
    <p>
      "A figure prints whole on one line, with its sign and its £, and may move whole to the next. "
      "These fields are figures: {names.join(", ")}."
    </p>
    <p>
      "It's a mistake to leave one too little room on any sample, whether in a cell, beside >> or in a title. "
      "A carried total needs room for its statement's widest balance. "
      "In [first header], \{balance} is the opening balance, and takes just the room that \{opening} does. "
      "A page's total needs room for the widest sum of any run of its statement's rows."
    </p>
  </section>
}

view KeepRule() {
  <section id="keep-rule">
    <h3>"Keeps"</h3>
    <p>
      "A keep holds bands together on one page. With fewer rows, it holds them all. "
      "It does nothing if there are no rows, or its band is missing or empty."
    </p>
    <p>
      "It's waived wherever what it holds wouldn't fit by itself on a later page, with the header and totals that it would need there. "
      "A heading's hold on its first row is never waived or parted."
    </p>
    <p>
      "Each page ends at the last place that fits, leaves the page not empty, and parts no keep that isn't waived. "
      "If there's no such place, it ends where it would without keeps. "
      "“A keep is parted” points to the page before the break, whether or not the keep was waived."
    </p>
  </section>
}

view OptionalNoticeRule() {
  <section id="optional-rule">
    <h3>"Optional notices"</h3>
    <p>
      "An optional notice never adds a sheet. It prints among the other notices, in the template's order, whole or not at all."
    </p>
    <p>
      "A statement is laid out with none of them, and then each is tried in order, along with those already taken. "
      "It's taken if that brings no mistake, no more sheets, and no more breaks that part a keep, waived or not. "
      "So one may use a blank back, and a short one may get in where an earlier one didn't."
    </p>
    <p>
      "One that's too tall is just left out, but its figures are judged on every sample. "
      "“An optional notice is left out” points to the statement's last page."
    </p>
    <p>
      "Each is listed under the mailing, with the number of customers who get it. "
      "Click it to find its definition, and to see how many fewer would get it with one more line."
    </p>
  </section>
}

view Terms(title: Str, children: view()) {
  <section><h3>{title}</h3><dl class="terms">children()</dl></section>
}

view Term(name: Str, meaning: Str) {
  <dt><code>{name}</code></dt>
  <dd>{meaning}</dd>
}
