// How to write a template. The bands and fields are listed from the tables that the parser uses.
import icons { Icon }
import widgets/dialog
import widgets/shortcuts
import ../commands
import ../template/template { BandKind, Field, Scope }

const settings = [
  ("lines = 54", "The lines on a page"),
  ("width = 64", "The characters on a line. Longer text wraps"),
  ("sides = 2", "Print on 1 side of a sheet, or on 2"),
  ("columns = 6 * >9", "The columns' widths. * takes what's left, and > aligns to the right"),
]

const line_forms = [
  ("left >> right", "Text at each end of the line"),
  ("| one | two", "Cells, in the page's columns"),
  ("* words", "Bold"),
  ("! words", "White on a bar"),
  ("^ words", "A title, two lines tall"),
  ("---", "A rule"),
  ("~~~", "A line to tear along"),
  (".", "A blank line, even at the end of a band"),
  ("# words", "A comment, which isn't printed"),
]

table heading_for(scope: Scope) -> Str {
  :statement => "Fields for any band"
  :group     => "Fields for groups, rows and subtotals"
  :row       => "Fields for rows"
}

pub view Guide(on.close) {
  <dialog.Sheet class="guide" side={:right} aria-label="Writing a template" on.close={on.close()}>
    <header>
      <h2>"Writing a template"</h2>
      <button class="ghost icon" aria-label="Close" on.click={on.close()}>
        <Icon name={icons.x}/>
      </button>
    </header>
    <p>
      "A band is a name in brackets and the lines under it. It's never split between pages, so write a long notice as several."
    </p>
    <Terms title="Bands">
      for kind in BandKind.all { <Term name="[{kind.label}]" meaning={kind.printed}/> }
    </Terms>
    <Terms title="Lines">
      for (form, meaning) in line_forms key form { <Term name={form} meaning={meaning}/> }
    </Terms>
    for scope in Scope.all {
      <Terms title={heading_for(scope)}>
        for field in Field.all.filter(it => it.scope == scope) {
          <Term name="\{{field.name}}" meaning={field.meaning}/>
        }
      </Terms>
    }
    <FigureRule/>
    <Terms title="Settings, under [page]">
      for (setting, meaning) in settings key setting { <Term name={setting} meaning={meaning}/> }
    </Terms>
    <section>
      <h3>"Keys, outside the editor"</h3>
      <shortcuts.Sheet commands={commands.all}/>
    </section>
  </dialog.Sheet>
}

view FigureRule() {
  names = Field.all.filter(it => it.is_figure()).map(it => "\{{it.name}}")

  <section id="figure-rule">
    <h3>"Sums of money"</h3>
    <p>
      "A figure prints whole on one line, with its sign and its £, and may move whole to the next. "
      "These fields are figures: {names.join(", ")}."
    </p>
    <p>
      "It's a mistake to leave one too little room on any sample, whether in a cell, beside >> or in a title. "
      "A carried total needs room for its statement's widest balance."
    </p>
  </section>
}

view Terms(title: Str, children: view()) {
  <section><h3>{title}</h3><dl class="terms">children()</dl></section>
}

view Term(name: Str, meaning: Str) {
  <dt><code>{name}</code></dt>
  <dd>{meaning}</dd>
}
