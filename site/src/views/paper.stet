// Draws one side of a sheet.
import ../rules/printing { PrintedBand, PrintedPage }
import ../workspace

pub view PrintedSide(printed: PrintedPage) {
  paper = workspace.shown.template.paper

  <div class="paper">
    <div class="print" style.--lines={paper.lines} style.--width={paper.width}>
      for at, band in printed.bands key at {
        // The Tab key stops at just the first of a run of rows.
        <BandOnPaper band={band} is_tab_stop={printed.bands.get(at - 1)?.name != band.name}/>
      }
    </div>
  </div>
}

pub view BlankSide() {
  <div class="paper blank">
    <p>"Left blank, so that the next customer starts on a new sheet."</p>
  </div>
}

view BandOnPaper(band: PrintedBand, is_tab_stop: Bool) {
  <button
    class="plain band"
    data-kind={band.name.kind.name}
    data-tip="Find [{band.name.kind.label}] in the template"
    tabindex={if is_tab_stop { 0 } else { -1 }}
    class.selected={workspace.selected_on_paper == band.name}
    on.click={workspace.find_definition(band.name)}
  >
    for at, line in band.lines key at {
      <span class="line {line.style.name}-line">
        if line.style == :bar { <span class="on-bar">{line.text}</span> } else { {line.text} }
      </span>
    }
  </button>
}
