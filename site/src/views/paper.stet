// Draws one side of a sheet.
import ../rules/printing { PrintedBand, PrintedPage }
import ../template/template { Paper }

pub view PrintedSide(printed: PrintedPage, paper: Paper) {
  <div class="paper">
    <div class="print" style.--lines={paper.lines} style.--width={paper.width}>
      for at, band in printed.bands key at { <BandOnPaper band={band}/> }
    </div>
  </div>
}

pub view BlankSide() {
  <div class="paper blank">
    <p>"Left blank, so that the next customer starts on a new sheet."</p>
  </div>
}

view BandOnPaper(band: PrintedBand) {
  <div class="band" data-kind={band.kind.name}>
    for at, line in band.lines key at {
      <span class="line {line.style.name}-line">{line.text}</span>
    }
  </div>
}
