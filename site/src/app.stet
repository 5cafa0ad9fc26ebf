import icons { Icon }
import extra/panes { Pane, Panes }
import widgets/tooltips
import ./views/editor { Editor }
import ./views/preview { Preview }

const layout = [
  Pane { label: "Template", size: 430, least: 280 },
  Pane { label: "Samples", least: 380 },
]

view Page() {
  <div class="app">
    <header class="top-bar">
      <h1><Icon name={icons.mails}/>"Carried Forward"</h1>
      <p class="wide-only">"See what a line of wording costs before it's mailed."</p>
    </header>
    <main>
      <Panes panes={layout}>
        view pane(index) {
          <section class="work-area">
            if index == 0 { <Editor/> } else { <Preview/> }
          </section>
        }
      </Panes>
    </main>
    <tooltips.Tooltips/>
  </div>
}
