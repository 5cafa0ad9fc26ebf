import icons { Icon }
import extra/panes { Pane, Panes }
import widgets/toasts
import widgets/tooltips
import ./views/cases { AwkwardCases }
import ./views/impact { Impact }
import ./views/preview { Preview }
import ./views/source { Source }
import ./views/totals { MailingTotals }

const layout = [
  Pane { label: "Template", size: 430, least: 280 },
  Pane { label: "Samples", least: 380 },
  Pane { label: "Mailing", size: 320, least: 290 },
]

view Page() {
  <div class="app">
    <header class="top-bar">
      <h1><Icon name={icons.mails}/>"Carried Forward"</h1>
      <p class="wide-only">"See what a line of wording costs before it's mailed."</p>
    </header>
    <main>
      <Panes panes={layout}>
        view pane(index) {
          match index {
            0 => <section class="work-area"><Source/></section>
            1 => <section class="work-area"><Preview/></section>
            else => <aside class="findings"><Impact/><MailingTotals/><AwkwardCases/></aside>
          }
        }
      </Panes>
    </main>
    <toasts.ToastList/>
    <tooltips.Tooltips/>
  </div>
}
