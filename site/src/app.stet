import icons { Icon }
import site
import extra/panes { Pane, Panes }
import widgets/dialog
import widgets/shortcuts
import widgets/toasts
import widgets/tooltips
import ./commands
import ./views/approved_warning { ApprovedWarning }
import ./views/cases { AwkwardCases }
import ./views/file_buttons { FileButtons }
import ./views/guide { Guide }
import ./views/impact { Impact }
import ./views/optional_notices { OptionalNotices }
import ./views/preview { Preview }
import ./views/source { Source }
import ./views/totals { MailingTotals }

// Counting takes a third of the time as Wasm.
const config = site.Config { wasm: ["site/src/mailing/count"] }

const layout = [
  Pane { label: "Template", size: 430, least: 280 },
  Pane { label: "Samples", least: 380 },
  Pane { label: "Mailing", size: 320, least: 290 },
]

view Page() {
  var listener = shortcuts.Listener()

  <div
    class="app"
    on.keydown={
      commands.hear_undo_key(event)
      if @listener.press(event, commands.all) is some(chosen) { commands.perform(chosen) }
    }
  >
    <TopBar/>
    <ApprovedWarning/>
    <WorkAreas/>
    if commands.is_guide_open { <Guide on.close={commands.close_guide()}/> }
    <dialog.ConfirmDialog/>
    <toasts.ToastList/>
    <tooltips.Tooltips/>
  </div>
}

view TopBar() {
  <header class="top-bar">
    <h1><Icon name={icons.mails}/>"Carried Forward"</h1>
    <p>"See what a line of wording costs before it's mailed."</p>
    <FileButtons/>
    <button class="ghost" aria-label="Guide" on.click={commands.perform(:guide)}>
      <Icon name={icons.book_open}/><span class="wide-only">"Guide"</span>
    </button>
  </header>
}

view WorkAreas() {
  <main>
    <Panes panes={layout}>
      view pane(index) {
        match index {
          0 => <section class="work-area"><Source/></section>
          1 => <section class="work-area"><Preview/></section>
          else => <aside class="findings">
            <Impact/><MailingTotals/><OptionalNotices/><AwkwardCases/>
          </aside>
        }
      }
    </Panes>
  </main>
}
