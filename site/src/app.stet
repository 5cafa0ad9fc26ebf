import icons { Icon }
import ./views/preview { Preview }

view Page() {
  <div class="app">
    <header class="top-bar">
      <h1><Icon name={icons.mails}/>"Carried Forward"</h1>
      <p class="wide-only">"See what a line of wording costs before it's mailed."</p>
    </header>
    <main><section class="pane"><Preview/></section></main>
  </div>
}
