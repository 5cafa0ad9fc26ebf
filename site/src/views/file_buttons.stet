// Getting a template into the page, and out of it.
import browser
import icons { Icon }
import uploads
import widgets/dialog
import widgets/toasts
import ../saved
import ../versions
import ../workspace

// A larger file was surely chosen by mistake, and would hold up the page.
const largest_file = 50_000

pub view FileButtons() {
  <uploads.FileButton
    class="ghost"
    aria-label="Open"
    accept=".txt,text/plain"
    multiple={false}
    on.files={for file in value { open(file) }}
  >
    <Icon name={icons.folder_open}/><span class="wide-only">"Open"</span>
  </uploads.FileButton>
  <button class="ghost" aria-label="Download" on.click={download()}>
    <Icon name={icons.download}/><span class="wide-only">"Download"</span>
  </button>
  <button class="ghost" aria-label="Start over" on.click={start_over()}>
    <Icon name={icons.rotate_ccw}/><span class="wide-only">"Start over"</span>
  </button>
}

action open(file: File) {
  skip if running

  source = if Files.size(file) > largest_file { none } else { await Files.read_text(file) }
  text = source else {
    toasts.show("A template is a text file of up to {largest_file / 1000} KB.", kind: :error)
    return
  }

  await replace_draft(text.replace("\r\n", "\n").replace("\r", "\n"))
}

// Asks first, if that would lose any changes.
pub fn replace_draft(source: Text) {
  if saved.draft != saved.approved {
    detail = "Its changes haven't been approved, and will be lost."
    if not await dialog.confirm(
      "Replace the draft?",
      detail: detail,
      accept: "Replace",
      is_destructive: true,
    ) {
      return
    }
  }

  saved.set_draft(source)
  workspace.show_version(:draft)
}

fn download() {
  Files.download(File([workspace.source], "statement-{workspace.version.name}.txt"))
}

action start_over() {
  skip if running

  detail = "Your draft and your approved template will both be lost."
  if await dialog.confirm(
    "Go back to the example?",
    detail: detail,
    accept: "Go back",
    is_destructive: true,
  ) {
    versions.start_over()
  }
}
