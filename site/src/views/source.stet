// The draft or the approved template. The pages on show are those of the same version.
import extra/code_view
import widgets/tabs
import ../saved
import ../versions
import ../workspace { Version }
import ./editor { Editor }
import ./line_price { LinePrice }

pub view Source() {
  <tabs.Tabs
    id="versions"
    class="area-tabs"
    aria-label="Version"
    items={Version.all}
    selected={workspace.version}
    on.select={workspace.show_version(value)}
  >
    view label(version) { {version.label} }
  </tabs.Tabs>
  <tabs.Panel id="versions" class="area-panel">
    // The editor is only hidden, so that it keeps its caret.
    <div class="editor" hidden={workspace.version != :draft}><Editor/></div>
    if workspace.version == :approved {
      <div id="approved-frame" class="read-only">
        <code_view.Lines
          id="approved-source"
          title="Approved template"
          text={saved.approved}
          marked={workspace.selected_lines}
        />
      </div>
    }
  </tabs.Panel>
  <LinePrice/>
}
