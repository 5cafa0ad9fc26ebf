// The optional notices, each with the number of customers who get it.
import ../template/template { BandName }
import ../workspace
import ./count_list { CountItem, CountList }

pub view OptionalNotices() {
  live template = workspace.shown.template
  live positions = @template.optional_notices()

  if not @positions.is_empty() {
    <CountList
      id="optional-notices"
      title="Optional notices"
      hint="Click a notice to find it in the template."
    >
      for nth, position in @positions key nth {
        words = @template.bands[position].first_words() else "(no wording)"
        <NoticeItem name={BandName { kind: :optional_notice, nth }} words={words}/>
      }
    </CountList>
  }
}

view NoticeItem(name: BandName, words: Str) {
  live customers = workspace.customers_given(name)

  <CountItem
    label={words}
    count={@customers?.with_commas() else "…"}
    is_here={workspace.selected_on_paper == name}
    on.click={workspace.find_definition(name)}
  />
}
