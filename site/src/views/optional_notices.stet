// The optional notices, each with the number of customers who get it.
import ../estimate
import ../template/template { BandName }
import ../workspace
import ./count_list { CountItem, CountList }

pub view OptionalNotices() {
  live template = workspace.shown.template
  live positions = @template.positions_of(:optional_notice)

  if not @positions.is_empty() {
    <CountList
      id="optional-notices"
      title="Optional notices"
      hint="Click a notice to find it in the template."
    >
      for nth, position in @positions key nth {
        words = @template.bands[position].first_words() else "(no wording)"
        <NoticeItem name={BandName { kind: :optional_notice, nth }} words={words}/>
      }
    </CountList>
  }
}

view NoticeItem(name: BandName, words: Str) {
  live band = workspace.counted_position(name)
  live customers: Int? = if workspace.count is some(count) and @band is some(band) {
    count.customers_given(band, estimate.customers)
  } else {
    none
  }

  <CountItem
    label={words}
    count={@customers?.with_commas() else "…"}
    is_here={workspace.selected_on_paper == name}
    on.click={workspace.find_definition(name)}
  />
}
