// A list of things to click, each with a number of customers.
import ../workspace
import ./out_of_date { OutOfDate }

pub view CountList(id: HtmlName, title: Str, hint: Str, children: view()) {
  <section class.stale={workspace.is_count_stale}>
    <header>
      <h2>{title}</h2>
      <OutOfDate is_stale={workspace.is_count_stale}/>
      <small>"Customers"</small>
    </header>
    <ul id={id}>children()</ul>
    <small>{hint}</small>
  </section>
}

pub view CountItem(label: Str, count: Str, is_here: Bool, ...button) {
  <li>
    <button class="plain" class.here={is_here} ...><span>"{label} "</span><b>{count}</b></button>
  </li>
}
