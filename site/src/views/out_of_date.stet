// Marks the counts beside it, if they don't belong to the text that's on the screen.

pub view OutOfDate(is_stale: Bool) {
  if is_stale { <span class="badge warning out-of-date">"Out of date"</span> }
}
