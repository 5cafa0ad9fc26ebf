// The example template that the page comes with.

pub const example_source: Str = embed "starter.txt"

// A first visit opens with one line already added, to show what the page is for.
pub const first_draft = example_source.replace(
  "the day before.\n",
  "the day before.\nThank you for your continued custom.\n",
)
