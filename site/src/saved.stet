// The text of each version, which is kept in the browser and is the same in every tab.
import json
import storage
import ./starter { example_source, first_draft }

live draft_slot = storage.slot("draft", first_draft, from_text: decode)
live approved_slot = storage.slot("approved", Text(example_source), from_text: decode)

// What can't be decoded is taken as it stands, so that it can be seen and mended.
fn decode(stored: Str) -> Text? { some(json.try_decode<Text>(stored) else Text(stored)) }

pub live draft = @draft_slot.value
pub live approved = @approved_slot.value

pub fn set_draft(source: Text) { @draft_slot.set(source) }

// This checks nothing, so a view calls `versions.approve_draft` instead.
pub fn set_approved(source: Text) { @approved_slot.set(source) }
