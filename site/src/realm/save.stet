// A kingdom as text, to be kept from one visit to the next.
import json
import ./kingdom { Kingdom }

pub fn write(realm: Kingdom) -> Text { json.encode(realm) }

// It's none unless the whole text is a kingdom that keeps the claims of all its parts.
pub fn read(text: Str) -> Kingdom? {
  json.decode_saved<Kingdom>(text) catch _ { none }
}
