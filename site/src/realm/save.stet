// A kingdom as text, to be kept from one visit to the next.
import json
import ./kingdom { Kingdom }

pub fn write(realm: Kingdom) -> Text { json.encode(realm) }

// It's none unless the whole text is a kingdom that keeps its rules. The reader tests those that
// are claims on a type, and `is_sound` tests the rest.
pub fn read(text: Str) -> Kingdom? {
  loaded = json.decode_strict<Kingdom>(text, accepts_non_finite: false) catch _ { return none }
  if loaded.is_sound() { loaded } else { none }
}
