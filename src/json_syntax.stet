// Checks that text is JSON, whatever it means.
import json

// A repeated name or deep nesting is still JSON. Those are left to `json.decode_strict`, which can
// say which field is at fault.
pub fn check(text: [u8]) {
  options = json.Options { max_depth: 1, allow_duplicates: true, keep_deeper_raw: true }
  _ = json.parse_with(text, options)
}

pub fn has_error(text: [u8]) -> Bool {
  check(text) catch e { return e.cause is :not_json }
  false
}
