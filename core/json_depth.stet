// Measures how deeply the JSON inside an encoded value is nested, without parsing it.

import bytes
import json

// In bytes, JSON is the one value of a case, whose header and name take three bytes.
const json_marker: List<u8> = copy bytes.encode(json.Tree.null)[..3]
const json_levels = json.Options {}.max_depth

// If this is true, no JSON in the value is too deep for its reader. Other bytes may look like the
// marker, but that can only cause a needless doubt.
pub fn has_only_shallow_json(encoded: [u8]) -> Bool {
  var start = 0
  while encoded[start..].find_bytes(json_marker) is some(gap) {
    start += gap + json_marker.size
    var at = start
    text = bytes.try_decode_at<[u8]>(encoded, edit at) else return false
    if not is_shallow(text) { return false }
  }

  true
}

fn is_shallow(json_text: [u8]) -> Bool {
  if json_text.count(byte => byte is '[' | '{') <= json_levels { return true }

  var depth = 0, at = 0
  while at < json_text.size and depth <= json_levels {
    byte = json_text[at]
    depth += Int(byte is '[' | '{') - Int(byte is ']' | '}')
    at = if byte == '"' { end_of_string(json_text, at) } else { at + 1 }
  }

  depth <= json_levels
}

fn end_of_string(json_text: [u8], start: Int) -> Int {
  var at = start + 1
  while at < json_text.size and json_text[at] != '"' {
    at += if json_text[at] == '\\' { 2 } else { 1 }
  }

  at + 1
}
