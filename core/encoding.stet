// Values are kept as bytes, which is how one revision holds variables of many types.

import bytes { Anywhere, Bytes }
import format { Declared, Layout, Written }
import json
import ./trie

// Tells apart types whose bytes mean different things.
pub const type_code<T: Bytes<Anywhere>>: u64 = code_of(bytes.layout<T, Anywhere>)

// This runs as the program is built, so a refused type is a compile error.
fn code_of(layout: Layout) -> u64 {
  if layout.skips_a_field() {
    fail Refused {
      message: "A variable's type can't skip a field, since a revision would lose it.",
    }
  }

  var shape = List<u8>()
  bytes.encode_deep_to(layout.shape(), edit shape)
  trie.hash_bytes(shape)
}

// Returns the bytes to store for a value. Some types can write what they can't read, and storing
// that would put it out of reach, along with whatever is read with it.
pub fn encode_for<T: Bytes<Anywhere> + Owned>(variable: Str, value: T) -> List<u8> {
  encoded = bytes.encode(value)
  if not risk<T>.is_ruled_out(encoded) and bytes.try_decode<T>(encoded) is none {
    panic("the variable {variable} was given a value that couldn't be read back")
  }

  encoded
}

// What could make a type's reader refuse what its writer wrote, from least to most. Reading a value
// takes several times as long as writing it, so it's only tried if this leaves a doubt.
type Risk = nothing | deep_json | anything

const risk<T: Bytes<Anywhere>>: Risk = risk_of(bytes.layout<T, Anywhere>)

// allow(may-not-terminate): each call is given a part of its caller's layout, as the program is built
fn risk_of(layout: Layout) -> Risk {
  worst([risk_of_part(layout.root)].list() + layout.types.map(risk_of_type))
}

fn worst(risks: [Risk]) -> Risk { risks.max_by(one => Int(one)) else :nothing }

fn risk_of_type(declared: Declared) -> Risk {
  if declared.is_only_named or declared.laid is :stand_in(_, false) | :text(_) | :by_hand {
    return :anything
  }

  worst(declared.laid.parts().map(risk_of_part))
}

fn risk_of_part(part: Written) -> Risk {
  match part {
    :by_hand("json.Tree" | "json.RawJson" | "json.Number") => :deep_json
    :json_text(inner) if risk_of(inner) == :nothing and not inner.may_lose_a_part() => :nothing
    :by_hand(_) | :json_text(_) | :flat(_) | :anything | :unknown => :anything
    else => worst(part.parts().map(risk_of_part))
  }
}

fn Risk.is_ruled_out(self, encoded: [u8]) -> Bool {
  encoded.size <= json.max_size
    and (self == :nothing or (self == :deep_json and has_only_shallow_json(encoded)))
}

// In bytes, JSON is the one value of a case, whose header and name take three bytes.
const json_marker: List<u8> = copy bytes.encode(json.Tree.null)[..3]
const json_levels = json.Options {}.max_depth

// Other bytes may look like the marker, but that can only cause a needless doubt.
fn has_only_shallow_json(encoded: [u8]) -> Bool {
  var start = 0
  while encoded[start..].find_bytes(json_marker) is some(gap) {
    start += gap + json_marker.size
    var at = start
    text = bytes.try_decode_at<[u8]>(encoded, edit at) else return false
    if not is_shallow(text) { return false }
  }

  true
}

fn is_shallow(json_text: [u8]) -> Bool {
  if json_text.count(byte => byte is '[' | '{') <= json_levels { return true }

  var depth = 0, at = 0
  while at < json_text.size and depth <= json_levels {
    byte = json_text[at]
    depth += Int(byte is '[' | '{') - Int(byte is ']' | '}')
    at = if byte == '"' { end_of_string(json_text, at) } else { at + 1 }
  }

  depth <= json_levels
}

fn end_of_string(json_text: [u8], start: Int) -> Int {
  var at = start + 1
  while at < json_text.size and json_text[at] != '"' {
    at += if json_text[at] == '\\' { 2 } else { 1 }
  }

  at + 1
}

pub fn decode<T: Bytes<Anywhere>>(encoded: [u8]) -> T {
  var at = 0
  decode_next<T>(encoded, edit at)
}

// Reads the value at `at`, and moves `at` past it.
pub fn decode_next<T: Bytes<Anywhere>>(encoded: [u8], edit at: Int) -> T {
  bytes.try_decode_at<T>(encoded, edit at) else panic("a variable's type must read what it wrote")
}
