// Values are kept as bytes, which is how one revision holds variables of many types.

import bytes { Anywhere, Bytes }
import format
import ./trie

// Tells apart types whose bytes mean different things.
pub const type_code<T: Bytes<Anywhere>>: u64 = code_of(bytes.layout<T, Anywhere>)

// This runs as the program is built, so a refused type is a compile error.
fn code_of(layout: format.Layout) -> u64 {
  if layout.skips_a_field() {
    fail Refused {
      message: "A variable's type can't skip a field, since a revision would lose it.",
    }
  }

  var shape = List<u8>()
  bytes.encode_deep_to(layout.shape(), edit shape)
  trie.hash_bytes(shape)
}

pub fn decode<T: Bytes<Anywhere>>(encoded: [u8]) -> T {
  var at = 0
  decode_next<T>(encoded, edit at)
}

// Reads the value at `at`, and moves `at` past it.
pub fn decode_next<T: Bytes<Anywhere>>(encoded: [u8], edit at: Int) -> T {
  bytes.try_decode_at<T>(encoded, edit at) else panic("a variable's type must read what it wrote")
}
