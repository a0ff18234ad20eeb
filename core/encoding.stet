// Values are kept as bytes, which is how one revision holds variables of many types.
//
// There are three ways to encode a value, which give the same bytes. Only what a write or a join
// stores is checked, and the other two leave that out on purpose.

import bytes { Anywhere, Bytes }
import format { Layout }
import ./readability { can_read_back }
import ./trie

// Tells apart types whose bytes mean different things.
pub const type_code<T: Bytes<Anywhere>>: u64 = code_of(bytes.layout<T, Anywhere>)

// This runs as the program is built, so a refused type is a compile error.
fn code_of(layout: Layout) -> u64 {
  if layout.skips_a_field() {
    fail Refused {
      message: "A variable's type can't skip a field, since a revision would lose it.",
    }
  }

  var shape = List<u8>()
  bytes.encode_deep_to(layout.shape(), edit shape)
  trie.hash_bytes(shape)
}

// Returns the bytes to store for a value. Some types can write what they can't read, and storing
// that would put it out of reach, along with whatever is read with it.
pub fn encode_to_store<T: Bytes<Anywhere> + Owned>(variable: Str, value: T) -> List<u8> {
  encoded = bytes.encode(value)
  if not can_read_back<T>(encoded) {
    panic("the variable {variable} was given a value that couldn't be read back")
  }

  encoded
}

// Returns the bytes to look up a key or an element by, or to remove an element by. They're only
// compared, so a value that couldn't be read back just isn't found.
pub fn encode_to_find<T: Bytes<Anywhere>>(value: T) -> List<u8> { bytes.encode(value) }

// Returns the bytes of a custom variable's initial value. A program may set the variable before it
// reads or merges it, and then these are never read.
pub fn encode_initial<T: Bytes<Anywhere>>(value: T) -> List<u8> { bytes.encode(value) }

pub fn decode<T: Bytes<Anywhere>>(encoded: [u8]) -> T {
  var at = 0
  decode_next<T>(encoded, edit at)
}

// Reads the value at `at`, and moves `at` past it.
pub fn decode_next<T: Bytes<Anywhere>>(encoded: [u8], edit at: Int) -> T {
  bytes.try_decode_at<T>(encoded, edit at) else panic("a variable's type must read what it wrote")
}
