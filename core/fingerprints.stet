// Random 128-bit numbers, which name forks and writes without a shared counter.
//
// The sum of a set's fingerprints is a fingerprint of that set, in whatever order it was built. So
// two sets of writes can be compared in constant time. The chance that two different sets have the
// same sum is about that of two random UUIDs being equal.

import siphash
import u128 { U128 }

pub type Fingerprint { bits: U128 }

// The fingerprint of an empty set.
pub const zero = Fingerprint { bits: u128.zero }

pub spec fn Fingerprint.number(self) -> Int {
  opaque

  claim 0 <= result < 1 << 128 and (result == 0) == (self == zero)

  @bits.value()
}

// A sum keeps only its low 128 bits.
pub spec fn wrapped(number: Int) -> Int {
  opaque

  claim if number == 0 { result == 0 }

  number.floor_mod(1 << 128)
}

pub proof fn parts_may_wrap(one: Int, other: Int) {
  claim wrapped(wrapped(one) + other) == wrapped(one + other)
  claim wrapped(one + wrapped(other)) == wrapped(one + other)
  claim wrapped(wrapped(one) + wrapped(other)) == wrapped(one + other)
}

pub fn Fingerprint.plus(self, other: Fingerprint) -> Fingerprint {
  claim result.number() == wrapped(@number() + other.number())

  Fingerprint { bits: @bits.wrapping_add(other.bits) }
}

pub fn Fingerprint.minus(self, other: Fingerprint) -> Fingerprint {
  claim result.number() == wrapped(@number() - other.number())

  Fingerprint { bits: @bits.wrapping_sub(other.bits) }
}

pub fn sum(parts: [Fingerprint]) -> Fingerprint {
  var total = zero
  for part in parts { total = total.plus(part) }
  total
}

pub fn Fingerprint.low_bits(self) -> u64 { @bits.low }

// Makes fingerprints that no other source makes. A copy would repeat them, so it can't be copied.
pub unique type Source { key: [u8; 16], drawn: u64 = 0 }

pub fn Source.new() -> Source uses Random.bytes {
  random = Random.bytes(16)
  var key: [u8; 16] = [0; 16]
  for at in 0..16 { key[at] = random[at] }
  Source { key }
}

pub fn Source.next(edit self) -> Fingerprint {
  high = siphash.siphash13(@key, @drawn, [])
  low = siphash.siphash13(@key, @drawn + 1, [])
  @drawn += 2
  Fingerprint { bits: U128 { high, low } }
}

// Returns a second source. It uses no port, so that a task on any core can fork.
pub fn Source.split(edit self) -> Source { Source { key: @next().bits.le_bytes() } }

// Returns a fingerprint that's unrelated to any other, and is always the same for these two inputs.
pub fn Fingerprint.derived(self, index: u64) -> Fingerprint {
  var source = Source { key: @bits.le_bytes(), drawn: 2 * index }
  source.next()
}
