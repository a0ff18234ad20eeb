// The contents of a keyed variable. Each key records its own writes and is joined by itself, as a
// plain variable is.

import ./cells { Custom }
import ./fingerprints { Fingerprint }
import ./lists { Items }
import ./sets { Handover, Members }
import ./tallies { Tally }
import ./trie { Fingerprinted, Hashed, Trie }

pub data EncodedKey { bytes: List<u8> }

pub EncodedKey is Hashed {
  fn hash(self) -> u64 { trie.hash_bytes(@bytes) }
}

// What a key holds. Each kind of variable uses its own parts, and leaves the others empty.
pub data Value {
  tally: Tally = Tally.new(),
  items: Items = Items.new(),
  members: Members = Members.new(),

  // A custom key also adds 0 to the tally for each value that it's given, which tells whether any
  // of those writes is still to be undone.
  encoded: Frozen<List<u8>>? = none,
}

pub fn Value.bytes(self) -> [u8] {
  encoded = @encoded else panic("a custom key that's present holds an encoded value")
  encoded.value
}

fn Value.is_empty(self) -> Bool {
  @tally.is_empty() and @items.size == 0 and @members.size() == 0
}

// `writes` is the sum of a fingerprint for each write to the key, including its removals.
type Entry { writes: Fingerprint, value: Value = Value {} }

Entry is Fingerprinted {
  fn fingerprint(self) -> Fingerprint { @writes }
}

// Of a key that's been written and is absent, only `writes` is kept. A later join needs that to
// tell which sides wrote it.
pub type Keys { present: Trie<EncodedKey, Entry>, absent: Trie<EncodedKey, Fingerprint> }

pub fn Keys.new() -> Keys { Keys { present: Trie.new(), absent: Trie.new() } }

// Counts the keys that are present.
pub fn Keys.size(self) -> Int { @present.size() }

// Returns none if the key is absent.
pub fn Keys.get(self, key: EncodedKey) -> read Value? {
  from self

  @present.get(key)?.value
}

// Returns the keys that are present, in order of their bytes.
pub fn Keys.list(self) -> List<EncodedKey> { in_order(@present.keys()) }

pub fn in_order(take keys: List<EncodedKey>) -> List<EncodedKey> {
  keys.sort_with((one, other) => one.bytes < other.bytes)
  keys
}

// This is zero for a key that has never been written.
pub fn Keys.writes(self, key: EncodedKey) -> Fingerprint {
  if @present.get(key) is some(entry) { return entry.writes }
  @absent.get(key) else fingerprints.zero
}

// Records a write, whose `id` must be new.
pub fn Keys.write(edit self, key: EncodedKey, id: Fingerprint, change: nonblocking fn(edit Value)) {
  @update(key, @writes(key).plus(id), change)
}

fn Keys.update(
  edit self,
  key: EncodedKey,
  writes: Fingerprint,
  change: nonblocking fn(edit Value),
) {
  @present.update(key, (edit held) => {
    var entry = held.take() else Entry { writes }
    entry.writes = writes
    change(edit entry.value)
    if not entry.value.is_empty() { held = entry }
  })

  if not @present.has(key) {
    @absent.put(key, writes)
  } else if @absent.has(key) {
    @absent.remove(key)
  }
}

// Returns the keys that `later` has written since, in no particular order.
fn Keys.written_in(self, later: Keys) -> List<EncodedKey> {
  written = @present.changes(later.present).filter(change => change.after is not none)
  removed = @absent.changes(later.absent).filter(change => change.after is not none)
  written.map(change => copy change.key) + removed.map(change => copy change.key)
}

fn Keys.entry(self, key: EncodedKey) -> Entry {
  @present.get(key) else Entry { writes: @absent.get(key) else fingerprints.zero }
}

// Brings in the writes that `theirs` has and `base` lacks, a key at a time. Without `custom`, a
// value that would need merging is lost.
pub fn Keys.join(edit self, theirs: Keys, base: Keys, custom: read Custom?, handover: Handover?) {
  for key in base.written_in(theirs) {
    @join_key(key, theirs.entry(key), base.entry(key), custom, handover)
  }
}

fn Keys.join_key(
  edit self,
  key: EncodedKey,
  theirs: Entry,
  base: Entry,
  custom: read Custom?,
  handover: Handover?,
) {
  my_writes = @writes(key)
  writes = my_writes.plus(theirs.writes.minus(base.writes))
  @update(key, writes, (edit value) => value.join(my_writes, theirs, base, custom, handover))
}

fn Value.join(
  edit self,
  writes: Fingerprint,
  theirs: Entry,
  base: Entry,
  custom: read Custom?,
  handover: Handover?,
) {
  // A tally is never taken as it is, since its unseen lane has to be handed over.
  if writes == fingerprints.zero and theirs.value.tally.is_empty() {
    self = theirs.value
    return
  }

  was_empty = @tally.is_empty()
  @tally.join(theirs.value.tally, base.value.tally, handover)
  @items.join(theirs.value.items, base.value.items)
  @members.join(theirs.value.members, base.value.members, handover)

  if was_empty or writes == base.writes {
    @encoded = theirs.value.encoded
  } else if not (theirs.value.tally.is_empty() or @tally.is_empty()) {
    @encoded = custom.map(merging => merged(merging, base.value, self, theirs.value))
  }
}

// This is the only place where a user's merge function is called for a key.
fn merged(custom: Custom, base: Value, mine: Value, theirs: Value) -> Frozen<List<u8>> {
  start = if base.tally.is_empty() { custom.initial[..] } else { base.bytes() }
  Frozen.of(custom.merge(start, mine.bytes(), theirs.bytes()))
}

// Returns the custom keys whose merges a join would give this ancestor's value to.
pub fn Keys.bases_of_merges(self, mine: Keys, theirs: Keys) -> List<EncodedKey> {
  @written_by_both(mine, theirs).filter(key => {
    base = @get(key) else return false
    my_value = mine.get(key) else return false
    their_value = theirs.get(key) else return false
    var joined = copy my_value.tally
    joined.join(their_value.tally, base.tally, none)
    not joined.is_empty()
  })
}

// Returns the keys that both sides have written since this ancestor, in no particular order.
pub fn Keys.written_by_both(self, mine: Keys, theirs: Keys) -> List<EncodedKey> {
  @written_in(theirs).filter(key => mine.writes(key) != @writes(key))
}

pub fn Keys.copy_key(edit self, key: EncodedKey, source: Keys) {
  entry = source.entry(key)
  @update(key, entry.writes, (edit value) => { value = entry.value })
}
