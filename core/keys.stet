// The contents of a keyed variable. Each key records its own writes and is joined by itself, as a
// plain variable is.

import ./declarations { Custom }
import ./fingerprints { Fingerprint }
import ./handovers { Handover, Stamp }
import ./lists { Items }
import ./sets { Members }
import ./tallies { LaneId, Tally }
import ./trie { Fingerprinted, Hashed, Trie }

pub data EncodedKey { bytes: List<u8> }

pub EncodedKey is Hashed {
  fn hash(self) -> u64 { trie.hash_bytes(@bytes) }
}

// What a key holds. Each kind of variable uses its own parts, and leaves the others empty.
pub data Value {
  tally: Tally = Tally.new(),
  items: Items = Items.new(),
  members: Members = Members.new(),

  // A custom key also adds 0 to the tally for each value that it's given, which tells whether any
  // of those writes is still to be undone.
  encoded: Frozen<List<u8>>? = none,
}

pub fn Value.bytes(self) -> [u8] {
  encoded = @encoded else panic("a custom key that's present holds an encoded value")
  encoded.value
}

fn Value.is_empty(self) -> Bool {
  @tally.is_empty() and @items.size == 0 and @members.size() == 0
}

// What a write does to a key. Its elements, items and values are encoded.
pub type Edit =
  | add_amount(Int, LaneId)
  | append(List<u8>, Fingerprint)
  | add_element(List<u8>)
  | remove_element(List<u8>)
  | set(Frozen<List<u8>>, LaneId)
  | remove_key

fn Value.apply(edit self, change: Edit, id: Fingerprint, now: Stamp) {
  claim @shows(change, old self)

  match change {
    :add_amount(amount, lane) => @tally.add(amount, id, lane, now.stretch)
    :append(item, run_id) => @items.append(run_id, item)
    :add_element(element) => @members.add(element, id, now)
    :remove_element(element) => @members.remove(element)
    :set(encoded, lane) => {
      @tally.add(0, id, lane, now.stretch)
      @encoded = encoded
    }
    :remove_key => self = Value {}
  }
}

// This says nothing of writes to sets and lists, whose own functions have claims.
spec fn Value.shows(self, change: Edit, before: Value) -> Bool {
  match change {
    :add_amount(amount, _) => not @tally.is_empty() and @tally.total == before.tally.total + amount
    :set(encoded, _) => not @tally.is_empty() and identical(@encoded, encoded)
    :remove_key => @is_empty()
    :append(_, _) | :add_element(_) | :remove_element(_) => true
  }
}

// `writes` is the sum of a fingerprint for each write to the key, including its removals.
type Entry { writes: Fingerprint, value: Value = Value {} }

Entry is Fingerprinted {
  fn fingerprint(self) -> Fingerprint { @writes }
}

// Of a key that's been written and is absent, only `writes` is kept. A later join needs that to
// tell which sides wrote it. `crowded` lists the keys that have many lanes, and is never compared.
pub type Keys {
  present: Trie<EncodedKey, Entry>,
  absent: Trie<EncodedKey, Fingerprint>,
  crowded: Trie<EncodedKey, Fingerprint>,
}
  claim every key: EncodedKey { @present.at(key) is none or @absent.at(key) is none }

pub fn Keys.new() -> Keys {
  Keys { present: Trie.new(), absent: Trie.new(), crowded: Trie.new() }
}

// The same as `get` and `writes`, for claims.
pub spec fn Keys.at(self, key: EncodedKey) -> Value? { @present.at(key)?.value }

pub spec fn Keys.writes_at(self, key: EncodedKey) -> Fingerprint {
  @present.at(key)?.writes else @absent.at(key) else fingerprints.zero
}

pub spec fn Keys.has_kept(self, key: EncodedKey, before: Keys) -> Bool {
  identical(@present.at(key), before.present.at(key)) and @absent.at(key) == before.absent.at(key)
}

// Counts the keys that are present.
pub fn Keys.size(self) -> Int { @present.size() }

// Returns none if the key is absent.
pub fn Keys.get(self, key: EncodedKey) -> read Value? {
  from self

  @present.get(key)?.value
}

// Returns the keys that are present, in order of their bytes.
pub fn Keys.list(self) -> List<EncodedKey> { in_order(@present.keys()) }

pub fn in_order(take keys: List<EncodedKey>) -> List<EncodedKey> {
  keys.sort_with((one, other) => one.bytes < other.bytes)
  keys
}

// This is zero for a key that has never been written.
pub fn Keys.writes(self, key: EncodedKey) -> Fingerprint {
  claim result == @writes_at(key)

  if @present.get(key) is some(entry) { return entry.writes }
  @absent.get(key) else fingerprints.zero
}

// Records a write, whose `id` must be new.
pub fn Keys.write(edit self, key: EncodedKey, change: Edit, id: Fingerprint, now: Stamp) {
  claim @writes_at(key) == (old self).writes_at(key).plus(id)
  claim @have_one_edit(old self, key, change)

  @update(key, @writes(key).plus(id), (edit value) => value.apply(change, id, now))
}

// No other key has changed.
pub spec fn Keys.have_one_edit(self, before: Keys, key: EncodedKey, change: Edit) -> Bool {
  opaque
  (@at(key) else Value {}).shows(change, before.at(key) else Value {})
    and (change is not :remove_key or @at(key) is none)
    and every other: EncodedKey { other == key or @has_kept(other, before) }
}

fn Keys.update(
  edit self,
  key: EncodedKey,
  writes: Fingerprint,
  change: nonblocking fn(edit Value),
) {
  claim @writes_at(key) == writes
  claim every other: EncodedKey { other == key or @has_kept(other, old self) }

  @present.update(key, (edit held) => {
    var entry = held.take() else Entry { writes }
    entry.writes = writes
    change(edit entry.value)
    if not entry.value.is_empty() { held = entry }
  })

  entry = @present.get(key)
  is_crowded = entry?.value.tally.is_crowded() else false
  if entry is none { @absent.put(key, writes) } else if @absent.has(key) { @absent.remove(key) }

  note_crowding(edit @crowded, key, is_crowded)
}

fn note_crowding(edit crowded: Trie<EncodedKey, Fingerprint>, key: EncodedKey, is_crowded: Bool) {
  if is_crowded == (crowded.size() > 0 and crowded.has(key)) { return }
  if is_crowded { crowded.put(key, fingerprints.zero) } else { crowded.remove(key) }
}

// Counts the lanes of the keys that have many. If that's over the limit, it may count too few.
pub fn Keys.crowded_lanes(self, limit: Int) -> Int {
  if @crowded.size() > limit { return @crowded.size() }
  @crowded.keys().sum(key => @entry(key).value.tally.lane_count())
}

pub fn Keys.has_crowded(self) -> Bool { @crowded.size() > 0 }

// Combines each crowded key's lanes that none of the snapshots has. This isn't a write. Returns how
// many lanes of the snapshots it had to visit.
pub fn Keys.sweep(edit self, snapshots: [Keys], own_lane: LaneId, stretch: Fingerprint) -> Int {
  claim @differ_only_in_lanes(old self)

  var visited = 0
  for key in @crowded.keys() {
    tallies = snapshots.filter_map(snapshot => snapshot.get(key).map(value => copy value.tally))
    visited += snapshots.size + tallies.sum(tally => tally.lane_count())
    @sweep_key(key, tallies, own_lane, stretch)
  }

  visited
}

fn Keys.sweep_key(
  edit self,
  key: EncodedKey,
  snapshots: [Tally],
  own_lane: LaneId,
  stretch: Fingerprint,
) {
  claim @differ_only_in_lanes(old self)

  var entry = copy @present.get(key) else panic("a crowded key is present")
  entry.value.tally.sweep(snapshots, own_lane, stretch)
  note_crowding(edit @crowded, key, entry.value.tally.is_crowded())
  @present.put(key, entry)
}

// The same keys are present, with the same writes, totals and values.
pub spec fn Keys.differ_only_in_lanes(self, before: Keys) -> Bool {
  identical(@absent, before.absent) and every key: EncodedKey {
    match (@present.at(key), before.present.at(key)) {
      (some(entry), some(was)) => entry.differs_only_in_lanes(was)
      (none, none) => true
      else => false
    }
  }
}

spec fn Entry.differs_only_in_lanes(self, before: Entry) -> Bool {
  @writes == before.writes
    and @value.tally.total == before.value.tally.total
    and @value.tally.is_empty() == before.value.tally.is_empty()
    and identical(@value, Value { ..before.value, tally: @value.tally })
}

pub fn Keys.has_absent(self) -> Bool { @absent.size() > 0 }

// Leaves absent keys as if they had never been written, and returns how many. It keeps those that
// any of the snapshots has written. A join from there would miss such a key's removal, or take its
// forgetting for a write.
pub fn Keys.forget_absent(edit self, snapshots: [Keys]) -> Int {
  claim @have_only_forgotten(old self, result)
  claim every key: EncodedKey {
    @has_kept(key, old self)
      or every snapshot in snapshots { snapshot.writes_at(key) == fingerprints.zero }
  }

  claim if snapshots.is_empty() {
    every key: EncodedKey { @at(key) is not none or @writes_at(key) == fingerprints.zero }
  }

  before = @absent.size()
  if snapshots.max_by(snapshot => snapshot.absent.size()) is some(fullest) {
    // The keys that earlier calls had to keep are usually in there, and needn't be tried again.
    for key in fullest.absent.changed_keys_up_to(@absent, before) else @absent.keys() {
      if snapshots.all(snapshot => snapshot.writes(key) == fingerprints.zero) {
        @absent.remove(key)
      }
    }
  } else {
    @absent = Trie.new()
  }

  before - @absent.size()
}

// Each present key is as it was. So is each absent one, except for `count` that have left no trace.
pub spec fn Keys.have_only_forgotten(self, before: Keys, count: Int) -> Bool {
  identical(@present, before.present)
    and @absent.size() == before.absent.size() - count
    and every key: EncodedKey { @absent.at(key) is none or @has_kept(key, before) }
}

// Returns the keys that `later` has written since, in no particular order.
fn Keys.written_in(self, later: Keys) -> List<EncodedKey> {
  claim every key: EncodedKey { result.count_of(key) == Int(@shows_write(later, key)) }

  kept_changes(@present, later.present) + kept_changes(@absent, later.absent)
}

// The key's writes are different in `later`, and no collision of fingerprints hides that.
pub spec fn Keys.shows_write(self, later: Keys, key: EncodedKey) -> Bool {
  if later.present.at(key) is none {
    later.absent.at(key) is not none and @absent.shows_change(later.absent, key)
  } else {
    @present.shows_change(later.present, key)
  }
}

fn kept_changes<V: Fingerprinted>(
  before: Trie<EncodedKey, V>,
  after: Trie<EncodedKey, V>,
) -> List<EncodedKey> {
  claim every key: EncodedKey {
    result.count_of(key) == Int(after.at(key) is not none and before.shows_change(after, key))
  }

  var keys = List<EncodedKey>()
  changes = before.changes(after)
  for done, change in changes {
    invariant every key: EncodedKey {
      keys.count_of(key)
        == if after.at(key) is none { 0 } else { trie.times_listed(changes[..done], key) }
    }

    if change.after is not none { keys.push(change.key) }
  }

  keys
}

spec fn Keys.entry_at(self, key: EncodedKey) -> Entry {
  Entry { writes: @writes_at(key), value: @at(key) else Value {} }
}

fn Keys.entry(self, key: EncodedKey) -> Entry {
  claim identical(result, @entry_at(key))

  @present.get(key) else Entry { writes: @absent.get(key) else fingerprints.zero }
}

// Brings in the writes that `theirs` has and `base` lacks, a key at a time. Without `custom`, a
// value that would need merging is lost.
pub fn Keys.join(edit self, theirs: Keys, base: Keys, custom: read Custom?, handover: Handover?) {
  claim @are_join_of(base, old self, theirs, custom, handover)

  written = base.written_in(theirs)
  for done, key in written {
    invariant every other: EncodedKey {
      if written[..done].count_of(other) > 0 {
        is_joined(
          @entry_at(other),
          base.entry_at(other),
          (old self).entry_at(other),
          theirs.entry_at(other),
          custom,
          handover,
        )
      } else {
        @has_kept(other, old self)
      }
    }

    @join_key(key, theirs.entry(key), base.entry(key), custom, handover)
  }
}

// A key that their side hasn't written is left exactly as it was. Each other key is joined from its
// own three entries alone.
pub spec fn Keys.are_join_of(
  self,
  base: Keys,
  mine: Keys,
  theirs: Keys,
  custom: Custom?,
  handover: Handover?,
) -> Bool {
  opaque
  every key: EncodedKey {
    if base.shows_write(theirs, key) {
      is_joined(
        @entry_at(key),
        base.entry_at(key),
        mine.entry_at(key),
        theirs.entry_at(key),
        custom,
        handover,
      )
    } else {
      @has_kept(key, mine)
    }
  }
}

spec fn is_joined(
  joined: Entry,
  base: Entry,
  mine: Entry,
  theirs: Entry,
  custom: Custom?,
  handover: Handover?,
) -> Bool {
  opaque
  joined.writes == mine.writes.plus(theirs.writes.minus(base.writes)) and any value: Value {
    value.is_join_of(base, mine, theirs, custom, handover)
      and identical(joined.value, if value.is_empty() { Value {} } else { value })
  }
}

// This says nothing of the tally, whose lanes have a law of their own.
spec fn Value.is_join_of(
  self,
  base: Entry,
  mine: Entry,
  theirs: Entry,
  custom: Custom?,
  handover: Handover?,
) -> Bool {
  opaque
  if mine.writes == fingerprints.zero and identical(self, theirs.value) { return true }
  @items.is_join_of(base.value.items, mine.value.items, theirs.value.items)
    and @members.is_join_of(base.value.members, mine.value.members, theirs.value.members, handover)
    and (@tally.is_empty() or @has_joined_value(base, mine, theirs, custom))
}

// Unless both sides wrote the key and have it, one side's value is kept whole.
spec fn Value.has_joined_value(
  self,
  base: Entry,
  mine: Entry,
  theirs: Entry,
  custom: Custom?,
) -> Bool {
  if mine.writes == base.writes or mine.value.tally.is_empty() {
    return identical(@encoded, theirs.value.encoded)
  }

  if theirs.writes == base.writes or theirs.value.tally.is_empty() {
    return identical(@encoded, mine.value.encoded)
  }

  merging = custom else return true
  start = if base.value.tally.is_empty() { Frozen.of(merging.initial) } else { base.value.encoded }
  (@encoded, start, mine.value.encoded, theirs.value.encoded)
      is (some(result), some(base_value), some(my_value), some(their_value))
    and result.value == merging.merge(base_value.value, my_value.value, their_value.value)
}

fn Keys.join_key(
  edit self,
  key: EncodedKey,
  theirs: Entry,
  base: Entry,
  custom: read Custom?,
  handover: Handover?,
) {
  claim is_joined(@entry_at(key), base, (old self).entry_at(key), theirs, custom, handover)
  claim every other: EncodedKey { other == key or @has_kept(other, old self) }

  my_writes = @writes(key)
  writes = my_writes.plus(theirs.writes.minus(base.writes))
  @update(key, writes, (edit value) => value.join(my_writes, theirs, base, custom, handover))
}

fn Value.join(
  edit self,
  writes: Fingerprint,
  theirs: Entry,
  base: Entry,
  custom: read Custom?,
  handover: Handover?,
) {
  claim @is_join_of(base, Entry { writes, value: old self }, theirs, custom, handover)

  // A tally is never taken as it is, since its unseen lane has to be handed over.
  if writes == fingerprints.zero and theirs.value.tally.is_empty() {
    self = theirs.value
    return
  }

  // Only a side that has written the key since the ancestor, and still has it, offers a value.
  i_offer_one = writes != base.writes and not @tally.is_empty()
  they_offer_one = theirs.writes != base.writes and not theirs.value.tally.is_empty()

  @tally.join(theirs.value.tally, base.value.tally, handover)
  @items.join(theirs.value.items, base.value.items)
  @members.join(theirs.value.members, base.value.members, handover)

  // If just this side offers one, its value stays. Even if both do, each may have undone the
  // other's writes, and then the key is about to be dropped and mustn't be merged.
  is_still_present = not @tally.is_empty()
  if not i_offer_one {
    @encoded = theirs.value.encoded
  } else if they_offer_one and is_still_present {
    @encoded = if custom is some(merging) { @merged(writes, theirs, base, merging) } else { none }
  }
}

// This is the only place where a user's merge function is called for a key. This value's tally has
// already been joined.
fn Value.merged(
  self,
  writes: Fingerprint,
  theirs: Entry,
  base: Entry,
  custom: Custom,
) -> Frozen<List<u8>> {
  proved require writes != base.writes and theirs.writes != base.writes
  proved require not (@tally.is_empty() or theirs.value.tally.is_empty())

  start = if base.value.tally.is_empty() { custom.initial[..] } else { base.value.bytes() }
  Frozen.of(custom.merge(start, @bytes(), theirs.value.bytes()))
}

// Returns the custom keys whose merges a join would give this ancestor's value to.
pub fn Keys.bases_of_merges(self, mine: Keys, theirs: Keys) -> List<EncodedKey> {
  @written_by_both(mine, theirs).filter(key => {
    base = @get(key) else return false
    my_value = mine.get(key) else return false
    their_value = theirs.get(key) else return false
    var joined = copy my_value.tally
    joined.join(their_value.tally, base.tally, none)
    not joined.is_empty()
  })
}

// Returns the keys that both sides have written since this ancestor, in no particular order.
pub fn Keys.written_by_both(self, mine: Keys, theirs: Keys) -> List<EncodedKey> {
  claim every key: EncodedKey {
    result.count_of(key)
      == Int(@shows_write(theirs, key) and mine.writes_at(key) != @writes_at(key))
  }

  @written_in(theirs).filter(key => mine.writes(key) != @writes(key))
}

pub fn Keys.copy_key(edit self, key: EncodedKey, source: Keys) {
  entry = source.entry(key)
  @update(key, entry.writes, (edit value) => { value = entry.value })
}
