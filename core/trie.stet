// A hash map that's copied in constant time. A copy shares all of its nodes with the original, and
// a change replaces only the shared nodes on the path to its key.
//
// Each node keeps the sum of its values' fingerprints, so comparing two maps skips every part in
// which they agree, even if the two built that part separately.

part proofs/trie

import siphash
import ./fingerprints { Fingerprint, parts_may_wrap, wrapped }

const bits_per_level = 4
const fan_out = 1 << bits_per_level
const levels = 64 / bits_per_level

// A leaf that grows past this becomes a branch, unless the hash has no bits left to divide it by.
const leaf_capacity = 8

pub trait Hashed: Equal + Copy + Owned { hash(self) -> u64 uses nothing }

pub Fingerprint is Hashed {
  fn hash(self) -> u64 { @low_bits() }
}

pub Text is Hashed {
  fn hash(self) -> u64 { hash_bytes(self) }
}

// The key needn't be secret. Hashes that agree in part make a path at most 16 nodes long, and many
// that agree in all 64 bits are too costly to find.
pub fn hash_bytes(bytes: [u8]) -> u64 { siphash.siphash13([0; 16], 0, bytes) }

// Two values with the same fingerprint count as the same. Values under different keys must have
// unrelated fingerprints.
pub trait Fingerprinted: Copy + Owned { fingerprint(self) -> Fingerprint uses nothing }

pub Fingerprint is Fingerprinted {
  fn fingerprint(self) -> Fingerprint { self }
}

pub type Trie<K: Hashed, V: Fingerprinted> { top: Subtrie<K, V> = Subtrie {} }
  claim @top.is_valid(0)

type Subtrie<K: Hashed, V: Fingerprinted> { root: Frozen<Node<K, V>>? = none }

// A branch has `fan_out` children and no slots. A leaf has no children. No node is empty.
type Node<K: Hashed, V: Fingerprinted> {
  summary: Summary = Summary {},
  children: List<Subtrie<K, V>> = [],
  slots: List<Slot<K, V>> = [],
}

type Slot<K: Hashed, V: Fingerprinted> { hash: u64, entry: Frozen<Entry<K, V>> }
type Entry<K: Hashed, V: Fingerprinted> { key: K, item: V }

pub type Found<K: Hashed, V: Fingerprinted> { hash: u64, pub key: read K, pub item: read V }
pub data Change<K: Hashed, V: Fingerprinted> { key: read K, before: read V?, after: read V? }

// What some entries add up to, or how much a change adds to that.
type Summary { size: Int = 0, fingerprint: Fingerprint = fingerprints.zero }

fn Summary.add(edit self, other: Summary) {
  @size += other.size
  @fingerprint = @fingerprint.plus(other.fingerprint)
}

// The key's value, for claims.
pub spec fn Trie.at(self, key: K) -> V? {
  opaque
  @top.at(0, key)
}

pub fn Trie.new() -> Trie<K, V> {
  claim result.size() == 0 and every key: K { result.at(key) is none }

  Trie {}
}

pub fn Trie.size(self) -> Int { @top.size() }

pub fn Trie.get(self, key: K) -> read V? {
  from self

  claim identical(result, @at(key))

  @top.find(0, key.hash(), key)
}

pub fn Trie.has(self, key: K) -> Bool { @get(key) is not none }

pub fn Trie.is_same_as(self, other: Trie<K, V>) -> Bool { @top.is_same_as(other.top) }

// Returns the sum of the values' fingerprints.
pub fn Trie.fingerprint(self) -> Fingerprint {
  @top.root?.summary.fingerprint else fingerprints.zero
}

// Lets `change` add, edit or remove the key's value, without copying it unless it's shared.
pub fn Trie.update(edit self, key: K, change: nonblocking fn(edit V?)) {
  claim changed((old self).at(key), change) returns _
  claim identical(@at(key), changed((old self).at(key), change))
  claim every other: K { other == key or identical(@at(other), (old self).at(other)) }
  claim @size()
    == (old self).size() + Int(@at(key) is not none) - Int((old self).at(key) is not none)

  _ = @top.update_at(0, key.hash(), key, change)
}

// A claim can't call `change` itself, since that edits its argument.
pub inline fn changed<V: Fingerprinted>(take held: V?, change: nonblocking fn(edit V?)) -> V? {
  change(edit held)
  held
}

pub fn Trie.put(edit self, key: K, value: V) {
  claim identical(@at(key), value)

  @update(key, (edit held) => { held = value })
}

pub fn Trie.remove(edit self, key: K) {
  claim @at(key) is none

  @update(key, (edit held) => { held = none })
}

// Returns the entries in no particular order.
pub fn Trie.entries(self) -> List<Found<K, V>> {
  claim every entry in result { identical(@at(entry.key), entry.item) }
  claim every key: K { times_found(result, key) == Int(@at(key) is not none) }

  @top.entries(0)
}

// Returns each key whose value isn't the same in `later`, in no particular order. It takes time for
// the differences alone.
pub fn Trie.changes(self, later: Trie<K, V>) -> List<Change<K, V>> {
  claim @changes_are(later, result)

  @changes_up_to(later, Int.max_value()) else panic("no list is that long")
}

pub fn Trie.keys(self) -> List<K> {
  claim every key: K { result.count_of(key) == Int(@at(key) is not none) }

  @entries().map(entry => copy entry.key)
}

pub fn Trie.changed_keys(self, later: Trie<K, V>) -> List<K> {
  claim every key: K { result.count_of(key) == Int(@shows_change(later, key)) }

  @changes(later).map(change => copy change.key)
}

pub fn Trie.changed_keys_up_to(self, later: Trie<K, V>, limit: Int) -> List<K>? {
  claim if result is some(keys) {
    every key: K { keys.count_of(key) == Int(@shows_change(later, key)) }
  }

  changes = try @changes_up_to(later, limit)
  changes.map(change => copy change.key)
}

// Gives up once it has found about `limit` changes.
pub fn Trie.changes_up_to(self, later: Trie<K, V>, limit: Int) -> List<Change<K, V>>? {
  claim if result is some(changes) { @changes_are(later, changes) }

  var found = List<Change<K, V>>()
  @top.list_changes(0, later.top, limit, edit found) catch TooMany(_) { return none }
  found
}

// The list has each change that shows, once, with the right values.
pub spec fn Trie.changes_are(self, later: Trie<K, V>, changes: [Change<K, V>]) -> Bool {
  every change in changes { change.is_between(@at(change.key), later.at(change.key)) }
    and every key: K { times_listed(changes, key) == Int(@shows_change(later, key)) }
}

// A change shows if the two values' fingerprints differ, unless some part around the key has the
// same size and the same sum of fingerprints in both tries. Only a collision can hide one that way.
pub spec fn Trie.shows_change(self, later: Trie<K, V>, key: K) -> Bool {
  opaque

  claim if result { differ(@at(key), later.at(key)) }

  @top.shows_change(0, later.top, key)
}

spec fn Change.is_between(self, before: V?, after: V?) -> Bool {
  identical(@before, before) and identical(@after, after) and differ(before, after)
}

spec fn differ<V: Fingerprinted>(one: V?, other: V?) -> Bool {
  one?.fingerprint() != other?.fingerprint()
}

pub spec fn times_found<K: Hashed, V: Fingerprinted>(entries: [Found<K, V>], key: K) -> Int {
  entries.count(entry => entry.key == key)
}

pub spec fn times_listed<K: Hashed, V: Fingerprinted>(changes: [Change<K, V>], key: K) -> Int {
  changes.count(change => change.key == key)
}

// The parts of maps that `search` has been through, by their fingerprints. Most of a map is usually
// in the one before it, and comparing with `latest` is quicker than looking in `parts`.
pub type Searched<K: Hashed, V: Fingerprinted> { parts: Set<Fingerprint>, latest: Trie<K, V> }

pub fn Searched.new() -> Searched<K, V> { Searched { parts: Set(), latest: Trie.new() } }

// Visits the entries whose keys `wanted` has too, for a caller that tries many maps with much in
// common. It skips what's been `searched`, so `wanted` mustn't gain keys between calls. It takes
// time for `wanted` or for the new parts, whichever is smaller.
pub fn Trie.search<K: Hashed, V: Fingerprinted, W: Fingerprinted>(
  self,
  wanted: Trie<K, W>,
  edit searched: Searched<K, V>,
  visit: fn(K, V),
) {
  @top.search_at(0, wanted.top, searched.latest.top, edit searched.parts, visit)
  searched.latest = self
}

fn child_index(hash: u64, level: Int) -> Int { Int((hash >> (level * bits_per_level)) % fan_out) }

fn Subtrie.size(self) -> Int { @root?.summary.size else 0 }

fn Subtrie.is_same_as(self, other: Subtrie<K, V>) -> Bool { @root?.summary == other.root?.summary }

fn Subtrie.find(self, level: Int, hash: u64, key: K) -> read V? {
  from self

  claim if @is_valid(level) and hash == key.hash() { identical(result, @at(level, key)) }

  node = try @root
  if node.children.is_empty() {
    return node.slots[try position(node.slots, hash, key)].entry.item
  }

  node.children[child_index(hash, level)].find(level + 1, hash, key)
}

fn position<K: Hashed, V: Fingerprinted>(slots: [Slot<K, V>], hash: u64, key: K) -> Int? {
  slots.find_where(slot => slot.hash == hash and slot.entry.key == key)
}

fn Subtrie.update_at(
  edit self,
  level: Int,
  hash: u64,
  key: K,
  change: nonblocking fn(edit V?),
) -> Summary {
  proved require @is_valid(level) and hash == key.hash()
  claim @is_update_of(old self, level, key, result)
  claim changed((old self).at(level, key), change) returns _
  claim identical(@at(level, key), changed((old self).at(level, key), change))

  var root = @root.take() else Frozen.of(Node<K, V> {})
  spec before = root.value
  growth = root.edit_value((edit node) => if node.children.is_empty() {
    node.update_leaf(level, hash, key, change)
  } else {
    node.update_branch(level, hash, key, change)
  })

  spec after = root.value
  if root.summary.size > 0 { @root = root }
  proof root_is_updated(old self, self, before, after, level, key, growth)
  growth
}

fn Node.update_branch(
  edit self,
  level: Int,
  hash: u64,
  key: K,
  change: nonblocking fn(edit V?),
) -> Summary {
  proved require @is_valid(level) and hash == key.hash() and not @children.is_empty()
  claim @is_update_of(old self, level, key, result)
  claim changed((old self).at(level, key), change) returns _
  claim identical(@at(level, key), changed((old self).at(level, key), change))

  at = child_index(hash, level)
  growth = @children[at].update_at(level + 1, hash, key, change)
  @summary.add(growth)
  proof branch_is_updated(old self, self, level, key, growth)
  growth
}

fn Node.update_leaf(
  edit self,
  level: Int,
  hash: u64,
  key: K,
  change: nonblocking fn(edit V?),
) -> Summary {
  proved require @is_valid(level) and hash == key.hash() and @children.is_empty()
  claim @is_update_of(old self, level, key, result)
  claim changed((old self).at(level, key), change) returns _
  claim identical(@at(level, key), changed((old self).at(level, key), change))

  var growth = Summary {}
  (held, owned_key) = remove_entry(edit @slots, hash, key, edit growth)
  if take changed(held, change) is some(item) {
    add_entry(edit @slots, hash, Entry { key: owned_key else key, item }, edit growth)
  }

  @summary.add(growth)
  proof leaf_is_updated(old self, self, level, key, growth)
  if @slots.size > leaf_capacity and level < levels { @divide(level) }

  growth
}

// Returns the key that was stored too, which saves copying it if the entry is put back.
inline fn remove_entry<K: Hashed, V: Fingerprinted>(
  edit slots: List<Slot<K, V>>,
  hash: u64,
  key: K,
  edit growth: Summary,
) -> (V?, K?) {
  proved require are_valid(slots) and hash == key.hash()
  claim growth.sum() == wrapped((old growth).sum() + sum_of(slots) - sum_of(old slots))
  claim are_update_of(slots, old slots, key, growth.size - old growth.size) and are_valid(slots)
  claim item_in(slots, key) is none and identical(result.0, item_in(old slots, key))
  claim (result.1 else key) == key

  at = position(slots, hash, key) else return (none, none)
  Entry { key: owned_key, item } = slots.swap_remove(at).entry.into_owned()
  growth.add(Summary { size: -1, fingerprint: fingerprints.zero.minus(item.fingerprint()) })
  proof parts_may_wrap((old growth).sum(), -item.fingerprint().number())
  (item, owned_key)
}

inline fn add_entry<K: Hashed, V: Fingerprinted>(
  edit slots: List<Slot<K, V>>,
  hash: u64,
  take entry: Entry<K, V>,
  edit growth: Summary,
) {
  proved require are_valid(slots) and hash == entry.key.hash() and item_in(slots, entry.key) is none
  claim growth.sum() == wrapped((old growth).sum() + sum_of(slots) - sum_of(old slots))
  claim are_update_of(slots, old slots, entry.key, growth.size - old growth.size)
    and identical(item_in(slots, entry.key), entry.item)

  growth.add(Summary { size: 1, fingerprint: entry.item.fingerprint() })
  slots.push(Slot { hash, entry: Frozen.of(entry) })
}

// Turns a leaf into a branch.
fn Node.divide(edit self, level: Int) {
  proved require @is_valid(level) and @children.is_empty() and level < levels
  claim @is_valid(level) and @summary == old @summary
  claim every key: K { identical(@at(level, key), (old self).at(level, key)) }

  leaves = share_out(replace(edit @slots, []), level)
  for leaf in take leaves {
    @children.push(
      if leaf.slots.is_empty() { Subtrie {} } else { Subtrie { root: Frozen.of(leaf) } }
    )
  }

  proof leaf_is_divided(old self, self, level)
}

fn share_out<K: Hashed, V: Fingerprinted>(
  take slots: List<Slot<K, V>>,
  level: Int,
) -> List<Node<K, V>> {
  proved require 0 <= level < levels and every slot in slots { slot.hash == slot.entry.key.hash() }
  claim are_shares(result, slots, level)

  var leaves = List.filled(fan_out, Node<K, V> {})
  for done, slot in take slots {
    invariant leaves.size == fan_out and are_shares(leaves, (old slots)[..done], level)

    at = child_index(slot.hash, level)
    prove at == branch_of(slot.entry.key, level)
    leaves[at].adopt(slot)
  }

  leaves
}

fn Node.adopt(edit self, take slot: Slot<K, V>) {
  claim if (old self).is_leaf_of(old @slots) { @is_leaf_of(old @slots + [slot]) }

  proof parts_may_wrap(sum_of(@slots), slot.entry.item.fingerprint().number())
  @summary.add(Summary { size: 1, fingerprint: slot.entry.item.fingerprint() })
  @slots.push(slot)
}

fn Subtrie.entries(self, level: Int) -> List<Found<K, V>> {
  proved require @is_valid(level)
  claim every entry in result { @holds(level, entry) }
  claim every key: K { times_found(result, key) == Int(@at(level, key) is not none) }

  var found = List<Found<K, V>>()
  found.reserve(@size())
  @list_entries(level, edit found)
  found
}

fn Subtrie.list_entries(self, level: Int, edit found: List<Found<K, V>>) {
  from self

  spec start = old found.size
  proved require @is_valid(level)
  claim grew_from(found, old found)
  claim every at in start..found.size { @holds(level, found[at]) }
  claim every key: K {
    times_found(found, key) == times_found(old found, key) + Int(@at(level, key) is not none)
  }

  node = @root else return
  if node.children.is_empty() {
    proof slots_are_entries(node.slots)
    for done, slot in node.slots {
      invariant every key: K {
        times_found(found, key)
          == times_found(old found, key) + node.slots[..done].count(seen => seen.entry.key == key)
      }

      found.push(Found { hash: slot.hash, key: slot.entry.key, item: slot.entry.item })
    }

    return
  }

  for done, child in node.children {
    invariant every key: K {
      times_found(found, key)
        == times_found(old found, key)
          + Int(@at(level, key) is not none and branch_of(key, level) < done)
    }

    proof child_has_its_share(self, child, level, done)
    child.list_entries(level + 1, edit found)
  }
}

type TooMany {}

fn Subtrie.list_changes(
  self,
  level: Int,
  later: Subtrie<K, V>,
  limit: Int,
  edit found: List<Change<K, V>>,
) {
  from self, later

  spec start = old found.size
  proved require @is_valid(level) and later.is_valid(level)
  claim if succeeds { grew_from(found, old found) }
  claim if succeeds {
    every at in start..found.size { @has_change(level, later, found[at]) }
  }

  claim if succeeds {
    every key: K {
      times_listed(found, key)
        == times_listed(old found, key) + Int(@shows_change(level, later, key))
    }
  }

  if @is_same_as(later) { return }

  if @root is some(old_node)
      and later.root is some(new_node)
      and not old_node.children.is_empty()
      and not new_node.children.is_empty() {
    for done, child in old_node.children {
      invariant grew_from(found, old found)
      invariant every key: K {
        times_listed(found, key)
          == times_listed(old found, key)
            + Int(@shows_change(level, later, key) and branch_of(key, level) < done)
      }

      proof child_has_its_share(self, child, level, done)
      proof child_has_its_share(later, new_node.children[done], level, done)
      prove every key: K {
        child.shows_change(level + 1, new_node.children[done], key)
          == (@shows_change(level, later, key) and branch_of(key, level) == done)
      }

      // Most children are the same, and this saves a call for each of those.
      if child.is_same_as(new_node.children[done]) { continue }
      child.list_changes(level + 1, new_node.children[done], limit, edit found)
    }

    return
  }

  // One side is at most a leaf, so nearly all of a larger side is a difference.
  if found.size + (@size() - later.size()).abs() > limit { fail TooMany {} }
  @compare_entries(level, Comparison { other: later, level, is_other_later: true }, edit found)
  later.compare_entries(level, Comparison { other: self, level, is_other_later: false }, edit found)
}

// A later trie is searched for edits and removals, and an earlier one for what it lacks.
type Comparison<K: Hashed, V: Fingerprinted> {
  other: read Subtrie<K, V>,
  level: Int,
  is_other_later: Bool,
}

fn Subtrie.compare_entries(
  self,
  level: Int,
  comparison: Comparison<K, V>,
  edit found: List<Change<K, V>>,
) {
  from self, comparison

  spec start = old found.size
  proved require @is_valid(level) and comparison.other.is_valid(comparison.level)
  claim grew_from(found, old found)
  claim every at in start..found.size { comparison.gives(found[at], @at(level, found[at].key)) }
  claim every key: K {
    times_listed(found, key)
      == times_listed(old found, key) + Int(comparison.finds(key, @at(level, key)))
  }

  node = @root else return
  if node.children.is_empty() {
    proof slots_are_entries(node.slots)
    for done, slot in node.slots {
      invariant every key: K {
        seen = node.slots[..done].count(earlier => earlier.entry.key == key)
        times_listed(found, key)
          == times_listed(old found, key)
            + if comparison.finds(key, @at(level, key)) { seen } else { 0 }
      }

      if comparison.change_to(slot) is some(change) { found.push(change) }
    }

    return
  }

  for done, child in node.children {
    invariant every key: K {
      times_listed(found, key)
        == times_listed(old found, key)
          + Int(comparison.finds(key, @at(level, key)) and branch_of(key, level) < done)
    }

    proof child_has_its_share(self, child, level, done)
    child.compare_entries(level + 1, comparison, edit found)
  }
}

inline fn Comparison.change_to(self, slot: Slot<K, V>) -> Change<K, V>? {
  there = @other.find(@level, slot.hash, slot.entry.key)
  if not @is_other_later {
    if there is not none { return none }
    return Change { key: slot.entry.key, before: none, after: slot.entry.item }
  }

  if there?.fingerprint() == slot.entry.item.fingerprint() { return none }
  Change { key: slot.entry.key, before: slot.entry.item, after: there }
}

fn Subtrie.search_at<K: Hashed, V: Fingerprinted, W: Fingerprinted>(
  self,
  level: Int,
  wanted: Subtrie<K, W>,
  latest: Subtrie<K, V>,
  edit searched: Set<Fingerprint>,
  visit: fn(K, V),
) {
  guide = wanted.root else return
  node = @root else return
  if latest.root?.summary == node.summary or searched.has(node.summary.fingerprint) { return }

  if node.children.is_empty() {
    for slot in node.slots {
      key = slot.entry.key
      if wanted.find(level, slot.hash, key) is not none { visit(key, slot.entry.item) }
    }
  } else if guide.children.is_empty() {
    for slot in guide.slots {
      key = slot.entry.key
      if @find(level, slot.hash, key) is some(item) { visit(key, item) }
    }
  } else {
    for at, child in node.children {
      beside = latest.root?.children.get(at) else Subtrie {}
      child.search_at(level + 1, guide.children[at], beside, edit searched, visit)
    }
  }

  // This has to come last, since an only child has the same fingerprint as its parent.
  searched.add(node.summary.fingerprint)
}
