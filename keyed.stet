// The keyed form of each kind of variable. Each key has its kind's reads, writes and merge policy,
// as if it were a variable of its own. Keys are listed in an order that depends only on what they
// are, which isn't their sorted order.

part of forkjoin

// A counter for each key. A key is present while any amount under it, even 0, hasn't been undone.
pub type KeyedCounter<K: Bytes<Anywhere> + Key + Owned + Copy> { declaration: Declaration }

pub fn KeyedCounter.new(name: Str) -> KeyedCounter<K> {
  KeyedCounter { declaration: keyed<K>(name, :counter) }
}

// Adds an amount, which may be negative.
pub fn KeyedCounter.add(self, edit revision: Revision, key: K, amount: Int) {
  revision.write_key(@declaration, key, :add_amount(amount, revision.use_lane()))
}

// Undoes the amounts under the key that this revision has seen, and no others.
pub fn KeyedCounter.remove_key(self, edit revision: Revision, key: K) {
  revision.write_key(@declaration, key, :remove_key)
}

// Frees what's kept for the keys that have been written and are absent, and returns how many it
// forgot. It keeps a key while another revision may have seen a write to it that this one has,
// since joining the two would need that.
pub fn KeyedCounter.forget_absent_keys(self, edit revision: Revision) -> ignorable Int {
  revision.forget_absent_keys(@declaration)
}

// Returns the key's total. If that fails, the total is still kept exactly.
pub fn KeyedCounter.get(self, revision: Revision, key: K) -> Int fails Overflow {
  value = revision.value_at(@declaration, key) else return 0
  Int.of(value.tally.total) else fail Overflow { counter: @declaration.name }
}

pub fn KeyedCounter.has_key(self, revision: Revision, key: K) -> Bool {
  revision.value_at(@declaration, key) is not none
}

pub fn KeyedCounter.key_count(self, revision: Revision) -> Int { revision.key_count(@declaration) }

pub fn KeyedCounter.keys(self, revision: Revision) -> List<K> { revision.keys<K>(@declaration) }

pub fn KeyedCounter.entries(self, revision: Revision) -> List<(K, Int)> fails Overflow {
  @keys(revision).map(key => (key, @get(revision, key)))
}

// Returns the keys that both sides of the join wrote.
pub fn KeyedCounter.merged_keys(self, report: KeyedReport) -> List<K> {
  decode_keys<K>(report.overlaps.keys_of(@declaration))
}

// A list for each key. A key is present once it has an item, and can't be removed.
pub type KeyedList<K: Bytes<Anywhere> + Key + Owned + Copy, T: Bytes<Anywhere> + Owned> {
  declaration: Declaration,
}

pub fn KeyedList.new(name: Str) -> KeyedList<K, T> {
  KeyedList { declaration: keyed<K>(name, :list(encoding.type_code<T>)) }
}

pub fn KeyedList.append(self, edit revision: Revision, key: K, item: T) {
  encoded = encoding.encode_to_store(@declaration.name, item)
  revision.write_key(@declaration, key, :append(encoded, revision.run_id))
}

pub fn KeyedList.size(self, revision: Revision, key: K) -> Int {
  revision.value_at(@declaration, key)?.items.size else 0
}

// Returns a copy of all the key's items.
pub fn KeyedList.get(self, revision: Revision, key: K) -> List<T> {
  value = revision.value_at(@declaration, key) else return []
  decode_items<T>(value.items)
}

pub fn KeyedList.has_key(self, revision: Revision, key: K) -> Bool {
  revision.value_at(@declaration, key) is not none
}

pub fn KeyedList.key_count(self, revision: Revision) -> Int { revision.key_count(@declaration) }

pub fn KeyedList.keys(self, revision: Revision) -> List<K> { revision.keys<K>(@declaration) }

pub fn KeyedList.entries(self, revision: Revision) -> List<(K, List<T>)> {
  @keys(revision).map(key => (key, @get(revision, key)))
}

// Returns the keys that both sides of the join wrote.
pub fn KeyedList.merged_keys(self, report: KeyedReport) -> List<K> {
  decode_keys<K>(report.overlaps.keys_of(@declaration))
}

// A set for each key. A key is present while it has an element.
pub type KeyedSet<K: Bytes<Anywhere> + Key + Owned + Copy, T: Bytes<Anywhere> + Key + Owned + Copy> {
  declaration: Declaration,
}

pub fn KeyedSet.new(name: Str) -> KeyedSet<K, T> {
  KeyedSet { declaration: keyed<K>(name, :set(encoding.type_code<T>)) }
}

pub fn KeyedSet.add(self, edit revision: Revision, key: K, element: T) {
  encoded = encoding.encode_to_store(@declaration.name, element)
  revision.write_key(@declaration, key, :add_element(encoded))
}

pub fn KeyedSet.remove(self, edit revision: Revision, key: K, element: T) {
  revision.write_key(@declaration, key, :remove_element(encoding.encode_to_find(element)))
}

// Undoes the adds under the key that this revision has seen, and no others.
pub fn KeyedSet.remove_key(self, edit revision: Revision, key: K) {
  revision.write_key(@declaration, key, :remove_key)
}

// Like a KeyedCounter's. It also covers a key whose last element was removed.
pub fn KeyedSet.forget_absent_keys(self, edit revision: Revision) -> ignorable Int {
  revision.forget_absent_keys(@declaration)
}

pub fn KeyedSet.has(self, revision: Revision, key: K, element: T) -> Bool {
  value = revision.value_at(@declaration, key) else return false
  value.members.has(encoding.encode_to_find(element))
}

pub fn KeyedSet.size(self, revision: Revision, key: K) -> Int {
  revision.value_at(@declaration, key)?.members.size() else 0
}

// Returns a copy of all the key's elements, in an order that depends only on what they are.
pub fn KeyedSet.get(self, revision: Revision, key: K) -> Set<T> {
  value = revision.value_at(@declaration, key) else return Set()
  decode_members<T>(value.members)
}

pub fn KeyedSet.has_key(self, revision: Revision, key: K) -> Bool {
  revision.value_at(@declaration, key) is not none
}

pub fn KeyedSet.key_count(self, revision: Revision) -> Int { revision.key_count(@declaration) }

pub fn KeyedSet.keys(self, revision: Revision) -> List<K> { revision.keys<K>(@declaration) }

pub fn KeyedSet.entries(self, revision: Revision) -> List<(K, Set<T>)> {
  @keys(revision).map(key => (key, @get(revision, key)))
}

// Returns the keys that both sides of the join wrote.
pub fn KeyedSet.merged_keys(self, report: KeyedReport) -> List<K> {
  decode_keys<K>(report.overlaps.keys_of(@declaration))
}

// A value for each key, with a merge function of your own. A key is present while any value that it
// was given hasn't been undone. The function is called for a key only if both sides of a join wrote
// it, both have it, and it's still present afterward.
pub type KeyedCustom<K: Bytes<Anywhere> + Key + Owned + Copy, T: Bytes<Anywhere> + Owned> {
  declaration: Declaration,
  initial: List<u8>,
}

// `merge` is like a CustomVariable's. Its base is `initial` if the key was absent at the ancestor.
pub fn KeyedCustom.new(name: Str, initial: T, take merge: fn(T, T, T) -> T) -> KeyedCustom<K, T> {
  plain = CustomVariable<T>.new(name, initial, merge)
  KeyedCustom { declaration: keyed<K>(name, plain.declaration.policy), initial: plain.initial }
}

// Returns a copy of the key's value, or the initial value if the key is absent.
pub fn KeyedCustom.get(self, revision: Revision, key: K) -> T {
  value = revision.value_at(@declaration, key) else return encoding.decode<T>(@initial)
  encoding.decode<T>(value.bytes())
}

pub fn KeyedCustom.set(self, edit revision: Revision, key: K, value: T) {
  encoded = Frozen.of(encoding.encode_to_store(@declaration.name, value))
  revision.write_key(@declaration, key, :set(encoded, revision.use_lane()))
}

// Sets the key's value to what `change` makes of it. If `change` fails, nothing is written.
pub fn KeyedCustom.update<K: Bytes<Anywhere> + Key + Owned + Copy, T: Bytes<Anywhere> + Owned, E>(
  self,
  edit revision: Revision,
  key: K,
  change: fn(edit T) fails E,
) fails E {
  var value = @get(revision, key)
  change(edit value)
  @set(edit revision, key, value)
}

// Undoes the writes to the key that this revision has seen, and no others.
pub fn KeyedCustom.remove_key(self, edit revision: Revision, key: K) {
  revision.write_key(@declaration, key, :remove_key)
}

// Like a KeyedCounter's. It runs no merge.
pub fn KeyedCustom.forget_absent_keys(self, edit revision: Revision) -> ignorable Int {
  revision.forget_absent_keys(@declaration)
}

pub fn KeyedCustom.has_key(self, revision: Revision, key: K) -> Bool {
  revision.value_at(@declaration, key) is not none
}

pub fn KeyedCustom.key_count(self, revision: Revision) -> Int { revision.key_count(@declaration) }

pub fn KeyedCustom.keys(self, revision: Revision) -> List<K> { revision.keys<K>(@declaration) }

pub fn KeyedCustom.entries(self, revision: Revision) -> List<(K, T)> {
  @keys(revision).map(key => (key, @get(revision, key)))
}

// Returns the keys that both sides of the join wrote.
pub fn KeyedCustom.merged_keys(self, report: KeyedReport) -> List<K> {
  decode_keys<K>(report.overlaps.keys_of(@declaration))
}

fn keyed<K: Bytes<Anywhere>>(name: Str, take policy: Policy) -> Declaration {
  Declaration { name, policy, key_type: encoding.type_code<K> }
}

fn key_to_find<K: Bytes<Anywhere>>(key: K) -> EncodedKey {
  EncodedKey { bytes: encoding.encode_to_find(key) }
}

fn key_to_store<K: Bytes<Anywhere> + Owned>(variable: Str, key: K) -> EncodedKey {
  EncodedKey { bytes: encoding.encode_to_store(variable, key) }
}

fn decode_keys<K: Bytes<Anywhere> + Owned>(encoded: [EncodedKey]) -> List<K> {
  encoded.map(key => encoding.decode<K>(key.bytes))
}

// Returns none if the key is absent.
fn Revision.value_at<K: Bytes<Anywhere>>(self, declaration: Declaration, key: K) -> read Value? {
  from self

  content = try @cells.content(declaration)
  content.as_keys().get(key_to_find(key))
}

fn Revision.key_count(self, declaration: Declaration) -> Int {
  content = @cells.content(declaration) else return 0
  content.as_keys().size()
}

fn Revision.keys<K: Bytes<Anywhere> + Owned>(self, declaration: Declaration) -> List<K> {
  content = @cells.content(declaration) else return []
  decode_keys<K>(content.as_keys().list())
}

// Even a removal stores its key, which `merged_keys` may read.
fn Revision.write_key<K: Bytes<Anywhere> + Owned>(
  edit self,
  declaration: Declaration,
  key: K,
  change: Edit,
) {
  @edit_key(declaration, key_to_store(declaration.name, key), change)
}

fn Revision.edit_key(edit self, declaration: Declaration, key: EncodedKey, change: Edit) {
  claim @cells.have_one_edit(old @cells, declaration.name, key, change)

  now = @now
  @write(declaration, (edit content, id) => content.as_keys().write(key, change, id, now))
}

fn Revision.forget_absent_keys(edit self, declaration: Declaration) -> Int {
  claim identical(self, Revision { ..old self, cells: @cells, ancestry: @ancestry })
  claim @cells.have_only_forgotten(old @cells, declaration.name, result)
  claim @ancestry.has_only_forgotten(old @ancestry) and @ancestry.keeps_open_forks(old @ancestry)

  content = @cells.content(declaration) else return 0
  if not content.as_keys().has_absent() { return 0 }
  @cells.forget_absent_keys(declaration.name, @ancestry.keep_only_shared())
}
