// The kinds of variable. A variable holds no value itself: it's a name, a type and a merge policy,
// and each revision has its own value for it. So it can be a constant, which every task can use.

part of forkjoin

// A number that starts at 0. A join adds what the other side added.
pub type Counter { declaration: Declaration }

// A counter's total is too far from 0 to be an Int.
pub data Overflow { counter: Text }

Overflow is Shown {
  fn text(self) -> Text { "the counter {@counter} doesn't fit in an Int" }
}

pub fn Counter.new(name: Str) -> Counter {
  Counter { declaration: Declaration { name, policy: :counter } }
}

// Adds an amount, which may be negative.
pub fn Counter.add(self, edit revision: Revision, amount: Int) {
  claim @total_in(revision) == @total_in(old revision) + amount

  revision.write(@declaration, (edit content, _) => { content.as_total() += amount })
}

// Returns the total. If that fails, the total is still kept exactly, and later amounts can bring it
// back into range.
pub fn Counter.get(self, revision: Revision) -> Int fails Overflow {
  claim succeeds == (Int.min_value() <= @total_in(revision) <= Int.max_value())
  claim if succeeds { result == @total_in(revision) }

  content = revision.cells.content(@declaration) else return 0
  Int.of(content.as_total()) else fail Overflow { counter: @declaration.name }
}

spec fn Counter.total_in(self, revision: Revision) -> Int {
  revision.cells.total(@declaration.name)
}

// A list that starts empty and only grows. A join appends the other side's new items, in their
// order.
pub type ListVariable<T: Bytes<Anywhere> + Owned> { declaration: Declaration }

pub fn ListVariable.new(name: Str) -> ListVariable<T> {
  ListVariable { declaration: Declaration { name, policy: :list(encoding.type_code<T>) } }
}

pub fn ListVariable.append(self, edit revision: Revision, item: T) {
  run_id = revision.run_id
  encoded = encoding.encode_to_store(@declaration.name, item)
  revision.write(@declaration, (edit content, _) => content.as_items().append(run_id, encoded))
}

pub fn ListVariable.size(self, revision: Revision) -> Int {
  content = revision.cells.content(@declaration) else return 0
  content.as_items().size
}

// Returns a copy of all the items.
pub fn ListVariable.get(self, revision: Revision) -> List<T> {
  content = revision.cells.content(@declaration) else return []
  decode_items<T>(content.as_items())
}

fn decode_items<T: Bytes<Anywhere> + Owned>(encoded: Items) -> List<T> {
  var items = List<T>()
  encoded.each_run(run => {
    var at = 0
    while at < run.size { items.push(encoding.decode_next<T>(run, edit at)) }
  })

  items
}

// A set that starts empty. A join makes the other side's adds and removals. If one side adds an
// element while the other removes it, it stays.
pub type SetVariable<T: Bytes<Anywhere> + Key + Owned + Copy> { declaration: Declaration }

pub fn SetVariable.new(name: Str) -> SetVariable<T> {
  SetVariable { declaration: Declaration { name, policy: :set(encoding.type_code<T>) } }
}

pub fn SetVariable.add(self, edit revision: Revision, element: T) {
  encoded = encoding.encode_to_store(@declaration.name, element)
  now = revision.now
  revision.write(@declaration, (edit content, id) => content.as_members().add(encoded, id, now))
}

pub fn SetVariable.remove(self, edit revision: Revision, element: T) {
  encoded = encoding.encode_to_find(element)
  revision.write(@declaration, (edit content, _) => content.as_members().remove(encoded))
}

pub fn SetVariable.has(self, revision: Revision, element: T) -> Bool {
  content = revision.cells.content(@declaration) else return false
  content.as_members().has(encoding.encode_to_find(element))
}

pub fn SetVariable.size(self, revision: Revision) -> Int {
  content = revision.cells.content(@declaration) else return 0
  content.as_members().size()
}

// Returns a copy of all the elements, in an order that depends only on what they are.
pub fn SetVariable.get(self, revision: Revision) -> Set<T> {
  content = revision.cells.content(@declaration) else return Set()
  decode_members<T>(content.as_members())
}

fn decode_members<T: Bytes<Anywhere> + Key + Owned + Copy>(encoded: Members) -> Set<T> {
  Set.of(encoded.elements().map(element => encoding.decode<T>(element)))
}

// A value with a merge function of your own. If only one side of a join wrote it, that side's value
// is kept, and the function isn't called.
pub type CustomVariable<T: Bytes<Anywhere> + Owned> { declaration: Declaration, initial: List<u8> }

// `merge` is given the value at the common ancestor, the joining revision's value and the joined
// revision's, in that order. It has to be a named function, which may carry arguments.
pub fn CustomVariable.new(
  name: Str,
  initial: T,
  take merge: fn(T, T, T) -> T,
) -> CustomVariable<T> {
  custom = Custom {
    initial: encoding.encode_initial(initial),
    merge: merge_encoded<T>(_, _, _, name, merge),
  }

  CustomVariable {
    initial: custom.initial,
    declaration: Declaration { name, policy: :custom(encoding.type_code<T>, custom) },
  }
}

// Returns a copy of the value.
pub fn CustomVariable.get(self, revision: Revision) -> T {
  content = revision.cells.content(@declaration) else return encoding.decode<T>(@initial)
  encoding.decode<T>(content.bytes())
}

pub fn CustomVariable.set(self, edit revision: Revision, value: T) {
  encoded = Frozen.of(encoding.encode_to_store(@declaration.name, value))
  revision.write(@declaration, (edit content, _) => { content = :encoded(encoded) })
}

// Sets the value to what `change` makes of it. If `change` fails, nothing is written.
pub fn CustomVariable.update<T: Bytes<Anywhere> + Owned, E>(
  self,
  edit revision: Revision,
  change: fn(edit T) fails E,
) fails E {
  var value = @get(revision)
  change(edit value)
  @set(edit revision, value)
}

fn merge_encoded<T: Bytes<Anywhere> + Owned>(
  base: [u8],
  mine: [u8],
  theirs: [u8],
  name: Text,
  merge: fn(T, T, T) -> T,
) -> List<u8> {
  encoding.encode_to_store(
    name,
    merge(encoding.decode<T>(base), encoding.decode<T>(mine), encoding.decode<T>(theirs)),
  )
}
