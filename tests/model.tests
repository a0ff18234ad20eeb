// A slow, plain version of the spec. It keeps every event forever, and a revision is just the list
// of events that it has seen, in the order that it learned of them. It calls nothing of the
// package.

import bytes { Bytes }

pub type Name = a | b
pub type Color = red | green | blue

pub type Write =
  | add(Name, i8)
  | append(Name, u8)
  | insert(Name, Color)
  | remove(Name, Color)
  | tally(i8)
  | assign(u8)
  | sign
  | under_key(Name, KeyWrite)

// There's one keyed variable of each kind, and a second custom one for signatures.
pub type KeyWrite =
  | add(i8)
  | remove_total
  | append(u8)
  | insert(Color)
  | remove(Color)
  | remove_set
  | assign(u8)
  | remove_value
  | sign

// The keyed variables whose keys get removed.
pub table Removable | title: Str {
  counter           | "keyed counter"
  set               | "keyed set"
  values            | "keyed values"
}

pub Name is Bytes
pub Color is Bytes

type Action = write(Write) | fork
type Event { action: Action, saw: Past }

// `scrambled` is the value of a custom variable whose merge is `scramble`. `values` has the keys
// of a keyed one, which read as `initial_value` while they're absent.
// `heard` has the sides of forks that it knows were taken, even by revisions that were abandoned.
pub data Past {
  events: List<Int> = [],
  scrambled: Int = 0,
  values: Map<Name, Int> = Map(),
  heard: Set<(Int, Side)> = Set(),
}

pub type Side = parent | child

pub const initial_value = 777

// A `forgotten` write still counts for its variable, but not for its key. So forgetting changes no
// value at once, but it can change a later join: a side whose only writes to a custom key have been
// forgotten takes the other side's value, where it would have merged the two.
pub data History { events: List<Event> = [], forgotten: Set<Int> = Set() }

fn History.record(edit self, edit past: Past, take action: Action) {
  @events.push(Event { action, saw: past })
  past.events.push(@events.size - 1)
}

pub fn History.write(edit self, edit past: Past, write: Write) {
  @record(edit past, :write(write))
  if write is :assign(value) { past.scrambled = value }
  if write is :under_key(key, :assign(value)) { past.values[key] = value }
  if write is :under_key(key, :remove_value) { _ = past.values.swap_remove(key) }
}

pub fn History.fork(edit self, edit past: Past) -> Past {
  fork = @events.size
  @record(edit past, :fork)
  var child = copy past
  child.heard.add((fork, :child))
  past.heard.add((fork, :parent))
  child
}

pub fn Past.hear_from(edit self, ended: Past) { @heard.add_all(ended.heard) }

// Forgets the variable's absent keys, apart from those with a write that another revision may have
// seen. Returns the writes to each key that it forgot.
pub fn History.forget(edit self, past: Past, variable: Removable) -> List<List<Int>> {
  forgotten = Name.all
    .filter(key => @is_absent(past, variable, key))
    .map(key => past.events.filter(event => @key_written(event, variable.title) == key))
    .filter(writes => not writes.is_empty() and not writes.any(write => @may_be_seen(write, past)))
  for writes in forgotten { @forgotten.extend(writes) }
  forgotten
}

fn History.is_absent(self, past: Past, variable: Removable, key: Name) -> Bool {
  match variable {
    :counter => @keyed_counter(past, key) is none
    :set => @keyed_set(past, key).is_empty()
    :values => not past.values.has(key)
  }
}

// It came before a fork whose other side this revision hasn't heard back from.
fn History.may_be_seen(self, write: Int, past: Past) -> Bool {
  past.heard.any(((fork, _)) => {
    is_over = past.heard.has((fork, :parent)) and past.heard.has((fork, :child))
    not is_over and @events[fork].saw.events.has(write)
  })
}

// A merge whose result shows any change in its arguments, their order, or how often it ran.
pub fn scramble(base: Int, mine: Int, theirs: Int) -> Int {
  (base * 1009 + mine * 101 + theirs * 11 + 1) % 1_000_003
}

pub fn History.join(self, edit mine: Past, theirs: Past) {
  @join_in_order(edit mine, theirs, copy mine.events)
  mine.hear_from(theirs)
}

// `order` is the joining revision's. It orders common ancestors, and their common ancestors too.
fn History.join_in_order(self, edit mine: Past, theirs: Past, order: [Int]) {
  if @written_apart(theirs, mine).has("scrambled") {
    mine.scrambled = if @written_apart(mine, theirs).has("scrambled") {
      scramble(@common_ancestor(mine, theirs, order).scrambled, mine.scrambled, theirs.scrambled)
    } else {
      theirs.scrambled
    }
  }

  for key in @keys_written_apart(theirs, mine, "keyed values") {
    value = @joined_value(mine, theirs, order, key)
    if value is some(kept) { mine.values[key] = kept } else { _ = mine.values.swap_remove(key) }
  }

  for event in theirs.events { _ = mine.events.push_unique(event) }
}

// A custom key's value after a join, given that their side wrote it.
fn History.joined_value(self, mine: Past, theirs: Past, order: [Int], key: Name) -> Int? {
  if @standing(mine.events + theirs.events, key, :remove_value).is_empty() { return none }
  if not @keys_written_apart(mine, theirs, "keyed values").has(key) {
    return theirs.values.get(key)
  }

  my_value = mine.values.get(key) else return theirs.values.get(key)
  their_value = theirs.values.get(key) else return my_value
  base = @common_ancestor(mine, theirs, order).values.get(key) else initial_value
  scramble(base, my_value, their_value)
}

// The writes to a key of the variable that `removal` is for, which no such removal had seen.
fn History.standing(self, events: [Int], key: Name, removal: KeyWrite) -> List<Int> {
  removals = events.filter(event => @events[event].action == :write(:under_key(key, removal)))
  events.filter(event => {
    :write(:under_key(to, write)) = @events[event].action else return false
    to == key
      and write.variable() == removal.variable()
      and write != removal
      and not removals.any(later => @events[later].saw.events.has(event))
  })
}

// Joins the common events that no other common event comes after.
fn History.common_ancestor(self, mine: Past, theirs: Past, order: [Int]) -> Past {
  common = order.filter(event => mine.events.has(event) and theirs.events.has(event))
  var ancestor = Past {}
  for event in common {
    if common.any(later => @events[later].saw.events.has(event)) { continue }
    saw = @events[event].saw
    @join_in_order(edit ancestor, Past { ..saw, events: saw.events + [event] }, order)
  }

  ancestor
}

fn History.writes(self, events: [Int]) -> List<Write> {
  events.filter_map(event => if @events[event].action is :write(write) { write } else { none })
}

pub fn History.counter(self, past: Past, name: Name) -> Int {
  @writes(past.events)
    .sum(write => if write is :add(to, amount) and to == name { Int(amount) } else { 0 })
}

// A custom variable that merges as a counter does should count each change once, as a counter does.
pub fn History.tally(self, past: Past) -> Int {
  @writes(past.events).sum(write => if write is :tally(amount) { Int(amount) } else { 0 })
}

// A signature is the number of the event that wrote it.
pub fn History.signatures(self, past: Past) -> Set<Int> {
  Set.of(past.events.filter(event => @events[event].action == :write(:sign)))
}

pub fn History.list(self, past: Past, name: Name) -> List<u8> {
  @writes(past.events)
    .filter_map(write => if write is :append(to, item) and to == name { item } else { none })
}

// An element is there if it has an add that no removal of it had seen.
pub fn History.set(self, past: Past, name: Name) -> Set<Color> {
  Set.of(Color.all.filter(color => {
    adds = past.events.filter(event => @events[event].action == :write(:insert(name, color)))
    removals = past.events.filter(event => @events[event].action == :write(:remove(name, color)))
    adds.any(add => not removals.any(removal => @events[removal].saw.events.has(add)))
  }))
}

// Returns none if the key is absent.
pub fn History.keyed_counter(self, past: Past, key: Name) -> Int? {
  adds = @writes(@standing(past.events, key, :remove_total))
  if adds.is_empty() { return none }
  adds.sum(write => if write is :under_key(_, :add(amount)) { Int(amount) } else { 0 })
}

pub fn History.keyed_list(self, past: Past, key: Name) -> List<u8> {
  @writes(past.events).filter_map(write => if write is :under_key(to, :append(item)) and to == key {
    item
  } else {
    none
  })
}

pub fn History.keyed_set(self, past: Past, key: Name) -> Set<Color> {
  standing = @standing(past.events, key, :remove_set)
  Set.of(Color.all.filter(color => {
    adds =
      standing.filter(event => @events[event].action == :write(:under_key(key, :insert(color))))
    removals =
      past.events.filter(event => @events[event].action == :write(:under_key(key, :remove(color))))
    adds.any(add => not removals.any(removal => @events[removal].saw.events.has(add)))
  }))
}

pub fn History.keyed_signatures(self, past: Past, key: Name) -> Set<Int> {
  Set.of(past.events.filter(event => @events[event].action == :write(:under_key(key, :sign))))
}

fn KeyWrite.variable(self) -> Str {
  match self {
    :add(_) | :remove_total => "keyed counter"
    :append(_) => "keyed list"
    :insert(_) | :remove(_) | :remove_set => "keyed set"
    :assign(_) | :remove_value => "keyed values"
    :sign => "keyed signatures"
  }
}

pub fn Write.variable(self) -> Text {
  match self {
    :add(name, _) => "counter {name}"
    :append(name, _) => "list {name}"
    :insert(name, _) | :remove(name, _) => "set {name}"
    :tally(_) => "tally"
    :assign(_) => "scrambled"
    :sign => "signatures"
    :under_key(_, write) => write.variable()
  }
}

// The variables of the writes that `past` has seen and `other` hasn't, in order of name.
pub fn History.written_apart(self, past: Past, other: Past) -> List<Text> {
  writes = @writes(past.events.filter(event => not other.events.has(event)))
  Set.of(writes.map(write => write.variable())).keys().sorted()
}

// The same, for one variable's keys.
pub fn History.keys_written_apart(self, past: Past, other: Past, variable: Str) -> Set<Name> {
  apart = past.events.filter(event => not other.events.has(event))
  Set.of(apart.filter_map(event => @key_written(event, variable)))
}

fn History.key_written(self, event: Int, variable: Str) -> Name? {
  :write(:under_key(key, act)) = @events[event].action else return none
  if act.variable() == variable and not @forgotten.has(event) { key } else { none }
}
