// A slow, plain version of the spec. It keeps every event forever, and a revision is just the list
// of events that it has seen, in the order that it learned of them. It calls nothing of the
// package.

import bytes { Bytes }

pub type Name = a | b
pub type Color = red | green | blue

pub type Write =
  | add(Name, i8)
  | append(Name, u8)
  | insert(Name, Color)
  | remove(Name, Color)
  | tally(i8)
  | assign(u8)
  | sign

pub Color is Bytes

type Action = write(Write) | fork
type Event { action: Action, saw: Past }

// `scrambled` is the value of a custom variable whose merge is `scramble`.
pub data Past { events: List<Int> = [], scrambled: Int = 0 }

pub data History { events: List<Event> = [] }

fn History.record(edit self, edit past: Past, take action: Action) {
  @events.push(Event { action, saw: past })
  past.events.push(@events.size - 1)
}

pub fn History.write(edit self, edit past: Past, write: Write) {
  @record(edit past, :write(write))
  if write is :assign(value) { past.scrambled = value }
}

pub fn History.fork(edit self, edit past: Past) -> Past {
  @record(edit past, :fork)
  past
}

// A merge whose result shows any change in its arguments, their order, or how often it ran.
pub fn scramble(base: Int, mine: Int, theirs: Int) -> Int {
  (base * 1009 + mine * 101 + theirs * 11 + 1) % 1_000_003
}

pub fn History.join(self, edit mine: Past, theirs: Past) {
  @join_in_order(edit mine, theirs, copy mine.events)
}

// `order` is the joining revision's. It orders common ancestors, and their common ancestors too.
fn History.join_in_order(self, edit mine: Past, theirs: Past, order: [Int]) {
  if @written_apart(theirs, mine).has("scrambled") {
    mine.scrambled = if @written_apart(mine, theirs).has("scrambled") {
      scramble(@common_ancestor(mine, theirs, order).scrambled, mine.scrambled, theirs.scrambled)
    } else {
      theirs.scrambled
    }
  }

  for event in theirs.events { _ = mine.events.push_unique(event) }
}

// Joins the common events that no other common event comes after.
fn History.common_ancestor(self, mine: Past, theirs: Past, order: [Int]) -> Past {
  common = order.filter(event => mine.events.has(event) and theirs.events.has(event))
  var ancestor = Past {}
  for event in common {
    if common.any(later => @events[later].saw.events.has(event)) { continue }
    saw = @events[event].saw
    @join_in_order(edit ancestor, Past { ..saw, events: saw.events + [event] }, order)
  }

  ancestor
}

fn History.writes(self, events: [Int]) -> List<Write> {
  events.filter_map(event => if @events[event].action is :write(write) { write } else { none })
}

pub fn History.counter(self, past: Past, name: Name) -> Int {
  @writes(past.events)
    .sum(write => if write is :add(to, amount) and to == name { Int(amount) } else { 0 })
}

// A custom variable that merges as a counter does should count each change once, as a counter does.
pub fn History.tally(self, past: Past) -> Int {
  @writes(past.events).sum(write => if write is :tally(amount) { Int(amount) } else { 0 })
}

// A signature is the number of the event that wrote it.
pub fn History.signatures(self, past: Past) -> Set<Int> {
  Set.of(past.events.filter(event => @events[event].action == :write(:sign)))
}

pub fn History.list(self, past: Past, name: Name) -> List<u8> {
  @writes(past.events)
    .filter_map(write => if write is :append(to, item) and to == name { item } else { none })
}

// An element is there if it has an add that no removal of it had seen.
pub fn History.set(self, past: Past, name: Name) -> Set<Color> {
  Set.of(Color.all.filter(color => {
    adds = past.events.filter(event => @events[event].action == :write(:insert(name, color)))
    removals = past.events.filter(event => @events[event].action == :write(:remove(name, color)))
    adds.any(add => not removals.any(removal => @events[removal].saw.events.has(add)))
  }))
}

pub fn Write.variable(self) -> Text {
  match self {
    :add(name, _) => "counter {name}"
    :append(name, _) => "list {name}"
    :insert(name, _) | :remove(name, _) => "set {name}"
    :tally(_) => "tally"
    :assign(_) => "scrambled"
    :sign => "signatures"
  }
}

// The variables of the writes that `past` has seen and `other` hasn't, in order of name.
pub fn History.written_apart(self, past: Past, other: Past) -> List<Text> {
  writes = @writes(past.events.filter(event => not other.events.has(event)))
  Set.of(writes.map(write => write.variable())).keys().sorted()
}
