// A slow, plain version of the spec. It keeps every event forever, and a revision is just the list
// of events that it has seen, in the order that it learned of them. It calls nothing of the
// package.

import bytes { Bytes }

pub type Name = a | b
pub type Color = red | green | blue
pub type Write = add(Name, i8) | append(Name, u8) | insert(Name, Color) | remove(Name, Color)

pub Color is Bytes

type Action = write(Write) | fork
type Event { action: Action, saw: Past }

pub type Past = List<Int>
pub data History { events: List<Event> = [] }

fn History.record(edit self, edit past: Past, take action: Action) {
  @events.push(Event { action, saw: past })
  past.push(@events.size - 1)
}

pub fn History.write(edit self, edit past: Past, write: Write) { @record(edit past, :write(write)) }

pub fn History.fork(edit self, edit past: Past) -> Past {
  @record(edit past, :fork)
  past
}

pub fn join(edit mine: Past, theirs: Past) {
  for event in theirs { _ = mine.push_unique(event) }
}

fn History.writes(self, past: Past) -> List<Write> {
  past.filter_map(event => if @events[event].action is :write(write) { write } else { none })
}

pub fn History.counter(self, past: Past, name: Name) -> Int {
  @writes(past).sum(write => if write is :add(to, amount) and to == name { Int(amount) } else { 0 })
}

pub fn History.list(self, past: Past, name: Name) -> List<u8> {
  @writes(past)
    .filter_map(write => if write is :append(to, item) and to == name { item } else { none })
}

// An element is there if it has an add that no removal of it had seen.
pub fn History.set(self, past: Past, name: Name) -> Set<Color> {
  Set.of(Color.all.filter(color => {
    adds = past.filter(event => @events[event].action == :write(:insert(name, color)))
    removals = past.filter(event => @events[event].action == :write(:remove(name, color)))
    adds.any(add => not removals.any(removal => @events[removal].saw.has(add)))
  }))
}

pub fn Write.variable(self) -> Text {
  match self {
    :add(name, _) => "counter {name}"
    :append(name, _) => "list {name}"
    :insert(name, _) | :remove(name, _) => "set {name}"
  }
}

// The variables of the writes that `past` has seen and `other` hasn't, in order of name.
pub fn History.written_apart(self, past: Past, other: Past) -> List<Text> {
  writes = @writes(past.filter(event => not other.has(event)))
  Set.of(writes.map(write => write.variable())).keys().sorted()
}
