// Records which sides of each fork lie in a revision's past, which is enough to find its latest
// common ancestors with any other revision.
//
// A fork has two sides: the parent's next steps, and the child's. If one revision has passed
// through only the parent's side and another through only the child's, then both descend from that
// fork and from nothing after it. So it's one of their latest common ancestors, and each of those
// is such a fork.

import ./fingerprints { Fingerprint }
import ./trie { Change, Fingerprinted, Searched, Trie }

pub type ForkId = Fingerprint

// A fork is open until both of its sides have been passed, and then it's closed.
pub type Side = parent | child | both

pub fn Side.union(self, other: Side) -> Side {
  if self == other { self } else { :both }
}

type Passage { fork: ForkId, side: Side }

Passage is Fingerprinted {
  fn fingerprint(self) -> Fingerprint {
    match @side {
      :parent => @fork
      :child => @fork.plus(@fork)
      :both => @fork.plus(@fork).plus(@fork)
    }
  }
}

// `as_child` repeats the forks whose side is `:child`. There are few of those even when a parent
// has thousands of children, so a search for common ancestors starts from them.
pub type Trail {
  passages: Trie<ForkId, Passage> = Trie.new(),
  as_child: Trie<ForkId, ForkId> = Trie.new(),
  pub readonly open_forks: Int = 0,
}

pub fn Trail.new() -> Trail { Trail {} }

pub fn Trail.size(self) -> Int { @passages.size() }

// Returns none if the fork isn't in this revision's past, or has been forgotten.
pub fn Trail.side(self, fork: ForkId) -> Side? { @passages.get(fork)?.side }

pub fn Trail.has(self, fork: ForkId) -> Bool { @passages.has(fork) }

pub fn Trail.is_same_as(self, other: Trail) -> Bool { @passages.is_same_as(other.passages) }

pub fn Trail.is_open(self, fork: ForkId) -> Bool { is_open(@side(fork)) }

// Returns the open forks and the closed ones, each in no particular order.
pub fn Trail.open_and_closed(self) -> (List<ForkId>, List<ForkId>) {
  var open = List<ForkId>(), closed = List<ForkId>()
  for entry in @passages.entries() {
    if entry.item.side == :both { closed.push(entry.key) } else { open.push(entry.key) }
  }

  (open, closed)
}

// Records that this side of the fork has been passed.
pub fn Trail.pass(edit self, fork: ForkId, side: Side) {
  @set_side(fork, side.union(@side(fork) else side))
}

// Only for a fork that no join can need again. Revisions that join this one will forget it too.
pub fn Trail.forget(edit self, fork: ForkId) { @set_side(fork, none) }

fn Trail.set_side(edit self, fork: ForkId, after: Side?) {
  before = @side(fork)
  @open_forks += Int(is_open(after)) - Int(is_open(before))
  if after is some(side) {
    @passages.put(fork, Passage { fork, side })
  } else {
    @passages.remove(fork)
  }

  if after == :child {
    @as_child.put(fork, fork)
  } else if before == :child {
    @as_child.remove(fork)
  }
}

fn is_open(side: Side?) -> Bool { side is some(:parent | :child) }

fn are_opposite(one: Side?, other: Side?) -> Bool {
  is_open(one) and is_open(other) and one != other
}

// Returns the latest common ancestors of the two trails, in no particular order.
pub fn Trail.meeting_points(self, other: Trail) -> List<ForkId> {
  // If one revision is nested far deeper, it's quicker to try each fork of the shorter trail.
  shorter = if @size() <= other.size() { self } else { other }
  forks = if (@as_child.size() - other.as_child.size()).abs() > shorter.size() {
    shorter.passages.entries().map(entry => entry.item.fork)
  } else {
    @as_child.changes(other.as_child).map(change => copy change.key)
  }

  forks.filter(fork => are_opposite(@side(fork), other.side(fork)))
}

// The same as `meeting_points`, but quick even if this trail has passed thousands of forks as the
// child alone, as it has after many tasks' helpers have ended. Given some forks that both trails
// have, `trail_at_newest` returns the trail at the newest, and each meeting point is a change
// since.
pub fn Trail.meeting_points_by_shortcut(
  self,
  other: Trail,
  trail_at_newest: fn([ForkId]) -> Trail?,
) -> List<ForkId> {
  if @as_child.size() <= 2 * other.as_child.size() { return @meeting_points(other) }

  var shared = List<ForkId>()
  for entry in other.as_child.entries() {
    if @has(entry.key) { shared.push(entry.key) }
  }

  ancestor = trail_at_newest(shared) else return @meeting_points(other)

  // The shortcut is given up once it's no shorter.
  limit = min(@as_child.size(), other.size())
  changes =
    ancestor.passages.changes_up_to(other.passages, limit) else return @meeting_points(other)
  changes.map(change => copy change.key).filter(fork => are_opposite(@side(fork), other.side(fork)))
}

// Adds what `theirs` has passed or forgotten since `bases`, which between them must be the whole
// past that the two share. Returns the forks whose side this changed.
pub fn Trail.join(edit self, theirs: Trail, bases: [Trail]) -> List<ForkId> {
  require not bases.is_empty()

  var news = List<ForkId>()
  for base in bases {
    for Change { key: fork, after, .. } in base.passages.changes(theirs.passages) {
      // A fork that's dead stays dead, whatever else the other side has learned of it.
      here = @side(fork)
      is_forgotten_here = here is none and bases.any(shared => shared.has(fork))
      if is_forgotten_here { continue }

      joined = after.map(passage => passage.side.union(here else passage.side))
      if joined == here { continue }
      @set_side(fork, joined)
      news.push(fork)
    }
  }

  news
}

// Looks through many trails for some forks that they've passed on one side alone.
//
// Two trails can be long and differ throughout, as those of two workers do, so it never compares
// them. It reads only where a fork that it still wants could be, and reads a shared part just once.
pub type Search {
  side: Side,
  wanted: Trie<ForkId, ForkId>,
  passages: Searched<ForkId, Passage> = Searched.new(),
  as_child: Searched<ForkId, ForkId> = Searched.new(),
}

pub fn Search.new(side: Side, forks: [ForkId]) -> Search {
  var wanted = Trie<ForkId, ForkId>.new()
  for fork in forks { wanted.put(fork, fork) }
  Search { side, wanted }
}

// Returns the forks that this trail is the first to have.
pub fn Search.find_on(edit self, trail: Trail) -> List<ForkId> {
  var found = List<ForkId>()
  side = @side
  if side == :child {
    trail.as_child.search(@wanted, edit @as_child, (fork, _) => found.push(fork))
  } else {
    trail.passages.search(@wanted, edit @passages, (fork, passage) => {
      if passage.side == side { found.push(fork) }
    })
  }

  for fork in found { @wanted.remove(fork) }
  found
}
