// Records which sides of each fork lie in a revision's past, which is enough to find its latest
// common ancestors with any other revision.
//
// A fork has two sides: the parent's next steps, and the child's. If one revision has passed
// through only the parent's side and another through only the child's, then both descend from that
// fork and from nothing after it. So it's one of their latest common ancestors, and each of those
// is such a fork.

import ./fingerprints { Fingerprint }
import ./trie { Change, Fingerprinted, Searched, Trie, times_found, times_listed }

pub type ForkId = Fingerprint

// A fork is open until both of its sides have been passed, and then it's closed.
pub type Side = parent | child | both

pub fn Side.union(self, other: Side) -> Side {
  if self == other { self } else { :both }
}

type Passage { fork: ForkId, side: Side }

Passage is Fingerprinted {
  fn fingerprint(self) -> Fingerprint {
    match @side {
      :parent => @fork
      :child => @fork.plus(@fork)
      :both => @fork.plus(@fork).plus(@fork)
    }
  }
}

// `as_child` repeats the forks whose side is `:child`. There are few of those even when a parent
// has thousands of children, so a search for common ancestors starts from them.
pub type Trail {
  passages: Trie<ForkId, Passage> = Trie.new(),
  as_child: Trie<ForkId, ForkId> = Trie.new(),
  pub readonly open_forks: Int = 0,
}
  claim are_in_step(@passages, @as_child)

spec fn are_in_step(passages: Trie<ForkId, Passage>, as_child: Trie<ForkId, ForkId>) -> Bool {
  opaque
  every fork: ForkId {
    (passages.at(fork)?.fork else fork) == fork
      and as_child.at(fork) == if passages.at(fork)?.side == :child { fork } else { none }
  }
}

// The same as `side`, for claims.
pub spec fn Trail.passed(self, fork: ForkId) -> Side? { @passages.at(fork)?.side }

pub fn Trail.new() -> Trail {
  claim every fork: ForkId { result.passed(fork) is none }

  Trail {}
}

pub fn Trail.size(self) -> Int { @passages.size() }

// Returns none if the fork isn't in this revision's past, or has been forgotten.
pub fn Trail.side(self, fork: ForkId) -> Side? {
  claim result == @passed(fork)

  @passages.get(fork)?.side
}

pub fn Trail.has(self, fork: ForkId) -> Bool { @passages.has(fork) }

pub fn Trail.is_same_as(self, other: Trail) -> Bool { @passages.is_same_as(other.passages) }

pub fn Trail.is_open(self, fork: ForkId) -> Bool { is_open(@side(fork)) }

// Returns the open forks and the closed ones, each in no particular order.
pub fn Trail.open_and_closed(self) -> (List<ForkId>, List<ForkId>) {
  claim every fork: ForkId {
    result.0.has(fork) == (@passed(fork) is some(:parent | :child))
  }

  claim every fork: ForkId { result.1.has(fork) == (@passed(fork) == :both) }

  var open = List<ForkId>(), closed = List<ForkId>()
  entries = @passages.entries()
  for done, entry in entries {
    invariant every fork: ForkId {
      is_done = times_found(entries[..done], fork) > 0
      open.has(fork) == (is_done and @passed(fork) != :both)
        and closed.has(fork) == (is_done and @passed(fork) == :both)
    }

    if entry.item.side == :both { closed.push(entry.key) } else { open.push(entry.key) }
  }

  (open, closed)
}

// Records that this side of the fork has been passed.
pub fn Trail.pass(edit self, fork: ForkId, side: Side) {
  claim @is_like(old self, fork) and @passed(fork) == together((old self).passed(fork), side)

  @set_side(fork, side.union(@side(fork) else side))
}

// Only for a fork that no join can need again. Revisions that join this one will forget it too.
pub fn Trail.forget(edit self, fork: ForkId) {
  claim @is_like(old self, fork) and @passed(fork) is none

  @set_side(fork, none)
}

// The two agree on every fork but this one.
pub spec fn Trail.is_like(self, other: Trail, apart_from: ForkId) -> Bool {
  every fork: ForkId { fork == apart_from or @passed(fork) == other.passed(fork) }
}

// The sides that either has passed.
pub spec fn together(one: Side?, other: Side?) -> Side? {
  if one is none { other } else if other is none or other == one { one } else { :both }
}

fn Trail.set_side(edit self, fork: ForkId, after: Side?) {
  claim @is_like(old self, fork) and @passed(fork) == after

  before = @side(fork)
  @open_forks += Int(is_open(after)) - Int(is_open(before))
  if after is some(side) {
    @passages.put(fork, Passage { fork, side })
  } else {
    @passages.remove(fork)
  }

  if after == :child {
    @as_child.put(fork, fork)
  } else if before == :child {
    @as_child.remove(fork)
  }
}

fn is_open(side: Side?) -> Bool { side is some(:parent | :child) }

fn are_opposite(one: Side?, other: Side?) -> Bool {
  is_open(one) and is_open(other) and one != other
}

// Returns the latest common ancestors of the two trails, in no particular order.
pub fn Trail.meeting_points(self, other: Trail) -> List<ForkId> {
  claim @meeting_points_are(other, result)

  @meeting_points_among(other, @possible_meeting_points(other))
}

fn Trail.meeting_points_among(self, other: Trail, candidates: [ForkId]) -> List<ForkId> {
  claim every fork: ForkId {
    result.count_of(fork) == if @parts_from(other, fork) { candidates.count_of(fork) } else { 0 }
  }

  var forks = List<ForkId>()
  for candidate in candidates {
    if are_opposite(@side(candidate), other.side(candidate)) { forks.push(candidate) }
  }

  forks
}

fn Trail.possible_meeting_points(self, other: Trail) -> List<ForkId> {
  claim every fork: ForkId { result.count_of(fork) <= 1 }
  claim every fork: ForkId {
    if @parts_from(other, fork) and not @collides_at(other, fork) { result.count_of(fork) == 1 }
  }

  // If one revision is nested far deeper, it's quicker to try each fork of the shorter trail.
  shorter = if @size() <= other.size() { self } else { other }
  if (@as_child.size() - other.as_child.size()).abs() > shorter.size() {
    shorter.passages.keys()
  } else {
    @as_child.changed_keys(other.as_child)
  }
}

// The list has just the forks at which the two went opposite ways, each once. One can only be
// missing if a collision of fingerprints hides it.
pub spec fn Trail.meeting_points_are(self, other: Trail, forks: [ForkId]) -> Bool {
  every fork: ForkId {
    forks.count_of(fork) == Int(@parts_from(other, fork))
      or (@collides_at(other, fork) and not forks.has(fork))
  }
}

pub spec fn Trail.parts_from(self, other: Trail, fork: ForkId) -> Bool {
  (@passed(fork), other.passed(fork)) is (some(:parent), some(:child))
    | (some(:child), some(:parent))
}

pub spec fn Trail.meets_only_at(self, other: Trail, only: ForkId) -> Bool {
  not @collides_at(other, only)
    and every fork: ForkId { @parts_from(other, fork) == (fork == only) }
}

pub spec fn Trail.collides_at(self, other: Trail, fork: ForkId) -> Bool {
  @as_child.at(fork) != other.as_child.at(fork) and not @as_child.shows_change(other.as_child, fork)
}

// The same as `meeting_points`, but quick even if either trail has passed thousands of forks as the
// child alone, as it has after many tasks have reported. `ancestor` is the trail at a fork that
// both descend from, so each meeting point is something that `other` has passed since.
pub fn Trail.meeting_points_by_shortcut(self, other: Trail, ancestor: Trail?) -> List<ForkId> {
  claim @shortcut_finds(other, ancestor, result)

  found = if ancestor is some(past) {
    @meeting_points_among(other, @shortcut(other, past))
  } else {
    []
  }

  if found.is_empty() { @meeting_points(other) } else { found }
}

// The shortcut is given up if it's no shorter, as when the ancestor is an old one.
fn Trail.shortcut(self, other: Trail, ancestor: Trail) -> List<ForkId> {
  claim every fork: ForkId { result.count_of(fork) <= 1 }
  claim every fork: ForkId {
    if @parts_from(other, fork)
        and not @collides_at(other, fork)
        and ancestor.shows_change(other, fork) {
      result.count_of(fork) == 1
    }
  }

  forks = @as_child.changed_keys_up_to(other.as_child, other.distance_from(ancestor))
  forks else ancestor.passages.changed_keys(other.passages)
}

// The list has only meeting points, each once, and has them all if they all show as changes since
// the ancestor. If there's just one, it's found whatever the ancestor is.
pub spec fn Trail.shortcut_finds(self, other: Trail, ancestor: Trail?, forks: [ForkId]) -> Bool {
  every fork: ForkId {
    is_hidden = ancestor is some(past) and not past.shows_change(other, fork) and forks.size > 0
    forks.count_of(fork) == Int(@parts_from(other, fork))
      or ((@collides_at(other, fork) or is_hidden) and not forks.has(fork))
  }
}

// For each trail after the first, returns its meeting points with all those before it taken
// together. That's quicker than joining them, if they're long and differ throughout.
pub fn meeting_points_in_turn(trails: [Trail]) -> List<List<ForkId>> {
  if trails.size <= few_trails {
    meeting_points_by_lookup(trails)
  } else {
    meeting_points_by_search(trails)
  }
}

// Up to about this many, it's quicker to look for each fork on each trail than to search them.
const few_trails = 64

// Looks up, on each trail, every fork that could be a meeting point.
fn meeting_points_by_lookup(trails: [Trail]) -> List<List<ForkId>> {
  (first, later) = (trails[0], trails[1..])
  var found = List.filled(later.size, List<ForkId>())
  for fork in Set.of(later.flat_map(trail => first.as_child.changed_keys(trail.as_child))) {
    var passed = first.side(fork)
    for at, trail in later {
      side = trail.side(fork) else continue
      if are_opposite(passed, side) { found[at].push(fork) }
      passed = side.union(passed else side)
      if passed == :both { break }
    }
  }

  found
}

// The same as `meeting_points_by_lookup`, but quick even for thousands of trails. Only the first to
// pass a side of a fork matters, so a part that several of them share is read just once.
fn meeting_points_by_search(trails: [Trail]) -> List<List<ForkId>> {
  var wanted = Trie<ForkId, ForkId>.new()
  for at in 1..trails.size {
    for fork in trails[at - 1].as_child.changed_keys(trails[at].as_child) {
      if not wanted.has(fork) { wanted.put(fork, fork) }
    }
  }

  var found = List.filled(trails.size, List<ForkId>()), passed = Map<ForkId, Side>()
  var searched = Searched<ForkId, Passage>.new()
  for at, trail in trails {
    var closed = List<ForkId>()
    trail.passages.search(wanted, edit searched, (fork, passage) => {
      edit side = passed.get_or_insert(fork, passage.side)
      if are_opposite(side, passage.side) { found[at].push(fork) }
      side = side.union(passage.side)
      if side == :both { closed.push(fork) }
    })

    for fork in closed { wanted.remove(fork) }
  }

  found.split_off(1)
}

// Returns the position of the ancestor's trail that's most like this one.
pub fn Trail.find_closest(self, ancestors: [Trail]) -> Int {
  ancestors.find_min_by(ancestor => @distance_from(ancestor)) else panic("there's an ancestor")
}

// Counts the sides that this trail has passed since an ancestor's. It counts too few if some forks
// have been forgotten since, so it's only good for choosing the quicker of two ways.
fn Trail.distance_from(self, ancestor: Trail) -> Int {
  (@sides_passed() - ancestor.sides_passed()).abs()
}

fn Trail.sides_passed(self) -> Int { 2 * @size() - @open_forks }

// Adds what `theirs` has passed or forgotten since `bases`, which between them must be the whole
// past that the two share. Returns the forks whose side this changed.
pub fn Trail.join(edit self, theirs: Trail, bases: [Trail]) -> List<ForkId> {
  require not bases.is_empty()
  claim @is_join_of(bases, old self, theirs)
  claim every fork: ForkId {
    result.has(fork) == (@passed(fork) != (old self).passed(fork))
  }

  var news = List<ForkId>()
  for done, base in bases {
    invariant every fork: ForkId {
      @passed(fork)
        == if theirs.has_news(bases[..done], fork) {
          joined_side((old self).passed(fork), theirs, bases, fork)
        } else {
          (old self).passed(fork)
        }
    }

    @take_changes(theirs, base, bases, edit news)
  }

  news
}

fn Trail.take_changes(
  edit self,
  theirs: Trail,
  base: Trail,
  bases: [Trail],
  edit news: List<ForkId>,
) {
  claim every fork: ForkId {
    news.has(fork) == ((old news).has(fork) or @passed(fork) != (old self).passed(fork))
  }

  claim every fork: ForkId {
    @passed(fork)
      == if base.shows_change(theirs, fork) {
        joined_side((old self).passed(fork), theirs, bases, fork)
      } else {
        (old self).passed(fork)
      }
  }

  changes = base.passages.changes(theirs.passages)
  for done, Change { key: fork, after, .. } in changes {
    invariant every other: ForkId {
      @passed(other)
        == if times_listed(changes[..done], other) > 0 {
          joined_side((old self).passed(other), theirs, bases, other)
        } else {
          (old self).passed(other)
        }
    }

    // A fork that's dead stays dead, whatever else the other side has learned of it.
    here = @side(fork)
    is_forgotten_here = here is none and bases.any(shared => shared.has(fork))
    if is_forgotten_here { continue }

    joined = after.map(passage => passage.side.union(here else passage.side))
    if joined == here { continue }
    @set_side(fork, joined)
    news.push(fork)
  }
}

pub spec fn Trail.is_join_of(self, bases: [Trail], mine: Trail, theirs: Trail) -> Bool {
  every fork: ForkId {
    @passed(fork)
      == if theirs.has_news(bases, fork) {
        joined_side(mine.passed(fork), theirs, bases, fork)
      } else {
        mine.passed(fork)
      }
  }
}

pub spec fn Trail.shows_change(self, later: Trail, fork: ForkId) -> Bool {
  @passages.shows_change(later.passages, fork)
}

spec fn Trail.has_news(self, bases: [Trail], fork: ForkId) -> Bool {
  any base in bases { base.shows_change(self, fork) }
}

// A fork stays forgotten if either side has forgotten it.
spec fn joined_side(mine: Side?, theirs: Trail, bases: [Trail], fork: ForkId) -> Side? {
  was_shared = any base in bases { base.passed(fork) is not none }
  if theirs.passed(fork) is none or (mine is none and was_shared) {
    none
  } else {
    together(mine, theirs.passed(fork))
  }
}

// Looks through many trails for some forks that they've passed on one side alone.
//
// Two trails can be long and differ throughout, as those of two workers do, so it never compares
// them. It reads only where a fork that it still wants could be, and reads a shared part just once.
pub type Search {
  side: Side,
  wanted: Trie<ForkId, ForkId>,
  passages: Searched<ForkId, Passage> = Searched.new(),
  as_child: Searched<ForkId, ForkId> = Searched.new(),
}

pub fn Search.new(side: Side, forks: [ForkId]) -> Search {
  var wanted = Trie<ForkId, ForkId>.new()
  for fork in forks { wanted.put(fork, fork) }
  Search { side, wanted }
}

// Returns the forks that this trail is the first to have.
pub fn Search.find_on(edit self, trail: Trail) -> List<ForkId> {
  var found = List<ForkId>()
  side = @side
  if side == :child {
    trail.as_child.search(@wanted, edit @as_child, (fork, _) => found.push(fork))
  } else {
    trail.passages.search(@wanted, edit @passages, (fork, passage) => {
      if passage.side == side { found.push(fork) }
    })
  }

  for fork in found { @wanted.remove(fork) }
  found
}

// Like `find_on`, but tries just the given forks.
pub fn Search.find_among(edit self, forks: [ForkId], trail: Trail) -> List<ForkId> {
  var found = List<ForkId>()
  for fork in forks {
    if @wanted.has(fork) and trail.side(fork) == @side {
      @wanted.remove(fork)
      found.push(fork)
    }
  }

  found
}
