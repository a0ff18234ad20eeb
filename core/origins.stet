// Links each fork to the forks just before it. A trail tells whether a fork is in some past, and
// the links list the newest part of that past without reading the rest.
//
// From any fork on the trail, the links lead to all of its ancestors that are on the trail. They
// may pass through forgotten forks, until those are cleared away.

part of ancestry

// Where a fork, or a revision as it is now, comes from.
type Origin {
  // The revision's previous fork, and then those of the revisions that it has joined since.
  parents: Frozen<List<ForkId>> = Frozen.of([]),

  // The blend of the parents, if it's been worked out. It lacks only the fork's own writes.
  inherited: Cells? = none,

  // The earlier forks whose `inherited` had been worked out afterward, by the time of this one.
  worked_out: Trie<ForkId, ForkId> = Trie.new(),

  // Whether a revision on the way has forgotten a fork since the parents.
  has_forgotten: Bool = false,
}

// What's left of a forgotten fork, for the links that still lead to it.
type Bypass { fork: ForkId, parents: Frozen<List<ForkId>> }

Bypass is Fingerprinted {
  fn fingerprint(self) -> Fingerprint { @fork }
}

// This leaves `inherited` and `worked_out` to core/blending.stet.
fn Origin.join(edit self, theirs: Origin) {
  if theirs.has_forgotten { @has_forgotten = true }
  if theirs.parents.value != @parents.value {
    @parents.edit_value((edit parents) => parents.extend(theirs.parents.value))
  }
}

fn Origin.is_on(self, trail: Trail) -> Bool { @parents.all(parent => trail.has(parent)) }

fn Ancestry.parents_of(self, fork: ForkId) -> [ForkId] {
  if @bypasses.get(fork) is some(bypass) { return bypass.parents.value }
  @checkpoint(fork).origin.parents.value
}

// Follows first parents back from an origin, to the last fork on that line that a trail has. All
// that the line has gained since then, it has paid for by its own forks and joins.
fn Ancestry.last_fork_on(self, trail: Trail, origin: Origin) -> ForkId? {
  claim if result is some(found) { trail.passed(found) is not none }

  var fork = copy try origin.parents.first()
  while not trail.has(fork) { fork = try @parents_of(fork).first() }
  fork
}

// The forks that a walk went through, and the goals that it stopped at.
type Walk { passed: List<ForkId> = [], reached: List<ForkId> = [] }

// Follows the links back from some forks, first parents first, until each path comes to a goal or
// to a fork that's been `visited`.
fn Ancestry.walk_back(
  self,
  forks: [ForkId],
  edit visited: Set<ForkId>,
  is_goal: fn(ForkId) -> Bool,
) -> Walk {
  var walk = Walk {}, waiting = forks.reversed()
  while waiting.pop() is some(fork) {
    if is_goal(fork) {
      walk.reached.push(fork)
    } else if visited.add(fork) {
      walk.passed.push(fork)
      for parent in reverse @parents_of(fork) { waiting.push(parent) }
    }
  }

  walk
}

// Returns an origin whose links skip the forks that aren't on `trail`.
//
// Of the forks that descend from a forgotten one, the oldest is an ancestor of all the others,
// since a fork is kept while it's the meeting point of two that are. So only that heir has to take
// over its links, and origins that are relinked oldest first can share `skipped`. The forgotten
// fork's writes become the heir's own, so the heir no longer inherits what it did.
fn Ancestry.relinked(self, origin: Origin, trail: Trail, edit skipped: Set<ForkId>) -> Origin {
  if origin.is_on(trail) { return origin }

  walk = @walk_back(origin.parents.value, edit skipped, fork => trail.has(fork))
  inherited = if walk.passed.is_empty() { origin.inherited } else { none }

  // Two paths may reach one fork, and repeats could double with each fork that's forgotten.
  Origin { ..origin, parents: Frozen.of(Set.of(walk.reached).keys()), inherited }
}

spec fn Ancestry.is_relinking_of(self, before: Ancestry) -> Bool {
  identical(@trail, before.trail) and identical(@heard, before.heard) and every fork: ForkId {
    are_alike(@checkpoints.at(fork), before.checkpoints.at(fork))
  }
}

fn Ancestry.set_origin(edit self, fork: ForkId, take origin: Origin) {
  claim @is_relinking_of(old self)

  @checkpoints.put(fork, Checkpoint { ..@checkpoint(fork), origin })
}

// Keeps the links of a fork that's about to be forgotten.
fn Ancestry.bypass(edit self, fork: ForkId) {
  @origin.has_forgotten = true
  if @origin.worked_out.has(fork) { @origin.worked_out.remove(fork) }
  if @checkpoints.get(fork) is some(checkpoint) and checkpoint.cells is not none {
    @bypasses.put(fork, Bypass { fork, parents: checkpoint.origin.parents })
  }
}

fn Ancestry.clear_bypasses(edit self) {
  claim @is_relinking_of(old self)

  var skipped = Set<ForkId>()
  stale = @checkpoints.entries().filter(entry => not entry.item.origin.is_on(@trail))
  for fork in @oldest_first(stale.map(entry => copy entry.key)) {
    @set_origin(fork, @relinked(@checkpoint(fork).origin, @trail, edit skipped))
  }

  @origin = @relinked(@origin, @trail, edit skipped)
  @bypasses = Trie.new()
}
