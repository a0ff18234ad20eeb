// Keeps a snapshot of the variables at each fork in a revision's past, and works out from those
// what they held at its common ancestor with another revision.
//
// Each revision has its own Ancestry, and learns of others only by joining or abandoning them.
// Nothing is shared that could change, so no answer can depend on how far another task has got.

part abandoning, blending, origins, shortening

import ./cells { Cells, Place }
import ./fingerprints { Fingerprint }
import ./trails { ForkId, Search, Side, Trail }
import ./trie { Fingerprinted, Trie }

// What a join compares both sides' cells and trails with.
type Snapshot { cells: Cells, trail: Trail }

fn Snapshot.empty() -> Snapshot { Snapshot { cells: Cells.new(), trail: Trail.new() } }

// What a revision had when it forked. If this revision has only heard of the fork, `cells` is none,
// and the checkpoint is a note and not a snapshot. Among the snapshots, `order` rises as this
// revision takes in their writes, so an ancestor comes before its descendants.
type Checkpoint {
  fork: ForkId,
  order: Int,
  cells: Cells?,
  trail: Trail,
  heard: Trail?,
  origin: Origin,
}

Checkpoint is Fingerprinted {
  fn fingerprint(self) -> Fingerprint { @fork }
}

pub type Ancestry {
  // The past whose writes this revision has. Only this decides values and reports.
  trail: Trail = Trail.new(),

  // The trail that it would have if every abandoning in its past had been a join, which decides
  // what can be forgotten. It's none while it would be the same as `trail`.
  heard: Trail? = none,

  // There's one for each fork that this revision has heard of and not forgotten.
  checkpoints: Trie<ForkId, Checkpoint> = Trie.new(),
  next_order: Int = 0,

  // The origin of this revision's next fork.
  origin: Origin = Origin {},
  bypasses: Trie<ForkId, Bypass> = Trie.new(),

  // These are kept so that none is worked out twice. A recipe depends on this revision's order of
  // checkpoints, so a join doesn't take over the other side's.
  latest_blend: Frozen<Blend>? = none,
  recipes: Trie<Fingerprint, Recipe> = Trie.new(),

  // How many forks this revision has heard the end of since it began or was last shortened. A child
  // starts at 0, so that one count doesn't pay for many shortenings. But it's taken over from a
  // revision that ends, or a line of short-lived revisions would never shorten.
  closings_since_shortening: Int = 0,
}
  claim are_filed(@checkpoints)

// Each checkpoint is under the id of its own fork.
spec fn are_filed(checkpoints: Trie<ForkId, Checkpoint>) -> Bool {
  every fork: ForkId { (checkpoints.at(fork)?.fork else fork) == fork }
}

pub fn Ancestry.new() -> Ancestry { Ancestry {} }

// Counts the checkpoints that have cells.
pub fn Ancestry.snapshot_count(self) -> Int { @trail.size() }

// Counts every checkpoint, as shortening has to visit them all.
pub fn Ancestry.snapshot_and_note_count(self) -> Int { @checkpoints.size() }

// Whether every other revision that's related to this one has been joined or abandoned.
pub fn Ancestry.is_alone(self) -> Bool { @open_forks() == 0 }

// Counts the forks that this revision has heard from just one side of.
pub fn Ancestry.open_forks(self) -> Int { @heard_trail().open_forks }

// Records a fork at which the variables hold `cells`, and returns the child's ancestry.
pub fn Ancestry.fork(edit self, fork: ForkId, cells: Cells) -> Ancestry {
  claim @has_forked(old self, fork, :parent, cells)
    and result.has_forked(old self, fork, :child, cells)

  origin =
    replace(edit @origin, Origin { parents: Frozen.of([fork]), worked_out: @origin.worked_out })
  @remember(Checkpoint { fork, order: @next_order, cells, trail: @trail, heard: @heard, origin })
  var child = Ancestry { ..self, closings_since_shortening: 0 }
  child.pass(fork, :child)
  @pass(fork, :parent)
  child
}

// It has passed this side of the fork and kept a snapshot of it, and knows the same of all others.
pub spec fn Ancestry.has_forked(
  self,
  before: Ancestry,
  fork: ForkId,
  side: Side,
  cells: Cells,
) -> Bool {
  @trail.passed(fork) == trails.together(before.trail.passed(fork), side)
    and identical(@checkpoints.at(fork)?.cells, cells)
    and identical(@checkpoints.at(fork)?.trail, before.trail)
    and every other: ForkId { other == fork or @has_kept(other, before) }
}

spec fn Ancestry.has_kept(self, fork: ForkId, before: Ancestry) -> Bool {
  @trail.passed(fork) == before.trail.passed(fork)
    and are_alike(@checkpoints.at(fork), before.checkpoints.at(fork))
}

// They differ at most in their origins.
spec fn are_alike(one: Checkpoint?, other: Checkpoint?) -> Bool {
  one?.fork == other?.fork
    and one?.order == other?.order
    and identical(one?.cells, other?.cells)
    and identical(one?.trail, other?.trail)
    and identical(one?.heard, other?.heard)
}

// Adds another revision's past to this one's, and returns the cells of their common ancestor. Those
// may lack the value of a custom variable or key, unless joining the two sides' cells will merge
// it.
pub fn Ancestry.join(edit self, theirs: Ancestry, my_cells: Cells, their_cells: Cells) -> Cells {
  claim (old self).may_share(result, theirs.trail)

  base = @common_ancestor(theirs, my_cells, their_cells)
  worked_out = @newly_worked_out(theirs)

  // If neither has heard more than its trail says, joining the trails tells all.
  has_heard_more = @heard is not none or theirs.heard is not none
  heard_news = if has_heard_more { @hear_from(theirs) } else { [] }

  news = @trail.join(theirs.trail, [base.trail])
  var learned = List<ForkId>()
  for fork in news {
    if not @heard_trail().has(fork) {
      @forget(fork)
    } else if @checkpoints.get(fork)?.cells is none {
      learned.push(fork)
    }
  }

  @take_over(learned, theirs)
  @take_inheritances(worked_out, theirs)
  @tidy(if has_heard_more { heard_news } else { news }, theirs)
  base.cells
}

// Keeps the other revision's checkpoints of these forks, and comes from its parents too.
fn Ancestry.take_over(edit self, forks: [ForkId], theirs: Ancestry) {
  var skipped = Set<ForkId>()
  for fork in theirs.oldest_first(forks) {
    checkpoint = theirs.checkpoint(fork)
    origin = theirs.relinked(checkpoint.origin, @trail, edit skipped)
    @remember(Checkpoint { ..checkpoint, origin })
  }

  @origin.join(theirs.relinked(theirs.origin, @trail, edit skipped))
}

// With no meeting point, the two share no writes, and with one, they share its snapshot. This says
// nothing of how several are merged.
spec fn Ancestry.may_share(self, cells: Cells, theirs: Trail) -> Bool {
  opaque
  if every fork: ForkId { not @trail.parts_from(theirs, fork) } {
    return identical(cells, Cells.new())
  }

  every fork: ForkId {
    if @trail.meets_only_at(theirs, fork) { identical(@checkpoints.at(fork)?.cells, cells) }
  }
}

// What `join` would return. This is for claims, which can't make a call that edits.
pub fn Ancestry.common_cells(
  take self,
  theirs: Ancestry,
  my_cells: Cells,
  their_cells: Cells,
) -> Cells {
  @join(theirs, my_cells, their_cells)
}

fn Ancestry.pass(edit self, fork: ForkId, side: Side) {
  @trail.pass(fork, side)
  if edit @heard is some(heard) { heard.pass(fork, side) }
}

// Keeps a checkpoint, as the newest in this revision's order.
fn Ancestry.remember(edit self, take checkpoint: Checkpoint) {
  checkpoint.order = @next_order
  @checkpoints.put(checkpoint.fork, checkpoint)
  @next_order += 1
}

fn Ancestry.checkpoint(self, fork: ForkId) -> read Checkpoint {
  @checkpoints.get(fork) else panic("a fork that's still needed keeps its checkpoint")
}

fn Ancestry.cells_at(self, fork: ForkId) -> read Cells {
  @checkpoint(fork).cells else panic("a common ancestor is on the trail, so it has its cells")
}

fn Ancestry.snapshot(self, fork: ForkId) -> Snapshot {
  Snapshot { cells: @cells_at(fork), trail: @checkpoint(fork).trail }
}

// Ids are random, so forks are put in this order before anything depends on their order.
fn Ancestry.oldest_first(self, forks: [ForkId]) -> List<ForkId> {
  var keyed = forks.map(fork => (@checkpoint(fork).order, fork))
  keyed.sort_by_int(((order, _)) => order)
  keyed.map(((_, fork)) => fork)
}

// Returns the forks that a join takes for the latest common ancestors. The links only choose where
// the search starts, which decides how long it takes and not what it finds.
pub fn Ancestry.latest_common(self, theirs: Ancestry) -> List<ForkId> {
  claim @are_latest_common(theirs.trail, result)
  claim every fork in result { @trail.parts_from(theirs.trail, fork) }
  claim every fork: ForkId {
    if @trail.meets_only_at(theirs.trail, fork) { result.size == 1 and result[0] == fork }
  }

  start = theirs.last_fork_on(@trail, theirs.origin).map(fork => copy @checkpoint(fork).trail)
  @oldest_first(@trail.meeting_points_by_shortcut(theirs.trail, start))
}

// The list has each meeting point once, and nothing else. One can only be missing if a collision
// hides it, or if a snapshot in this revision's past says that it went their way there.
spec fn Ancestry.are_latest_common(self, theirs: Trail, forks: [ForkId]) -> Bool {
  every fork: ForkId {
    is_hidden = any start: ForkId {
      @trail_at(start) is some(past) and not past.shows_change(theirs, fork)
    }

    forks.count_of(fork) == Int(@trail.parts_from(theirs, fork))
      or ((@trail.collides_at(theirs, fork) or is_hidden) and not forks.has(fork))
  }
}

// The record of forks that this revision has now.
pub spec fn Ancestry.own_trail(self) -> Trail { @trail }

// The record that's kept with a snapshot, if the fork is in this revision's past.
pub spec fn Ancestry.trail_at(self, fork: ForkId) -> Trail? {
  if @trail.passed(fork) is none { none } else { @checkpoints.at(fork)?.trail }
}

// Returns a snapshot of just the writes that `theirs` and this revision both include.
fn Ancestry.common_ancestor(
  edit self,
  theirs: Ancestry,
  my_cells: Cells,
  their_cells: Cells,
) -> Snapshot {
  claim (old self).may_share(result.cells, theirs.trail)

  forks = @latest_common(theirs)

  // Only `blend` keeps this up to date.
  if forks.size < 2 { @origin.inherited = none }
  if forks.is_empty() { return Snapshot.empty() }
  if forks.size == 1 { return @snapshot(forks[0]) }

  var base = @blend(forks, theirs)
  for place in base.cells.bases_of_merges(my_cells, their_cells) {
    base.cells.copy_place(place, @merge_custom(forks, place))
  }

  base
}
