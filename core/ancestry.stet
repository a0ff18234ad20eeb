// Keeps a snapshot of the variables at each fork in a revision's past, and works out from those
// what they held at its common ancestor with another revision.
//
// Each revision has its own Ancestry, and learns of others only by joining them. Nothing is shared
// that could change, so no answer can depend on how far another task has got.

import ./cells { Cells }
import ./fingerprints { Fingerprint }
import ./trails { ForkId, Trail }
import ./trie { Fingerprinted, Trie }

type Snapshot { cells: Cells, trail: Trail }

// `order` rises as this revision learns of forks, so an ancestor comes before its descendants.
type Checkpoint { fork: ForkId, order: Int, snapshot: Snapshot }

Checkpoint is Fingerprinted {
  fn fingerprint(self) -> Fingerprint { @fork }
}

// There's a checkpoint for each fork on the trail.
pub type Ancestry { trail: Trail, checkpoints: Trie<ForkId, Checkpoint>, next_order: Int = 0 }

pub fn Ancestry.new() -> Ancestry { Ancestry { trail: Trail.new(), checkpoints: Trie.new() } }

// Records a fork at which the variables hold `cells`, and returns the child's ancestry.
pub fn Ancestry.fork(edit self, fork: ForkId, cells: Cells) -> Ancestry {
  @remember(fork, Snapshot { cells, trail: @trail })
  var child = copy self
  child.trail.pass(fork, :child)
  @trail.pass(fork, :parent)
  child
}

// Adds another revision's past to this one's, and returns the cells of their common ancestor.
pub fn Ancestry.join(edit self, theirs: Ancestry) -> Cells {
  base = @common_ancestor(@trail, theirs.trail)
  news = @trail.join(theirs.trail, base.trail)
  for fork in theirs.oldest_first(news.filter(fork => not @checkpoints.has(fork))) {
    @remember(fork, theirs.checkpoint(fork).snapshot)
  }

  base.cells
}

fn Ancestry.remember(edit self, fork: ForkId, take snapshot: Snapshot) {
  @checkpoints.put(fork, Checkpoint { fork, order: @next_order, snapshot })
  @next_order += 1
}

fn Ancestry.checkpoint(self, fork: ForkId) -> read Checkpoint {
  @checkpoints.get(fork) else panic("a fork that's still needed keeps its checkpoint")
}

// Ids are random, so forks are put in this order before anything depends on their order.
fn Ancestry.oldest_first(self, forks: [ForkId]) -> List<ForkId> {
  forks.sorted_by(fork => @checkpoint(fork).order)
}

// Returns a snapshot of just the writes that both trails include. If they have several latest
// common ancestors, no one of those has them all, so they're merged.
fn Ancestry.common_ancestor(self, mine: Trail, theirs: Trail) -> Snapshot {
  forks = @oldest_first(mine.meeting_points(theirs))
  first = forks.first() else return Snapshot { cells: Cells.new(), trail: Trail.new() }
  var merged = copy @checkpoint(first).snapshot
  for fork in forks[1..] {
    next = @checkpoint(fork).snapshot
    merged.join(next, @common_ancestor(merged.trail, next.trail))
  }

  merged
}

fn Snapshot.join(edit self, theirs: Snapshot, base: Snapshot) {
  _ = @cells.join(theirs.cells, base.cells)
  _ = @trail.join(theirs.trail, base.trail)
}
