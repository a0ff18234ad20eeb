// Keeps a snapshot of the variables at each fork in a revision's past, and works out from those
// what they held at its common ancestor with another revision.
//
// Each revision has its own Ancestry, and learns of others only by joining them. Nothing is shared
// that could change, so no answer can depend on how far another task has got.

part shortening

import ./cells { Cells }
import ./fingerprints { Fingerprint }
import ./trails { ForkId, Search, Trail }
import ./trie { Fingerprinted, Trie }

type Snapshot { cells: Cells, trail: Trail }

// `order` rises as this revision learns of forks, so an ancestor comes before its descendants.
type Checkpoint { fork: ForkId, order: Int, snapshot: Snapshot }

Checkpoint is Fingerprinted {
  fn fingerprint(self) -> Fingerprint { @fork }
}

// The merge of the snapshots at the first `joined` of some forks.
type Blend { forks: List<ForkId>, joined: Int, snapshot: Snapshot }

Blend is Fingerprinted {
  fn fingerprint(self) -> Fingerprint { fingerprints.sum(@forks) }
}

pub type Ancestry {
  trail: Trail = Trail.new(),

  // There's one for each fork on the trail.
  checkpoints: Trie<ForkId, Checkpoint> = Trie.new(),
  next_order: Int = 0,

  // The finished blends, kept so that none is worked out twice. They depend on this revision's
  // order of checkpoints, so a join doesn't take over the other side's.
  blends: Trie<Fingerprint, Blend> = Trie.new(),

  // How many forks this revision has had news of since it began or was last shortened. A child
  // starts at 0, so that one count doesn't pay for many shortenings. But it's taken over from a
  // revision that ends, or a line of short-lived revisions would never shorten.
  news_since_shortening: Int = 0,
}

pub fn Ancestry.new() -> Ancestry { Ancestry {} }

pub fn Ancestry.size(self) -> Int { @checkpoints.size() }

// Records a fork at which the variables hold `cells`, and returns the child's ancestry.
pub fn Ancestry.fork(edit self, fork: ForkId, cells: Cells) -> Ancestry {
  @remember(fork, Snapshot { cells, trail: @trail })
  var child = Ancestry { ..self, news_since_shortening: 0 }
  child.trail.pass(fork, :child)
  @trail.pass(fork, :parent)
  child
}

// Adds another revision's past to this one's, and returns the cells of their common ancestor.
pub fn Ancestry.join(edit self, theirs: Ancestry) -> Cells {
  base = @common_ancestor(theirs.trail)
  news = @trail.join(theirs.trail, base.trail)
  var learned = List<ForkId>()
  for fork in news {
    if @trail.side(fork) is none {
      @checkpoints.remove(fork)
    } else if not @checkpoints.has(fork) {
      learned.push(fork)
    }
  }

  for fork in theirs.oldest_first(learned) { @remember(fork, theirs.checkpoint(fork).snapshot) }

  @news_since_shortening += news.size + theirs.news_since_shortening
  if @is_due_for_shortening() { @shorten() }
  base.cells
}

fn Ancestry.remember(edit self, fork: ForkId, take snapshot: Snapshot) {
  @checkpoints.put(fork, Checkpoint { fork, order: @next_order, snapshot })
  @next_order += 1
}

fn Ancestry.checkpoint(self, fork: ForkId) -> read Checkpoint {
  @checkpoints.get(fork) else panic("a fork that's still needed keeps its checkpoint")
}

// Ids are random, so forks are put in this order before anything depends on their order.
fn Ancestry.oldest_first(self, forks: [ForkId]) -> List<ForkId> {
  forks.sorted_by(fork => @checkpoint(fork).order)
}

fn Ancestry.latest_common(self, mine: Trail, theirs: Trail) -> List<ForkId> {
  @oldest_first(mine.meeting_points(theirs))
}

// Returns a snapshot of just the writes that `theirs` and this revision both include.
//
// If they have several latest common ancestors, no one of those has all the writes, so they're
// merged. Each such merge needs a common ancestor of its own, and so on, as far back as revisions
// have been joining each other's forks. That can be too deep for recursion, so the merges that are
// waiting for an ancestor are kept in a list.
fn Ancestry.common_ancestor(edit self, theirs: Trail) -> Snapshot {
  var waiting = List<Blend>(), wanted = @latest_common(@trail, theirs)
  loop {
    if @known_snapshot(wanted) is some(base) {
      var blend = waiting.pop() else return base
      blend.snapshot.join(@next_snapshot(blend), base)
      blend.joined += 1
      if blend.joined == blend.forks.size {
        wanted = blend.forks
        @blends.put(fingerprints.sum(wanted), blend)
        continue
      }

      waiting.push(blend)
    } else {
      waiting.push(Blend { forks: wanted, joined: 1, snapshot: @checkpoint(wanted[0]).snapshot })
    }

    newest = waiting[waiting.size - 1]
    wanted = @latest_common(newest.snapshot.trail, @next_snapshot(newest).trail)
  }
}

// Returns none if the forks' snapshots have yet to be merged.
fn Ancestry.known_snapshot(self, forks: [ForkId]) -> Snapshot? {
  match forks {
    [] => Snapshot { cells: Cells.new(), trail: Trail.new() }
    [fork] => @checkpoint(fork).snapshot
    else => @blends.get(fingerprints.sum(forks))?.snapshot
  }
}

fn Ancestry.next_snapshot(self, blend: Blend) -> read Snapshot {
  from self

  @checkpoint(blend.forks[blend.joined]).snapshot
}

fn Snapshot.join(edit self, theirs: Snapshot, base: Snapshot) {
  _ = @cells.join(theirs.cells, base.cells, none)
  _ = @trail.join(theirs.trail, base.trail)
}
