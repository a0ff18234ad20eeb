// Records which sides of each fork lie in a revision's past, which is enough to find its latest
// common ancestors with any other revision.
//
// A fork has two sides: the parent's next steps, and the child's. If one revision has passed
// through only the parent's side and another through only the child's, then both descend from that
// fork and from nothing after it. So it's one of their latest common ancestors, and each of those
// is such a fork.

import ./fingerprints { Fingerprint }
import ./trie { Fingerprinted, Trie }

pub type ForkId = Fingerprint

// A fork is open until both of its sides have been passed, and then it's closed.
pub type Side = parent | child | both

pub fn Side.union(self, other: Side) -> Side {
  if self == other { self } else { :both }
}

type Passage { fork: ForkId, side: Side }

Passage is Fingerprinted {
  fn fingerprint(self) -> Fingerprint {
    match @side {
      :parent => @fork
      :child => @fork.plus(@fork)
      :both => @fork.plus(@fork).plus(@fork)
    }
  }
}

// `as_child` repeats the forks whose side is `:child`. There are few of those even when a parent
// has thousands of children, so a search for common ancestors starts from them.
pub type Trail { passages: Trie<ForkId, Passage>, as_child: Trie<ForkId, ForkId> }

pub fn Trail.new() -> Trail { Trail { passages: Trie.new(), as_child: Trie.new() } }

pub fn Trail.side(self, fork: ForkId) -> Side? { @passages.get(fork)?.side }

// Records that this side of the fork has been passed.
pub fn Trail.pass(edit self, fork: ForkId, side: Side) {
  before = @side(fork)
  after = side.union(before else side)
  @passages.put(fork, Passage { fork, side: after })
  if after == :child {
    @as_child.put(fork, fork)
  } else if before == :child {
    @as_child.remove(fork)
  }
}

// Returns the latest common ancestors of the two trails, in no particular order.
pub fn Trail.meeting_points(self, other: Trail) -> List<ForkId> {
  var forks = List<ForkId>()
  @as_child.each_change(other.as_child, (fork, here, _) => {
    opposite = if here is none { @side(fork) } else { other.side(fork) }
    if opposite == :parent { forks.push(fork) }
  })

  forks
}

// Adds what `theirs` has passed since `base`, the trail of their common ancestor. Returns the forks
// that this was news of.
pub fn Trail.join(edit self, theirs: Trail, base: Trail) -> List<ForkId> {
  var news = List<ForkId>()
  base.passages.each_change(theirs.passages, (fork, _, after) => {
    passage = after else return
    @pass(fork, passage.side)
    news.push(fork)
  })

  news
}
