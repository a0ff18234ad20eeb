// Forgets the forks that no join can need again.
//
// Open and closed here go by all that this revision has heard. Every other revision that's still
// alive descends from an open fork, which may be the common ancestor of a later join, so it's kept.
// A closed one is needed only if, of this revision's trail and those of the kept checkpoints, one
// has passed only its parent's side and another only its child's. A checkpoint that this revision
// has yet to hear of adds no such need: the way to it leaves what this revision has heard at an
// open fork, which has passed the same side.

part of ancestry

// Drops every dead checkpoint.
pub fn Ancestry.shorten(edit self) {
  claim @has_only_forgotten(old self) and @keeps_open_forks(old self)

  @forget_all(@dead_forks())
  @clear_bypasses()
  @latest_blend = none
  @drop_stale_recipes()
  @closings_since_shortening = 0
}

// Drops any snapshot with a write that no other revision can have, and returns the latest of the
// rest. Between them, those have every write that a later join's ancestor could have from here.
pub fn Ancestry.keep_only_shared(edit self) -> List<Cells> {
  claim @has_only_forgotten(old self) and @keeps_open_forks(old self)

  // Every snapshot is in some parent's past, so if those are all open there's none to drop.
  if not @origin.parents.all(fork => @heard_trail().is_open(fork)) { @shorten() }

  // This may still have the writes of a snapshot that a join dropped.
  @latest_blend = none
  @origin.parents.map(fork => copy @cells_at(fork))
}

// Nothing is new on the trail, and each fork that's still on it has the snapshot that it had.
pub spec fn Ancestry.has_only_forgotten(self, before: Ancestry) -> Bool {
  every fork: ForkId {
    if @trail.passed(fork) is not none {
      @trail.passed(fork) == before.trail.passed(fork)
        and (before.checkpoints.at(fork) is none or @has_kept(fork, before))
    }
  }
}

pub spec fn Ancestry.keeps_open_forks(self, before: Ancestry) -> Bool {
  every fork: ForkId { before.heard_side(fork) == :both or @has_kept(fork, before) }
}

// Ends a join or an abandoning. Shortening visits every checkpoint, so it waits until those have
// done about that much work, or until it can drop them all.
fn Ancestry.tidy(edit self, news: [ForkId], ended: Ancestry) {
  claim @has_only_forgotten(old self) and @keeps_open_forks(old self)

  // A fork that has just been opened can't make anything dead.
  closings = news.count(fork => not @heard_trail().is_open(fork))
  @closings_since_shortening += closings + ended.closings_since_shortening
  if 2 * @closings_since_shortening >= @checkpoints.size() or @is_alone() {
    @shorten()
  } else if @bypasses.size() > @checkpoints.size() {
    // A child takes over its parent's bypasses, but not the count that would clear them.
    @clear_bypasses()
  }

  if @heard is some(heard) and heard.is_same_as(@trail) { @heard = none }
}

fn Ancestry.dead_forks(self) -> List<ForkId> {
  claim every fork in result { @heard_side(fork) == :both }

  // Once no fork is open, none is needed.
  claim if every fork: ForkId { @heard_side(fork) is none | some(:both) } {
    every fork: ForkId { result.has(fork) or @heard_side(fork) is none }
  }

  (open, closed) = @heard_trail().open_and_closed()
  if open.is_empty() or closed.is_empty() { return closed }

  // A trail has passed few forks as the child alone, so that's a quick way to rule out most.
  var first_look = Search.new(:child, closed), candidates = first_look.find_on(@trail)
  for past in @checkpoints.entries() { candidates.append(first_look.find_on(past.item.trail)) }
  if candidates.is_empty() { return closed }

  needed = @needed_among(candidates, open)
  closed.filter(fork => not needed.has(fork))
}

fn Ancestry.needed_among(self, candidates: [ForkId], open: [ForkId]) -> Set<ForkId> {
  var as_parent = Search.new(:parent, candidates), as_child = Search.new(:child, candidates)
  var found = as_parent.find_on(@trail) + as_child.find_on(@trail)
  var found_once = Set<ForkId>(), needed = Set<ForkId>()

  // The newest trails come first, since they find the most and leave less to look for. Among peers,
  // most forks are the parents of ones that are kept, so parents are tried before any search.
  var untried = @oldest_first(open), unsearched = Deque<ForkId>()
  loop {
    for fork in found {
      if found_once.add(fork) { continue }
      needed.add(fork)
      untried.push(fork)
    }

    if untried.pop() is some(fork) {
      Checkpoint { trail, origin, .. } = @checkpoint(fork)
      parents = origin.parents.value
      found = as_parent.find_among(parents, trail) + as_child.find_among(parents, trail)
      unsearched.push_back(fork)
    } else if unsearched.pop_front() is some(fork) {
      trail = @checkpoint(fork).trail
      found = as_parent.find_on(trail) + as_child.find_on(trail)
    } else {
      return needed
    }
  }
}

fn Ancestry.forget_all(edit self, forks: [ForkId]) {
  claim @has_forgotten(forks, old self)

  for fork in forks { @forget(fork) }
}

spec fn Ancestry.has_forgotten(self, forks: [ForkId], before: Ancestry) -> Bool {
  every fork: ForkId {
    if forks.has(fork) {
      @trail.passed(fork) is none and @heard_side(fork) is none and @checkpoints.at(fork) is none
    } else {
      @has_kept(fork, before) and @heard_side(fork) == before.heard_side(fork)
    }
  }
}

fn Ancestry.forget(edit self, fork: ForkId) {
  claim @has_forgotten([fork], old self)

  @bypass(fork)
  @trail.forget(fork)
  if edit @heard is some(heard) { heard.forget(fork) }
  @checkpoints.remove(fork)
}
