// Laws about any history of forks, joins and abandonings.
//
// A history is a list of forks, oldest first. A *point* in it is the index of a fork, or a higher
// number for a revision as it is now. A revision can't be copied, so whatever it has done is passed
// along a single line of joins until that line next forks, or reaches the present.
//
// Three laws say that the right ancestors are found, one for each layer of the search. None
// follows from the others, and each one's comment says what it adds.

part of proved

// The later point that a side of a fork leads to next, and whether it's abandoned on the way.
pub data Line { next: Int, is_abandoned: Bool }

pub data Fork { id: ForkId, parent: Line, child: Line }

// Writes are carried by joins alone, and news of forks by abandonings too.
pub type Cargo = writes | news

spec fn reaches(forks: [Fork], cargo: Cargo, start: Int, end: Int) -> Bool {
  decreases forks.size - start
  claim if result { start == end or start < min(end, forks.size) }

  if start == end { return true }
  Fork { parent, child, .. } = forks.get(start) else return false
  (parent.carries(cargo, start) and reaches(forks, cargo, parent.next, end))
    or (child.carries(cargo, start) and reaches(forks, cargo, child.next, end))
}

spec fn Line.carries(self, cargo: Cargo, start: Int) -> Bool {
  @next > start and (cargo == :news or not @is_abandoned)
}

// The sides of a fork that lie in a point's past.
spec fn sides_passed(forks: [Fork], cargo: Cargo, at: Int, point: Int) -> Side? {
  Fork { parent, child, .. } = try forks.get(at)
  by_parent = parent.carries(cargo, at) and reaches(forks, cargo, parent.next, point)
  by_child = child.carries(cargo, at) and reaches(forks, cargo, child.next, point)
  if by_parent and by_child {
    :both
  } else if by_parent {
    :parent
  } else if by_child {
    :child
  } else {
    none
  }
}

// Two different revisions that are alive now.
spec fn are_revisions(forks: [Fork], me: Int, them: Int) -> Bool {
  me >= forks.size and them >= forks.size and me != them
}

spec fn is_shared(forks: [Fork], point: Int, me: Int, them: Int) -> Bool {
  reaches(forks, :writes, point, me) and reaches(forks, :writes, point, them)
}

// Both revisions descend from the fork, and from no fork that descends from it.
spec fn is_latest_ancestor(forks: [Fork], at: Int, me: Int, them: Int) -> Bool {
  is_shared(forks, at, me, them) and every later in at + 1..forks.size {
    not (reaches(forks, :writes, at, later) and is_shared(forks, later, me, them))
  }
}

spec fn went_apart(forks: [Fork], at: Int, me: Int, them: Int) -> Bool {
  (sides_passed(forks, :writes, at, me), sides_passed(forks, :writes, at, them)) is (
    some(:parent),
    some(:child),
  ) | (some(:child), some(:parent))
}

// Each trail is right about the forks that it has. It may have forgotten any but a latest ancestor.
spec fn are_trails_of(mine: Trail, theirs: Trail, forks: [Fork], me: Int, them: Int) -> Bool {
  every at, fork in forks {
    if mine.passed(fork.id) is none or theirs.passed(fork.id) is none {
      not is_latest_ancestor(forks, at, me, them)
    } else {
      mine.passed(fork.id) == sides_passed(forks, :writes, at, me)
        and theirs.passed(fork.id) == sides_passed(forks, :writes, at, them)
        and not mine.collides_at(theirs, fork.id)
    }
  }
}

// The plain search finds just the latest common ancestors, however tasks were forked from other
// tasks, and assumes only that the two trails are right. This law alone also says why those are the
// ones to find: between them, they have every write that both sides have, and no other.
pub proof fn finds_the_right_ancestors(
  forks: [Fork],
  me: Int,
  them: Int,
  mine: Trail,
  theirs: Trail,
) {
  require are_revisions(forks, me, them) and are_trails_of(mine, theirs, forks, me, them)

  claim if mine.meeting_points(theirs) returns found {
    every at, fork in forks {
      found.has(fork.id) == is_latest_ancestor(forks, at, me, them)
    }
  }

  claim every point: Int {
    is_shared(forks, point, me, them) == leads_to_an_ancestor(forks, point, me, them)
  }

  prove every at in 0..forks.size {
    is_latest_ancestor(forks, at, me, them) == went_apart(forks, at, me, them)
  } by {
    ancestors_are_where_they_went_apart(forks, at, me, them)
  }

  prove every point: Int {
    is_shared(forks, point, me, them) == leads_to_an_ancestor(forks, point, me, them)
  } by {
    ancestors_have_what_is_shared(forks, point, me, them)
  }
}

// The shortcut finds the same ancestors, from the trail at any fork that both revisions descend
// from. That one trail is all that it adds to the assumptions. core/abandoning.stet calls the
// shortcut directly, and not through `latest_common`, so the next law doesn't cover that use.
pub proof fn the_shortcut_finds_them_too(
  forks: [Fork],
  me: Int,
  them: Int,
  mine: Trail,
  theirs: Trail,
  shared: Int,
  ancestor: Trail?,
) {
  require are_revisions(forks, me, them) and are_trails_of(mine, theirs, forks, me, them)
  require if ancestor is some(past) {
    is_shared(forks, shared, me, them) and is_trail_at(past, forks, shared, theirs)
  }

  claim if mine.meeting_points_by_shortcut(theirs, ancestor) returns found {
    every at, fork in forks {
      found.has(fork.id) == is_latest_ancestor(forks, at, me, them)
    }
  }

  prove every at in 0..forks.size {
    is_latest_ancestor(forks, at, me, them) == went_apart(forks, at, me, them)
  } by {
    ancestors_are_where_they_went_apart(forks, at, me, them)
  }

  // If the shared fork had passed either side of an ancestor, both revisions would have too.
  prove every at in 0..forks.size {
    if is_shared(forks, shared, me, them) and went_apart(forks, at, me, them) {
      sides_passed(forks, :writes, at, shared) is none
    }
  } by {
    sharing_is_inherited(forks, forks[at].parent.next, shared, me, them)
    sharing_is_inherited(forks, forks[at].child.next, shared, me, them)
  }
}

// `latest_common`, which is what a join calls, finds them wherever its search starts. It starts the
// shortcut from a snapshot in my past, which the other revision needn't descend from. So this
// assumes that the trail of each such snapshot is right, and nothing of the links between forks,
// which choose that start.
pub proof fn a_join_finds_every_ancestor(
  forks: [Fork],
  me: Int,
  them: Int,
  mine: Ancestry,
  theirs: Ancestry,
) {
  require are_revisions(forks, me, them)
  require are_trails_of(mine.own_trail(), theirs.own_trail(), forks, me, them)
  require every id: ForkId {
    if mine.trail_at(id) is some(past) { is_trail_before(past, forks, me, theirs.own_trail()) }
  }

  claim if mine.latest_common(theirs) returns found {
    every at, fork in forks {
      found.has(fork.id) == is_latest_ancestor(forks, at, me, them)
    }
  }

  prove every at in 0..forks.size {
    is_latest_ancestor(forks, at, me, them) == went_apart(forks, at, me, them)
  } by {
    ancestors_are_where_they_went_apart(forks, at, me, them)
  }

  prove every at in 0..forks.size {
    every id: ForkId {
      if is_latest_ancestor(forks, at, me, them) and mine.trail_at(id) is some(past) {
        past.shows_change(theirs.own_trail(), forks[at].id)
      }
    }
  } by {
    my_past_never_went_their_way(forks, at, me, them)
  }
}

// It's the trail at some point in my past.
spec fn is_trail_before(past: Trail, forks: [Fork], me: Int, theirs: Trail) -> Bool {
  any point: Int {
    reaches(forks, :writes, point, me) and is_trail_at(past, forks, point, theirs)
  }
}

proof fn my_past_never_went_their_way(forks: [Fork], at: Int, me: Int, them: Int) {
  claim every point: Int {
    if went_apart(forks, at, me, them) and reaches(forks, :writes, point, me) {
      sides_passed(forks, :writes, at, point) != sides_passed(forks, :writes, at, them)
    }
  } by {
    // Whichever side a point in my past has passed, I have too.
    if forks.get(at) is some(Fork { parent, child, .. }) {
      reaching_is_transitive(forks, parent.next, point, me)
      reaching_is_transitive(forks, child.next, point, me)
    }
  }
}

// The trail is right about the forks that it has, and no collision hides a later trail's changes.
spec fn is_trail_at(past: Trail, forks: [Fork], point: Int, later: Trail) -> Bool {
  every at, fork in forks {
    side = past.passed(fork.id)
    (side is none or side == sides_passed(forks, :writes, at, point))
      and (side == later.passed(fork.id) or past.shows_change(later, fork.id))
  }
}

spec fn leads_to_an_ancestor(forks: [Fork], point: Int, me: Int, them: Int) -> Bool {
  any at in 0..forks.size {
    reaches(forks, :writes, point, at) and is_latest_ancestor(forks, at, me, them)
  }
}

// The rule in core/shortening.stet keeps my latest ancestors with any revision, even one that I
// haven't heard of. Each is open, or else it's where I went apart from some fork that's open.
pub proof fn shortening_keeps_enough(forks: [Fork], at: Int, me: Int, them: Int) {
  require are_revisions(forks, me, them) and is_latest_ancestor(forks, at, me, them)

  claim is_open(forks, at, me)
    or any open in 0..forks.size { is_open(forks, open, me) and went_apart(forks, at, me, open) }

  ancestors_are_where_they_went_apart(forks, at, me, them)
  news_goes_with_writes(forks, at, me)
  if not is_open(forks, at, me) {
    line = if sides_passed(forks, :writes, at, them) == :parent {
      forks[at].parent
    } else {
      forks[at].child
    }

    open = last_heard_of(forks, line.next, me, them)

    // Whichever side of the ancestor that fork has passed, they have too.
    reaching_is_transitive(forks, forks[at].parent.next, open, them)
    reaching_is_transitive(forks, forks[at].child.next, open, them)

    // They descend from that fork, so it has passed their side of the ancestor, and not mine.
    prove is_open(forks, open, me) and went_apart(forks, at, me, open)
  }
}

spec fn is_open(forks: [Fork], at: Int, me: Int) -> Bool {
  sides_passed(forks, :news, at, me) is some(:parent | :child)
}

// Follows the writes from `start` toward them, to the last fork that I've heard of.
spec fn last_heard_of(forks: [Fork], start: Int, me: Int, them: Int) -> Int {
  decreases forks.size - start
  claim if are_revisions(forks, me, them)
      and reaches(forks, :news, start, me)
      and reaches(forks, :writes, start, them) {
    is_open(forks, result, me)
      and reaches(forks, :writes, start, result)
      and reaches(forks, :writes, result, them)
  }

  Fork { parent, child, .. } = forks.get(start) else return start
  line = if sides_passed(forks, :writes, start, them) == :parent { parent } else { child }
  if line.next <= start or not reaches(forks, :news, line.next, me) { return start }
  last_heard_of(forks, line.next, me, them)
}

proof fn ancestors_are_where_they_went_apart(forks: [Fork], at: Int, me: Int, them: Int) {
  require are_revisions(forks, me, them)

  claim is_latest_ancestor(forks, at, me, them) == went_apart(forks, at, me, them)

  if forks.get(at) is some(Fork { parent, child, .. }) {
    // If both had passed one side, the point that it leads to would be a later shared one.
    prove reaches(forks, :writes, parent.next, parent.next)
      and reaches(forks, :writes, child.next, child.next)
    prove if parent.carries(:writes, at) { reaches(forks, :writes, at, parent.next) }
    prove if child.carries(:writes, at) { reaches(forks, :writes, at, child.next) }
    prove every later in at + 1..forks.size {
      if reaches(forks, :writes, at, later) and is_shared(forks, later, me, them) {
        not went_apart(forks, at, me, them)
      }
    } by {
      sharing_is_inherited(forks, parent.next, later, me, them)
      sharing_is_inherited(forks, child.next, later, me, them)
    }
  }
}

proof fn ancestors_have_what_is_shared(forks: [Fork], point: Int, me: Int, them: Int) {
  require are_revisions(forks, me, them)
  decreases forks.size - point

  claim if is_shared(forks, point, me, them) { leads_to_an_ancestor(forks, point, me, them) }

  prove every later in point + 1..forks.size {
    if reaches(forks, :writes, point, later) and is_shared(forks, later, me, them) {
      leads_to_an_ancestor(forks, point, me, them)
    }
  } by {
    ancestors_have_what_is_shared(forks, later, me, them)
    prove every at in 0..forks.size {
      if reaches(forks, :writes, later, at) { reaches(forks, :writes, point, at) }
    } by {
      reaching_is_transitive(forks, point, later, at)
    }
  }
}

proof fn sharing_is_inherited(forks: [Fork], point: Int, later: Int, me: Int, them: Int) {
  claim if reaches(forks, :writes, point, later) and is_shared(forks, later, me, them) {
    is_shared(forks, point, me, them)
  }
}

proof fn reaching_is_transitive(forks: [Fork], start: Int, middle: Int, end: Int) {
  claim if reaches(forks, :writes, start, middle) and reaches(forks, :writes, middle, end) {
    reaches(forks, :writes, start, end)
  }
}

proof fn news_goes_with_writes(forks: [Fork], start: Int, end: Int) {
  claim if reaches(forks, :writes, start, end) { reaches(forks, :news, start, end) }
}
