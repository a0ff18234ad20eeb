// Forgets the forks that no join can need again.
//
// An open fork may be the common ancestor of a later join, so it's kept. A closed one never can be,
// but it's needed to merge two kept checkpoints if one has passed only its parent's side and the
// other only its child's. A checkpoint that this revision has yet to learn of adds no such need:
// the way to it leaves this revision's past at an open fork, which has passed the same side.

part of ancestry

// Drops every dead checkpoint.
pub fn Ancestry.shorten(edit self) {
  for fork in @dead_forks() { @forget(fork) }

  var stale = List<Fingerprint>()
  @blends.each((id, blend) => {
    if blend.forks.any(fork => not @checkpoints.has(fork)) { stale.push(id) }
  })

  for id in stale { @blends.remove(id) }
  @news_since_shortening = 0
}

// Forgets the forks whose other side only `abandoned` had passed. If it has opened a fork of its
// own since the common ancestor, some other revision may carry its past, and so nothing is
// forgotten.
pub fn Ancestry.abandon(edit self, abandoned: Ancestry) {
  [meeting_point] = @trail.meeting_points(abandoned.trail) else return
  base = copy @checkpoint(meeting_point).snapshot.trail
  openings = abandoned.trail.openings_not_on(base)
  if openings.any(((fork, _)) => fork != meeting_point) { return }

  for fork in abandoned.trail.closed_since(base) + [meeting_point] {
    if @trail.is_open(fork) {
      @forget(fork)
      @news_since_shortening += 1
    }
  }

  if @is_due_for_shortening() { @shorten() }
}

// Shortening visits every checkpoint, so it waits until joins have done about that much work, or
// until it can drop them all.
fn Ancestry.is_due_for_shortening(self) -> Bool {
  2 * @news_since_shortening >= @size() or @trail.open_forks == 0
}

fn Ancestry.dead_forks(self) -> List<ForkId> {
  var open = List<ForkId>(), closed = List<ForkId>()
  @trail.each((fork, side) => if side == :both { closed.push(fork) } else { open.push(fork) })
  if open.is_empty() or closed.is_empty() { return closed }

  // A trail has passed few forks as the child alone, so that's a quick way to rule out most.
  var first_look = Search.new(:child, closed), candidates = List<ForkId>()
  @checkpoints.each((_, past) => candidates.append(first_look.find_on(past.snapshot.trail)))

  // The newest trails come first, since they find the most and leave less to look for.
  var as_parent = Search.new(:parent, candidates), as_child = Search.new(:child, candidates)
  var unsearched = @oldest_first(open), found_once = Set<ForkId>(), needed = Set<ForkId>()
  while unsearched.pop() is some(kept) {
    trail = @checkpoint(kept).snapshot.trail
    for fork in as_parent.find_on(trail) + as_child.find_on(trail) {
      if found_once.add(fork) { continue }
      needed.add(fork)
      unsearched.push(fork)
    }
  }

  closed.filter(fork => not needed.has(fork))
}

fn Ancestry.forget(edit self, fork: ForkId) {
  @trail.forget(fork)
  @checkpoints.remove(fork)
}
