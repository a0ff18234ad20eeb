// Forgets the forks that no join can need again.
//
// An open fork may be the common ancestor of a later join, so it's kept. A closed one never can be,
// but it's needed to merge two kept checkpoints if one has passed only its parent's side and the
// other only its child's. A checkpoint that this revision has yet to learn of adds no such need:
// the way to it leaves this revision's past at an open fork, which has passed the same side.

part of ancestry

// Drops every dead checkpoint.
pub fn Ancestry.shorten(edit self) {
  for fork in @dead_forks() { @forget(fork) }

  var stale = List<Fingerprint>()
  @blends.each((id, blend) => {
    if blend.forks.any(fork => not @checkpoints.has(fork)) { stale.push(id) }
  })

  for id in stale { @blends.remove(id) }
  @news_since_shortening = 0
}

// Forgets the forks whose other side only `abandoned` had passed. If it has opened a fork of its
// own since the common ancestor, some other revision may carry its past, and so nothing is
// forgotten.
pub fn Ancestry.abandon(edit self, abandoned: Ancestry) {
  [meeting_point] = @trail.meeting_points(abandoned.trail) else return
  base = copy @checkpoint(meeting_point).snapshot.trail
  openings = abandoned.trail.openings_not_on(base)
  if openings.any(((fork, _)) => fork != meeting_point) { return }

  for fork in abandoned.trail.closed_since(base) + [meeting_point] {
    if @trail.is_open(fork) {
      @forget(fork)
      @news_since_shortening += 1
    }
  }

  if @is_due_for_shortening() { @shorten() }
}

// Shortening visits every checkpoint, so it waits until joins have done about that much work, or
// until it can drop them all.
fn Ancestry.is_due_for_shortening(self) -> Bool {
  2 * @news_since_shortening >= @size() or @trail.open_forks == 0
}

fn Ancestry.dead_forks(self) -> List<ForkId> {
  var forks = List<ForkId>()
  @checkpoints.each((fork, _) => forks.push(fork))
  forks = @oldest_first(forks)

  // Only a later checkpoint can keep a fork alive, so one pass from the newest decides them all.
  closed = forks.filter(fork => not @trail.is_open(fork))
  oldest_closed = forks.find_where(fork => not @trail.is_open(fork)) else return []
  var dead = List<ForkId>(), passed = Set<(ForkId, Side)>(), previous = @trail
  for fork in reverse forks[oldest_closed..] {
    is_meeting_point = passed.has((fork, :parent)) and passed.has((fork, :child))
    if not @trail.is_open(fork) and not is_meeting_point {
      dead.push(fork)
      continue
    }

    trail = @checkpoint(fork).snapshot.trail
    note_sides(edit passed, closed, trail, previous)
    previous = trail
  }

  dead
}

// Notes which sides of the `closed` forks a trail has passed alone, given that this has been done
// for `previous`. Neighboring trails are usually much alike, so it reads just where they differ,
// unless their sizes show that to be more work than looking up each fork.
fn note_sides(edit passed: Set<(ForkId, Side)>, closed: [ForkId], trail: Trail, previous: Trail) {
  if (trail.size() - previous.size()).abs() <= closed.size {
    for opening in trail.openings_not_on(previous) { passed.add(opening) }
    return
  }

  for fork in closed {
    if trail.side(fork) is some(side) { passed.add((fork, side)) }
  }
}

fn Ancestry.forget(edit self, fork: ForkId) {
  @trail.forget(fork)
  @checkpoints.remove(fork)
}
