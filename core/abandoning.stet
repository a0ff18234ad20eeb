// Learns which forks have ended from a revision whose writes aren't wanted.
//
// An abandoned revision's trail can't be added to this one's: one of its forks may be joined later,
// and its writes would then look as if they were here already. But it tells which forks nobody
// holds any more, just as a joined revision's does. So that goes on a second trail, `heard`, which
// forks, joins and abandonings all pass on.

part of ancestry

// Takes in what the abandoned revision knew of forks, and none of its writes.
pub fn Ancestry.abandon(edit self, abandoned: Ancestry) {
  // So no later join can take the abandoned revision's writes for ones that are here already.
  claim @has_only_forgotten(old self)

  // An open fork is kept if the abandoned revision has no news of it.
  claim every fork: ForkId {
    side = (old self).heard_side(fork)
    if side != :both and side == abandoned.heard_side(fork) { @has_kept(fork, old self) }
  }

  worked_out = @newly_worked_out(abandoned)
  news = @hear_from(abandoned)

  // Unless it leaves a new fork open, nobody can bring the sides that it alone had passed.
  if not news.any(fork => @heard_trail().is_open(fork)) { @forget_all(news) }

  @take_inheritances(worked_out, abandoned)
  @tidy(news, abandoned)
}

// Adds all that the other revision has heard to `heard`. Returns the forks that this was news of.
fn Ancestry.hear_from(edit self, theirs: Ancestry) -> List<ForkId> {
  claim @has_only_forgotten(old self)
  claim every fork: ForkId {
    if (old self).heard_side(fork) == theirs.heard_side(fork) {
      not result.has(fork)
        and @has_kept(fork, old self)
        and @heard_side(fork) == theirs.heard_side(fork)
    }
  }

  var heard = @heard.take() else @trail
  shared = theirs.last_fork_on(heard, theirs.origin)
  meeting_points = heard.meeting_points_by_shortcut(theirs.heard_trail(), @heard_if_kept(shared))
  news = heard.join(theirs.heard_trail(), @heard_at(meeting_points, theirs))
  @heard = heard
  @update_checkpoints(news, theirs)
  news
}

// Returns trails that between them have all that was heard at these ancestors of `theirs`.
//
// An ancestor's trail may differ from `theirs` throughout, so it's added to the closest one where
// that can be done. It takes an ancestor of those two, which shortening may not have kept: they
// would pile up for two revisions that keep abandoning each other's forks.
fn Ancestry.heard_at(self, forks: [ForkId], theirs: Ancestry) -> List<Trail> {
  pasts = forks.map(fork => copy @checkpoint(fork).heard_trail())
  if pasts.is_empty() { return [Trail.new()] }
  if pasts.size == 1 { return pasts }

  closest = theirs.heard_trail().find_closest(pasts)
  var bases = [pasts[closest]].list()
  for at, other in pasts {
    if at == closest { continue }

    shared = theirs.last_fork_on(bases[0], theirs.checkpoint(forks[at]).origin)
    earlier = bases[0].meeting_points_by_shortcut(other, @heard_if_kept(shared))
      .filter_map(fork => @heard_if_kept(fork))
    if earlier.is_empty() {
      bases.push(other)
    } else {
      _ = bases[0].join(other, [earlier[other.find_closest(earlier)]])
    }
  }

  bases
}

fn Ancestry.heard_if_kept(self, fork: ForkId?) -> Trail? {
  @checkpoints.get(try fork).map(kept => copy kept.heard_trail())
}

// Forgets the forks that have left `heard`, and makes a note of each that's new there.
fn Ancestry.update_checkpoints(edit self, news: [ForkId], theirs: Ancestry) {
  claim @has_only_heard(news, old self)

  var learned = List<ForkId>()
  for fork in news {
    invariant @has_only_heard(news, old self)
    invariant every note in learned { news.has(note) and @may_note(note, old self) }

    if not @heard_trail().has(fork) {
      @forget(fork)
    } else if not @checkpoints.has(fork) {
      learned.push(fork)
    }
  }

  // A revision that could bring these forks' writes has their cells and links too.
  for fork in theirs.oldest_first(learned) {
    checkpoint = theirs.checkpoint(fork)
    origin = Origin { worked_out: checkpoint.origin.worked_out }
    @remember(Checkpoint { ..checkpoint, cells: none, origin })
  }
}

spec fn Ancestry.has_only_heard(self, news: [ForkId], before: Ancestry) -> Bool {
  @has_only_forgotten(before) and every fork: ForkId {
    news.has(fork) or (@has_kept(fork, before) and @heard_side(fork) == before.heard_side(fork))
  }
}

// A note of this fork wouldn't replace a snapshot that's in use.
spec fn Ancestry.may_note(self, fork: ForkId, before: Ancestry) -> Bool {
  @trail.passed(fork) is none or before.checkpoints.at(fork) is none
}

spec fn Ancestry.heard_side(self, fork: ForkId) -> Side? { (@heard else @trail).passed(fork) }

fn Ancestry.heard_trail(self) -> read Trail { @heard else @trail }

fn Checkpoint.heard_trail(self) -> read Trail { @heard else @trail }
