// Learns which forks have ended from a revision whose writes aren't wanted.
//
// An abandoned revision's trail can't be added to this one's: one of its forks may be joined later,
// and its writes would then look as if they were here already. But it tells which forks nobody
// holds any more, just as a joined revision's does. So that goes on a second trail, `heard`, which
// forks, joins and abandonings all pass on.

part of ancestry

// Takes in what the abandoned revision knew of forks, and none of its writes.
pub fn Ancestry.abandon(edit self, abandoned: Ancestry) {
  news = @hear_from(abandoned)

  // Unless it leaves a new fork open, nobody can bring the sides that it alone had passed.
  if not news.any(fork => @heard_trail().is_open(fork)) {
    for fork in news { @forget(fork) }
  }

  @tidy(news, abandoned)
}

// Adds all that the other revision has heard to `heard`. Returns the forks that this was news of.
fn Ancestry.hear_from(edit self, theirs: Ancestry) -> List<ForkId> {
  var heard = @heard.take() else @trail
  meeting_points = heard.meeting_points_by_shortcut(theirs.heard_trail(), shared => {
    newest = try shared.max_by(fork => theirs.checkpoint(fork).order)
    copy theirs.checkpoint(newest).heard_trail()
  })

  // These trails aren't blended, as the cells' are. That would need their own ancestors to be kept,
  // which would pile up for two revisions that keep abandoning each other's forks.
  var bases = meeting_points.map(fork => copy @checkpoint(fork).heard_trail())
  if bases.is_empty() { bases.push(Trail.new()) }
  news = heard.join(theirs.heard_trail(), bases)
  @heard = heard

  var learned = List<ForkId>()
  for fork in news {
    if not @heard_trail().has(fork) {
      @forget(fork)
    } else if not @checkpoints.has(fork) {
      learned.push(fork)
    }
  }

  // A revision that could bring these forks' writes has their cells too.
  for fork in theirs.oldest_first(learned) {
    @remember(Checkpoint { ..theirs.checkpoint(fork), cells: none })
  }

  news
}

fn Ancestry.heard_trail(self) -> read Trail { @heard else @trail }

fn Checkpoint.heard_trail(self) -> read Trail { @heard else @trail }
