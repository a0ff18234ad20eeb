// This file is only here for its proofs. The package's users can't import it.

part histories

import ./core/ancestry { Ancestry }
import ./core/cells { Cells }
import ./core/trails { ForkId, Side, Trail, together }

// An amount that was added to a counter, and which sides of a join have seen it.
pub data Change { amount: Int, is_mine: Bool, is_theirs: Bool }

// If the base has the changes that both sides have, a join counts each change that either side has
// exactly once. `add_up` is what `Revision.join` claims.
pub proof fn counts_each_change_once(
  changes: [Change],
  name: Text,
  joined: Cells,
  base: Cells,
  mine: Cells,
  theirs: Cells,
) {
  require joined.add_up(base, mine, theirs) and mine.can_count(name, base, theirs)
  require mine.total(name) == changes.sum(change => if change.is_mine { change.amount } else { 0 })
  require theirs.total(name)
    == changes.sum(change => if change.is_theirs { change.amount } else { 0 })
  require base.total(name)
    == changes.sum(change => if change.is_mine and change.is_theirs { change.amount } else { 0 })

  claim joined.total(name)
    == changes.sum(change => if change.is_mine or change.is_theirs { change.amount } else { 0 })
}

// A join records each side of a fork that either revision has passed, unless one has forgotten it.
// `is_join_of` is what `Trail.join` claims.
pub proof fn joins_the_trails(
  fork: ForkId,
  joined: Trail,
  base: Trail,
  mine: Trail,
  theirs: Trail,
) {
  require joined.is_join_of([base], mine, theirs)
  require together(base.passed(fork), mine.passed(fork)) == mine.passed(fork)
  require together(base.passed(fork), theirs.passed(fork)) == theirs.passed(fork)
  require base.passed(fork) == theirs.passed(fork) or base.shows_change(theirs, fork)

  claim joined.passed(fork) == together(mine.passed(fork), theirs.passed(fork))
}
