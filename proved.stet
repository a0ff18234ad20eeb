// This file is only here for its proofs. The package's users can't import it.

part histories

import ./core/cells { Cells }
import ./core/trails { ForkId, Side, Trail }

// An amount that was added to a counter, and which sides of a join have seen it.
pub data Change { amount: Int, is_mine: Bool, is_theirs: Bool }

// If the base has the changes that both sides have, a join counts each change that either side has
// exactly once. `add_up` is what `Revision.join` claims.
pub proof fn counts_each_change_once(
  changes: [Change],
  name: Text,
  joined: Cells,
  base: Cells,
  mine: Cells,
  theirs: Cells,
) {
  require joined.add_up(base, mine, theirs) and mine.can_count(name, base, theirs)
  require mine.total(name) == changes.sum(change => if change.is_mine { change.amount } else { 0 })
  require theirs.total(name)
    == changes.sum(change => if change.is_theirs { change.amount } else { 0 })
  require base.total(name)
    == changes.sum(change => if change.is_mine and change.is_theirs { change.amount } else { 0 })

  claim joined.total(name)
    == changes.sum(change => if change.is_mine or change.is_theirs { change.amount } else { 0 })

  prove joined.total(name) == mine.total(name) + theirs.total(name) - base.total(name)
}
