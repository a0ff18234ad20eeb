// This file is only here for its proofs. The package's users can't import it.

import ./core/cells

// An amount that was added to a counter, and which sides of a join have seen it.
pub data Change { amount: Int, is_mine: Bool, is_theirs: Bool }

// If the base is the total of the changes that both sides have, a join counts each change that
// either side has exactly once.
pub proof fn counts_each_change_once(changes: [Change], base: i128, mine: i128, theirs: i128) {
  require mine == changes.sum(change => if change.is_mine { change.amount } else { 0 })
  require theirs == changes.sum(change => if change.is_theirs { change.amount } else { 0 })
  require base
    == changes.sum(change => if change.is_mine and change.is_theirs { change.amount } else { 0 })

  claim cells.joined_total(base, mine, theirs)
    == changes.sum(change => if change.is_mine or change.is_theirs { change.amount } else { 0 })
}
