// Passes each lane of core/tallies.stet from one revision to the next.
//
// A task that adds and then forks leaves a lane under its keys, since others may have seen part of
// it. Whoever joins that task has all of the lane, so one of its own later forks can carry on with
// it. That way, each round of such tasks uses the lanes of the round before.

import ./fingerprints { Fingerprint }
import ./sets { Handover }
import ./tallies { LaneId }

// The right to add to a lane, and to lend out others. Its holder has seen all that's in them.
pub unique type Lease {
  // This is none until it's needed, so a program without keys keeps no spares.
  lane: LaneId? = none,

  // Each has the spares of its own last holder, for the helpers of its next one.
  spares: List<Lease> = [],

  // The lane of the revision that lent this, until its holder forks or joins.
  lender: LaneId? = none,
}

pub fn Lease.new() -> Lease { Lease {} }

// The lane that the holder's next amount would go in. A new one is named after the holder's
// stretch.
pub fn Lease.next_lane(self, stretch: Fingerprint) -> LaneId { @lane else stretch }

// Returns the lane for an amount that's being added.
pub fn Lease.use_lane(edit self, stretch: Fingerprint) -> LaneId {
  lane = @next_lane(stretch)
  @lane = lane
  lane
}

// Returns the lease for a new fork.
pub fn Lease.lend(edit self) -> Lease {
  @lender = none
  var lent = @spares.pop() else return Lease.new()
  lent.lender = @lane
  lent
}

// Keeps a joined revision's lease, unless its lane was new and the join has handed all of it over.
pub fn Lease.take_over(edit self, take joined: Lease, handover: Handover) {
  @lender = none
  if joined.lane is none { return }

  @lane = handover.lane
  if joined.lane != handover.ended or not joined.spares.is_empty() { @spares.push(joined) }
}

// Keeps an abandoned revision's lease, if it's certain that nobody has an amount in its lanes that
// this revision lacks.
pub fn Lease.take_back(edit self, take abandoned: Lease) {
  if abandoned.lender is not none and abandoned.lender == @lane { @spares.push(abandoned) }
}
