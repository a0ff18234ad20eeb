// Passes each lane of core/tallies.stet from one revision to the next. lanes.stet says how that
// fits with handing over and sweeping.
//
// A task that adds and then forks leaves a lane under its keys, since others may have seen part of
// it. Whoever joins that task has all of the lane, so one of its own later forks can carry on with
// it. That way, each round of such tasks uses the lanes of the round before.
//
// A fork that's only made to carry news takes a spare lease too, since nothing tells it from a
// task. So whoever joins a task takes back any of its own leases that the task has picked up.
//
// A lease can still be lost, or end up far from the tasks that need it. So new lanes are named by
// their place in the tree of forks, and the naming starts again whenever just one revision is left.

import ./fingerprints { Fingerprint }
import ./handovers { Handover }
import ./tallies { LaneId }

// The right to add to a lane, and to lend out others. Its holder has seen all that's in them.
pub unique type Lease {
  pub readonly lane: LaneId,

  // The lane that all the others were named from, the one that this was, and how many have been
  // named from this one.
  root: LaneId,
  namer: LaneId,
  lanes_named: u64 = 0,

  // The stretch in which the lane may first have been added to.
  first_use: Fingerprint? = none,

  // Each has the spares of its own last holder, for the helpers of its next one.
  spares: List<Lease> = [],

  // The first few spares came with the lease, and its holder has picked up the rest.
  spares_lent_with: Size = 0,

  // For a spare that's been lent, this is the lender's lane, until its holder forks or joins.
  lender: LaneId? = none,
}

pub fn Lease.new(root: LaneId) -> Lease { Lease { lane: root, root, namer: root } }

// Returns the lane for an amount that's being added.
pub fn Lease.use_lane(edit self, stretch: Fingerprint) -> LaneId {
  if @first_use is none { @first_use = stretch }
  @lane
}

// Returns the lease for a new fork.
pub fn Lease.lend(edit self) -> Lease {
  @lender = none
  var spare = @spares.pop() else {
    @lanes_named += 1
    return Lease { lane: @lane.derived(@lanes_named), root: @root, namer: @lane }
  }

  @spares_lent_with = min(@spares_lent_with, @spares.size)
  spare.spares_lent_with = spare.spares.size
  spare.lender = @lane
  spare
}

// Decides what becomes of a joined revision's lease. It's kept as a spare only if the join leaves
// lanes that a later fork could carry on with.
pub fn Lease.take_over(edit self, take joined: Lease, handover: Handover) {
  @lender = none
  was_used = joined.first_use is not none

  // Any amounts that the join hands over go in this lane.
  if was_used or handover.was_alone { _ = @use_lane(handover.now.stretch) }

  // An unused lease has left no lanes, and a revision that was alone hands over all of its own.
  if was_used and not handover.was_alone {
    @reclaim_spares(edit joined)
    if joined.leaves_lanes(handover) and @has_room_for(joined) { @spares.push(joined) }
  }
}

// Takes back the leases that this one named, of those that the joined revision has picked up.
fn Lease.reclaim_spares(edit self, edit joined: Lease) {
  for spare in take joined.spares.split_off(joined.spares_lent_with) {
    if spare.namer == @lane { @spares.push(spare) } else { joined.spares.push(spare) }
  }
}

// A lane that was first used in the stretch that has just ended is handed over. An older one may
// stay, and so may those of its spares.
fn Lease.leaves_lanes(self, handover: Handover) -> Bool {
  @first_use != handover.ended or not @spares.is_empty()
}

// Each new root brings leases of its own, so those are kept only as far as forks have lacked one.
fn Lease.has_room_for(self, joined: Lease) -> Bool {
  joined.root == @root or @spares.size < Int(@lanes_named)
}

// Keeps an abandoned revision's lease, if it's certain that nobody has an amount in its lanes that
// this revision lacks.
pub fn Lease.take_back(edit self, take abandoned: Lease) {
  if abandoned.lender == @lane { @spares.push(abandoned) }
}

// Only for the one revision that's left, which has all that's left of every lane.
pub fn Lease.start_again(edit self) { self = Lease.new(@root) }
