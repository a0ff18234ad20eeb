// Tells which writes no other revision has seen yet.
//
// A stretch is a revision's life from one of its forks to the next. While it lasts, no other
// revision has seen the writes that were made or joined in it, so any later removal will see all of
// them or none. That lets a join combine them, as core/sets.stet does with an element's adds, and
// core/tallies.stet with a key's amounts.

import ./fingerprints { Fingerprint }

// When a write is made. `time` counts the forks on the longest path to it, so a write that's made
// after a fork is later than any in that fork's snapshot.
pub data Stamp { stretch: Fingerprint, time: Int }

// A join ends the joined revision's stretch, and hands its unseen writes to the joining revision.
pub data Handover {
  // The joined revision's last stretch.
  ended: Fingerprint,

  // If the joined revision was alone, nobody has seen the writes of its earlier stretches either.
  was_alone: Bool,

  // The joining revision's stamp and its LaneId, which the combined writes get.
  now: Stamp,
  lane: Fingerprint,
}
