// The amounts under a key that no removal has undone.
//
// Two removals may have seen some of the same amounts, so a total alone can't tell what's left. The
// amounts are kept in lanes instead. Only one revision at a time adds to a lane, and it has seen
// all of it. So any other has seen some first part of it, and a removal undoes some first part too.
// Two marks say how long those are. lanes.stet says how lanes are kept few.

import ./fingerprints { Fingerprint }
import ./handovers { Handover }
import ./trie { Fingerprinted, Trie }

pub type LaneId = Fingerprint

// A lane's first `count` amounts. `id` is that of the last one's write.
type Mark { count: Int = 0, sum: i128 = 0, id: Fingerprint = fingerprints.zero }

fn Mark.or_later(self, other: Mark) -> Mark {
  if other.count > @count { other } else { self }
}

// A lane is dropped once all of it is undone. Its next amount starts it again, in a later `stretch`
// if any other revision had seen it.
type Lane { stretch: Fingerprint, undone: Mark = Mark {}, seen: Mark = Mark {} }

Lane is Fingerprinted {
  fn fingerprint(self) -> Fingerprint { @seen.id.minus(@undone.id) }
}

fn total_of(lane: Lane?) -> i128 {
  if lane is some(held) { held.seen.sum - held.undone.sum } else { 0 }
}

// Most keys have just one lane, and keeping that out of the trie saves three blocks of memory.
pub type Tally { pub readonly total: i128, first: (LaneId, Lane)?, others: Trie<LaneId, Lane> }
  claim if @first is some((id, _)) { @others.at(id) is none }

// A key with no more lanes than this isn't worth sweeping.
const few_lanes = 16

pub fn Tally.new() -> Tally { Tally { total: 0, first: none, others: Trie.new() } }

// An amount of 0 is enough to make this false.
pub fn Tally.is_empty(self) -> Bool { @first is none and @others.size() == 0 }

pub fn Tally.lane_count(self) -> Int { Int(@first is not none) + @others.size() }

pub fn Tally.is_crowded(self) -> Bool { @lane_count() > few_lanes }

// The lane and the stretch must be the writing revision's own, and `id` must be new.
pub fn Tally.add(edit self, amount: i128, id: Fingerprint, lane_id: LaneId, stretch: Fingerprint) {
  claim @total == old @total + amount and not @is_empty()

  var lane = @lane(lane_id) else Lane { stretch }
  lane.seen = Mark { count: lane.seen.count + 1, sum: lane.seen.sum + amount, id }
  @set_lane(lane_id, lane)
}

// The sum of some lanes that no other revision has seen. Any removal will see all or none of those,
// so one amount can stand for them. It takes the id of one of their writes, if there are any.
type Unseen { total: i128 = 0, id: Fingerprint? = none }

fn Unseen.include(edit self, lane: Lane) {
  @total += total_of(lane)
  @id = lane.seen.id
}

fn Tally.add_unseen(edit self, unseen: Unseen, own_lane: LaneId, stretch: Fingerprint) {
  if unseen.id is some(id) { @add(unseen.total, id, own_lane, stretch) }
}

// Makes the adds and removals that `theirs` has made since `base`. Those of their lanes that no
// other revision has seen are handed over, as one amount in this side's lane.
pub fn Tally.join(edit self, theirs: Tally, base: Tally, handover: Handover?) {
  // A lane that they share with either stays as it is here. If both sides have removed the key, the
  // ancestor may have far more lanes than they do.
  is_base_larger = base.others.size() > @others.size() + theirs.others.size()
  ids = if is_base_larger { @changed_lanes(theirs) } else { base.changed_lanes(theirs) }

  var unseen = Unseen {}
  for id in ids {
    var their_lane = theirs.lane(id)
    if their_lane is some(lane) and lane.is_handed_over(handover) {
      unseen.include(lane)
      their_lane = none
    }

    @set_lane(id, joined_lane(base.lane(id), @lane(id), their_lane))
  }

  if handover is some(Handover { now, lane, .. }) { @add_unseen(unseen, lane, now.stretch) }
}

// Only for a lane of the joined side's.
fn Lane.is_handed_over(self, handover: Handover?) -> Bool {
  Handover { ended, was_alone, .. } = handover else return false
  was_alone or @stretch == ended
}

// Makes one amount, in the revision's own lane, of the lanes that none of the snapshots has. No
// other revision has seen those.
pub fn Tally.sweep(edit self, snapshots: [Tally], own_lane: LaneId, stretch: Fingerprint) {
  claim @total == old @total and (@is_empty() == (old self).is_empty())

  shared = Set.of(snapshots.flat_map(snapshot => snapshot.lane_ids()))
  var unseen = Unseen {}
  for id in @lane_ids() {
    invariant @total + unseen.total == old @total
    invariant if unseen.id is none { identical(self, old self) } else { not (old self).is_empty() }

    if not shared.has(id) and @lane(id) is some(lane) {
      unseen.include(lane)
      @set_lane(id, none)
    }
  }

  @add_unseen(unseen, own_lane, stretch)
}

fn Tally.lane_ids(self) -> List<LaneId> {
  var ids = @others.keys()
  if @first is some((id, _)) { ids.push(id) }
  ids
}

fn joined_lane(base: Lane?, mine: Lane?, theirs: Lane?) -> Lane? {
  if mine is some(one) and theirs is some(other) and one.stretch == other.stretch {
    undone = one.undone.or_later(other.undone)
    return Lane { stretch: one.stretch, undone, seen: one.seen.or_later(other.seen) }
  }

  my_rest = rest_of(mine, base) else return rest_of(theirs, base)
  if rest_of(theirs, base) is not none { panic("a lane starts again only once it's all undone") }
  my_rest
}

// What's left of a lane that just one side has. The other has undone all that it had seen of it,
// and their ancestor has as much of that as this side does.
fn rest_of(held: Lane?, base: Lane?) -> Lane? {
  lane = try held
  shared = base else return lane
  if shared.stretch != lane.stretch { return lane }
  if shared.seen.count == lane.seen.count { return none }
  Lane { ..lane, undone: lane.undone.or_later(shared.seen) }
}

// How many of a lane's amounts a revision has seen, and how many of those a removal in its past
// had.
pub data Progress { undone: Size, seen: Size }

// A joined lane holds each amount that either side has seen and that neither has undone, once. The
// amounts are all that the lane was ever given from its start in this stretch.
pub proof fn counts_and_undoes_once(
  amounts: [Int],
  stretch: Fingerprint,
  lanes: (Lane?, Lane?, Lane?),
  base: Progress,
  mine: Progress,
  theirs: Progress,
) {
  require records(lanes.0, stretch, amounts, base.undone, base.seen)
  require records(lanes.1, stretch, amounts, mine.undone, mine.seen)
  require records(lanes.2, stretch, amounts, theirs.undone, theirs.seen)
  require base.seen == min(mine.seen, theirs.seen)
    and base.undone <= min(mine.undone, theirs.undone)

  spec undone = max(mine.undone, theirs.undone)
  spec seen = max(mine.seen, theirs.seen)
  claim if joined_lane(lanes.0, lanes.1, lanes.2) returns joined {
    records(joined, stretch, amounts, undone, seen)
      and (joined?.stretch != stretch or total_of(joined) == amounts[undone..seen].sum())
  }
}

spec fn records(held: Lane?, stretch: Fingerprint, amounts: [Int], undone: Int, seen: Int) -> Bool {
  if not (0 <= undone <= seen <= amounts.size) { return false }
  if undone == seen { return held?.stretch != stretch }
  held is some(lane)
    and lane.stretch == stretch
    and lane.undone.count == undone
    and lane.undone.sum == amounts[..undone].sum()
    and lane.seen.count == seen
    and lane.seen.sum == amounts[..seen].sum()
}

spec fn Tally.lane_at(self, id: LaneId) -> Lane? {
  if @first is some((first_id, lane)) and first_id == id { lane } else { @others.at(id) }
}

fn Tally.lane(self, id: LaneId) -> Lane? {
  claim result == @lane_at(id)

  if @first is some((first_id, lane)) and first_id == id { lane } else { @others.get(id) }
}

// Returns each lane that may be different in `later`, once.
fn Tally.changed_lanes(self, later: Tally) -> List<LaneId> {
  var ids = @others.changed_keys(later.others)
  if @first is some((id, _)) { _ = ids.push_unique(id) }
  if later.first is some((id, _)) { _ = ids.push_unique(id) }
  ids
}

fn Tally.set_lane(edit self, id: LaneId, lane: Lane?) {
  claim every other: LaneId {
    @lane_at(other) == if other == id { lane } else { (old self).lane_at(other) }
  }

  claim @total == old @total + total_of(lane) - total_of((old self).lane_at(id))

  before = @lane(id)
  if lane == before { return }
  @total += total_of(lane) - total_of(before)
  if @first?.0 == id or (@first is none and before is none) {
    @first = lane.map(kept => (id, kept))
  } else {
    @others.update(id, (edit held) => { held = lane })
  }
}
