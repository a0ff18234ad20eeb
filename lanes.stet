// How a revision keeps its lanes few.
//
// A counter's or custom variable's key keeps its writes in lanes, so that a removal can undo just
// those that it had seen (core/tallies.stet). Each revision writes in a lane of its own. If nothing
// more were done, every task would leave a lane under each key that it wrote. Three things prevent
// that, and which one applies depends on who else may have seen the lane:
//
// 1. Handing over, if nobody has. That's so when the task started the lane after its last fork, or
//    had no other revision left beside it. Joining the task then turns the lane into one amount in
//    the joining revision's own lane. See `Tally.join`.
// 2. Reusing, if somebody may have, because the task wrote and then forked. The lane has to stay as
//    it is. But whoever joins the task keeps its lease, and lends that to a later fork, which
//    carries on in the same lane. See core/leases.stet.
// 3. Sweeping, once all who saw it have ended. This catches the lanes that no later task reuses, as
//    when tasks begin as roots of their own and report. It has to search the snapshots, so it runs
//    only now and then, for keys with many lanes. See `Tally.sweep` and core/sweeps.stet.

part of forkjoin

// Returns the lane for a write that's about to be made.
fn Revision.use_lane(edit self) -> LaneId {
  @sweeps.count_write()
  @lease.use_lane(@now.stretch)
}

// Ends a join or an abandoning, once the other revision's lease has been dealt with.
fn Revision.tidy_lanes(edit self, ended: Schedule) {
  claim @cells.differ_only_in_lanes(old @cells)
  claim @ancestry.has_only_forgotten(old @ancestry)
  claim identical(self, Revision {
    ..old self,
    cells: @cells,
    ancestry: @ancestry,
    lease: @lease,
    sweeps: @sweeps,
  })

  if @ancestry.is_alone() { @lease.start_again() }

  @sweeps.take_over(ended)
  visits = @ancestry.snapshot_and_note_count() + @cells.size()
  if not @sweeps.is_due(@ancestry.open_forks(), visits) { return }

  var lanes = @cells.crowded_lanes(@sweeps.most_lanes())
  if 0 < lanes <= @sweeps.most_lanes() {
    shared = @ancestry.keep_only_shared()
    lanes += @cells.sweep(shared, @lease.use_lane(@now.stretch), @now.stretch)
  }

  @sweeps.put_off(lanes)
}
