// Gives parallel tasks private revisions of typed variables, and rejoins them by each variable's
// merge policy.

pub module

part keyed, lanes, variables

import bytes { Anywhere, Bytes }
import ./core/ancestry { Ancestry }
import ./core/cells { Cells, Content, Overlaps }
import ./core/declarations { Custom, Declaration, Policy }
import ./core/encoding
import ./core/fingerprints { Fingerprint, Source }
import ./core/handovers { Handover, Stamp }
import ./core/keys { Edit, EncodedKey, Value }
import ./core/leases { Lease }
import ./core/lists { Items }
import ./core/sets { Members }
import ./core/sweeps { Schedule }
import ./core/tallies { LaneId }

// What a join did. `merged` names the variables that both sides had written, and `adopted` those
// that only the joined revision had. Both are sorted.
pub type Report = cells.Report

// A Report, from which a keyed variable's `merged_keys` can also get the keys that both sides
// wrote.
pub type KeyedReport {
  pub readonly merged: List<Text>,
  pub readonly adopted: List<Text>,
  overlaps: Overlaps,
}

// One task's private view of every variable. It can't be copied, so fork it to get a second one.
pub unique type Revision {
  cells: Cells,
  ancestry: Ancestry,
  source: Source,

  // Names the list items that have been appended since the last fork or join.
  run_id: Fingerprint,

  // The stamp for the adds to sets and keys that are made or joined before the next fork.
  now: Stamp,

  // These say which lane this revision's amounts go in, and when to sweep. See lanes.stet.
  lease: Lease,
  sweeps: Schedule = Schedule.new(),

  // The cells as the latest join left them, before any sweep. A join's claim says that it merges
  // the two sides and then only regroups lanes, so it has to name the cells between those steps.
  // The prover can't handle `any joined: Cells`, so they're kept here, which takes no memory.
  last_joined: ProofOnly<Cells> = proof_only(Cells.new()),
}

// Starts a revision in which no variable has been written.
pub fn Revision.new() -> Revision uses Random.bytes {
  var source = Source.new()
  lease = Lease.new(source.next())
  Revision.start(Cells.new(), Ancestry.new(), source, lease, 0)
}

// Returns a revision that starts with this one's values, without copying them. From here on,
// neither sees the other's writes until it joins the other.
pub fn Revision.fork(edit self) -> Revision uses nothing {
  claim identical(@cells, old @cells) and identical(result.cells, old @cells)
  claim @has_forked(old self, result)

  ancestry = @ancestry.fork(@source.next(), @cells)
  @run_id = @source.next()
  @now = Stamp { stretch: @run_id, time: @now.time + 1 }
  Revision.start(@cells, ancestry, @source.split(), @lease.lend(), @now.time)
}

// Brings in each of the other revision's writes that this one doesn't have yet. Any revision can
// join any other. To let the other carry on, join a fork of it.
pub fn Revision.join(edit self, take other: Revision) -> ignorable Report uses nothing {
  claim @is_join_of(old self, other, result)

  base = @ancestry.join(other.ancestry, @cells, other.cells)
  @finish_join(other, base)
}

// The same as `join`, but also notes the keys that both sides wrote.
pub fn Revision.join_with_keys(edit self, take other: Revision) -> KeyedReport uses nothing {
  claim @is_join_of(old self, other, Report { merged: result.merged, adopted: result.adopted })

  base = @ancestry.join(other.ancestry, @cells, other.cells)
  overlaps = base.overlaps(@cells, other.cells)
  Report { merged, adopted } = @finish_join(other, base)
  KeyedReport { merged, adopted, overlaps }
}

// Returns a fork for each of `count` tasks.
pub fn Revision.fork_many(edit self, count: Size) -> List<Revision> uses nothing {
  List.filled_by(count, _ => @fork())
}

// Joins the revisions in the list's order, whichever order their tasks finished in. Returns each
// join's report.
pub fn Revision.join_all(edit self, take others: List<Revision>) -> ignorable List<Report>
    uses nothing {
  var reports = List<Report>()
  for other in take others { reports.push(@join(other)) }
  reports
}

// The same as `join_all`, but also notes the keys that both sides of each join wrote.
pub fn Revision.join_all_with_keys(edit self, take others: List<Revision>) -> List<KeyedReport>
    uses nothing {
  var reports = List<KeyedReport>()
  for other in take others { reports.push(@join_with_keys(other)) }
  reports
}

// Discards the other revision and its writes. Any revision can abandon any other, and the other's
// forks can still be joined. Just dropping it has the same results, but then no revision can tell
// that it's gone, and a snapshot is kept in case it's joined.
pub fn Revision.abandon(edit self, take other: Revision) uses nothing {
  claim @cells.differ_only_in_lanes(old @cells)
  claim identical(self, Revision {
    ..old self,
    cells: @cells,
    ancestry: @ancestry,
    lease: @lease,
    sweeps: @sweeps,
  })

  claim @ancestry.has_only_forgotten(old @ancestry)

  @ancestry.abandon(other.ancestry)
  @lease.take_back(take other.lease)
  @tidy_lanes(other.sweeps)
}

// Returns how many past forks this revision keeps a snapshot of, for later joins.
pub fn Revision.ancestry_size(self) -> Int { @ancestry.snapshot_count() }

// Drops the snapshots that no join can need again, which changes no result. Joining and abandoning
// do this from time to time, so call it only to free that memory sooner.
pub fn Revision.shorten(edit self) {
  claim identical(self, Revision { ..old self, ancestry: @ancestry })
  claim @ancestry.has_only_forgotten(old @ancestry) and @ancestry.keeps_open_forks(old @ancestry)

  @ancestry.shorten()
}

// The two have passed opposite sides of one fork, and each keeps a snapshot of the values there.
spec fn Revision.has_forked(self, before: Revision, child: Revision) -> Bool {
  any fork: Fingerprint {
    @ancestry.has_forked(before.ancestry, fork, :parent, before.cells)
      and child.ancestry.has_forked(before.ancestry, fork, :child, before.cells)
  }
}

// Each variable is joined by its policy, and reported, against the ancestor that was found.
spec fn Revision.is_join_of(self, mine: Revision, theirs: Revision, report: Report) -> Bool {
  base = mine.ancestry.common_cells(theirs.ancestry, mine.cells, theirs.cells)
  @is_join_from(base, mine, theirs, report)
}

spec fn Revision.is_join_from(
  self,
  base: Cells,
  mine: Revision,
  theirs: Revision,
  report: Report,
) -> Bool {
  handover = Handover {
    ended: theirs.now.stretch,
    was_alone: theirs.ancestry.is_alone(),
    now: Stamp { stretch: mine.now.stretch, time: max(mine.now.time, theirs.now.time) },
    lane: mine.lease.lane,
  }

  @last_joined.are_join_of(base, mine.cells, theirs.cells, handover)
    and @cells.differ_only_in_lanes(@last_joined)
    and @cells.add_up(base, mine.cells, theirs.cells)
    and cells.is_report_of(report, base, mine.cells, theirs.cells)
}

fn Revision.start(
  take cells: Cells,
  take ancestry: Ancestry,
  take source: Source,
  take lease: Lease,
  time: Int,
) -> Revision {
  run_id = source.next()
  Revision { cells, ancestry, source, run_id, now: Stamp { stretch: run_id, time }, lease }
}

// Does the rest of a join, once the ancestries are joined and have given the common ancestor.
fn Revision.finish_join(edit self, take other: Revision, base: Cells) -> Report {
  claim @is_join_from(base, old self, other, result)

  @now.time = max(@now.time, other.now.time)
  handover = Handover {
    ended: other.now.stretch,
    was_alone: other.ancestry.is_alone(),
    now: @now,
    lane: @lease.lane,
  }

  @lease.take_over(take other.lease, handover)
  @run_id = @source.next()
  report = @cells.join(other.cells, base, handover)
  @last_joined = proof_only(@cells)
  @tidy_lanes(other.sweeps)
  report
}

fn Revision.write(
  edit self,
  declaration: Declaration,
  change: nonblocking fn(edit Content, Fingerprint),
) {
  @cells.write(declaration, @source.next(), change)
}
