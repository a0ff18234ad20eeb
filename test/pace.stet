// Checks that progress reports and cancellations don't get slower as a run goes on. A test's clock
// is simulated, so this has to be a script.

import forkjoin { Counter, CustomVariable, ListVariable, Revision, SetVariable }
import random
import ./timing
import /tests/merges { add_both }

const total = Counter.new("total")
const tally = CustomVariable<Int>.new("tally", 0, add_both)
const log = ListVariable<Int>.new("log")
const seen = SetVariable<Int>.new("seen")

fn two_workers_report_quickly() -> Bool {
  start = Clock.monotonic()
  var root = Revision.new()
  var workers = root.fork_many(2)
  for report in 0..64_000 {
    edit worker = workers[report % 2]
    total.add(edit worker, 1)
    root.join(worker.fork())
  }

  reported = total.get(root)
  root.join_all(workers)
  time = Clock.monotonic() - start
  Console.print("64,000 reports from two workers: {time.ms()} ms")
  reported == 64_000 and total.get(root) == 64_000 and root.ancestry_size() == 0 and time < 10s
}

// How a worker makes the addition that it then reports.
type Habit = works_alone | joins_a_subtask | abandons_an_attempt

// A team is a list of workers, and each reports to some of those before it. The first is the root,
// which reports to nobody.
data Worker { bosses: List<Int>, habit: Habit, hears_back: Bool, keeps_records: Bool = false }

fn random_team(edit rng: random.Rng) -> List<Worker> {
  List.filled_by(3 + rng.below(5), at => Worker {
    bosses: [rng.below(max(at, 1))],
    habit: Habit.all[rng.below(Habit.all.size)],
    hears_back: rng.below(4) == 0,
  })
}

// Here the same news can arrive by several routes, and most workers write every kind of variable.
fn random_tangled_team(edit rng: random.Rng) -> List<Worker> {
  var team = random_team(edit rng)
  for at, edit worker in team {
    for boss in 0..at {
      if rng.below(3) > 0 { _ = worker.bosses.push_unique(boss) }
    }

    worker.keeps_records = rng.below(4) > 0
  }

  team
}

// Each of these but the tally makes the state grow with the number of reports.
fn record(edit revision: Revision, job: Int) {
  tally.update(edit revision, (edit sum) => { sum += 1 })
  log.append(edit revision, job)
  seen.add(edit revision, job)
  CustomVariable<Int>.new("job {job}", 0, add_both).set(edit revision, 1)
}

fn add_one(edit revision: Revision, habit: Habit) {
  match habit {
    :works_alone => total.add(edit revision, 1)
    :joins_a_subtask => {
      var subtask = revision.fork()
      total.add(edit subtask, 1)
      revision.join(subtask)
    }
    :abandons_an_attempt => {
      var attempt = revision.fork()
      helper = attempt.fork()
      revision.abandon(attempt)
      revision.abandon(helper)
      total.add(edit revision, 1)
    }
  }
}

// The workers report in a random order.
fn time_reports(team: [Worker], reports: Int) -> Duration {
  start = Clock.monotonic()
  var rng = random.new(reports), root = Revision.new()
  var revisions = root.fork_many(team.size - 1)
  revisions.insert(0, root)
  var records = 0
  for job in 0..reports {
    at = 1 + rng.below(team.size - 1)
    worker = team[at]
    add_one(edit revisions[at], worker.habit)
    if worker.keeps_records {
      record(edit revisions[at], job)
      records += 1
    }

    boss = worker.bosses[rng.below(worker.bosses.size)]
    report = revisions[at].fork()
    revisions[boss].join(report)
    if worker.hears_back {
      answer = revisions[boss].fork()
      revisions[at].join(answer)
    }
  }

  var last = revisions.remove(0)
  last.join_all(revisions)
  if total.get(last) != reports { panic("each report is counted once") }
  if [tally.get(last), log.size(last), seen.size(last)].any(count => count != records) {
    panic("each record is kept once")
  }

  Clock.monotonic() - start
}

// Each task has a helper, and all the helpers or all the tasks are abandoned first.
fn time_canceling(count: Size, are_helpers_first: Bool) -> Duration {
  start = Clock.monotonic()
  var root = Revision.new()
  var first = root.fork_many(count), second = List<Revision>()
  for edit task in first { second.push(task.fork()) }
  if are_helpers_first { swap(edit first, edit second) }
  for revision in take first { root.abandon(revision) }
  for revision in take second { root.abandon(revision) }
  if root.ancestry_size() != 0 { panic("the revision that's left keeps no snapshots") }
  Clock.monotonic() - start
}

fn keeps_its_pace<E>(title: Str, time: fn(Size) -> Duration fails E) -> Bool fails E {
  timing.keeps_its_pace(title, 32_000, 64, time)
}

fn main() -> u8 {
  var rng = random.new(1)
  var results = [
    two_workers_report_quickly(),
    keeps_its_pace("abandoning helpers first", count => time_canceling(count, true)),
    keeps_its_pace("abandoning tasks first", count => time_canceling(count, false)),
  ].list()

  for _ in 0..12 {
    team = random_team(edit rng)
    results.push(keeps_its_pace("{team}", reports => time_reports(team, reports)))
  }

  for _ in 0..3 {
    team = random_tangled_team(edit rng)
    results.push(
      timing.keeps_its_pace("{team}", 16_000, 64, reports => time_reports(team, reports))
    )
  }

  if results.all(is_right => is_right) { 0 } else { 1 }
}
