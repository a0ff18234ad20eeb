// Repeats random rounds of work under keys, and checks that they don't make memory grow. It counts
// the heap's bytes exactly, so a short run is enough.

import forkjoin { KeyedCounter, KeyedCustom, Revision }
import random
import runtime
import tasks
import ./merges { add_both }

const count = KeyedCounter<Int>.new("count")
const tally = KeyedCustom<Int, Int>.new("tally", 0, add_both)

// `running` has the tasks that are alive, oldest first.
type Job {
  root: Revision,
  running: List<Revision> = [],
  is_custom: Bool,
  keys: Int,
  additions: Int = 0,
}

fn Job.add(edit self, task: Int) {
  @additions += 1
  for key in 0..@keys {
    if @is_custom {
      tally.update(edit @running[task], key, (edit sum) => { sum += 1 })
    } else {
      count.add(edit @running[task], key, 1)
    }
  }
}

fn Job.finish(edit self) { @root.join_all(replace(edit @running, [])) }

const rounds = 400

// Each round gets the same random numbers. The idle tasks stay alive throughout. If a round may
// leave `lease_bytes` behind, the job has enough keys that lanes would take far more.
fn expect_level_memory(
  seed: Int,
  idle_tasks: Size,
  round: concurrent fn(edit Job, edit random.Rng),
  lease_bytes: Int = 0,
) {
  (early, late) = tasks.isolated(limits: tasks.Limits { memory: 1 << 30 }, () => {
    var job = Job { root: Revision.new(), is_custom: seed % 3 == 0, keys: 1 + lease_bytes / 100 }
    idle = job.root.fork_many(idle_tasks)
    before = bytes_left()
    var sizes = List.filled(rounds, 0)
    for edit size in sizes {
      var rng = random.new(seed)
      round(edit job, edit rng)
      size = before - bytes_left()
    }

    job.finish()
    job.root.join_all(idle)
    expect count.get(job.root, 0) + tally.get(job.root, 0) == job.additions
    (sizes[..rounds / 4].max() else 0, sizes.max() else 0)
  })

  // Keeping a lane or a lease for each round would take several times this.
  expect late < early + 10_000 + rounds * lease_bytes
}

fn bytes_left() -> Int {
  runtime.read(:memory_left) else panic("the task has a limit")
}

// Tasks add, report and catch up in any order. If rounds overlap, each task that's joined is
// replaced, and the root is never without some.
fn Job.report_and_catch_up(edit self, edit rng: random.Rng, overlaps: Bool) {
  task_count = 2 + rng.below(4)
  while @running.size < task_count { @running.push(@root.fork()) }
  for left in reverse 0..task_count {
    for _ in 0..rng.below(12) {
      at = rng.below(@running.size)
      match rng.below(3) {
        0 => @add(at)
        1 => @root.join(@running[at].fork())
        else => @running[at].join(@root.fork())
      }
    }

    @root.join(@running.remove(rng.below(left + 1)))
    if overlaps { @running.push(@root.fork()) }
  }
}

test "rounds of tasks that report and catch up don't make memory grow" {
  set_time_limit(120s)
  seed = each(0..16)
  (idle_tasks, overlaps) = each((1, false), (0, true))
  expect_level_memory(seed, idle_tasks, (edit job, edit rng) => {
    job.report_and_catch_up(edit rng, overlaps)
  })
}

// Tasks start as forks or as new roots, and add, fork, join and abandon in any order. They leave
// the first `others` of those that are running alone, and return the one that's left of the rest.
fn Job.tangle(edit self, edit rng: random.Rng, others: Size, knows_the_root: Bool) -> Revision {
  @running.push(Revision.new())
  for _ in 0..4 + rng.below(24) {
    at = others + rng.below(@running.size - others)
    match rng.below(8) {
      0..=2 => @add(at)
      3 => @running.push(
        if knows_the_root and rng.below(2) == 0 { @root.fork() } else { Revision.new() }
      )
      4 => {
        helper = @running[at].fork()
        @running.push(helper)
      }
      else => {
        is_ending = @running.size > others + 1 and rng.below(2) == 0
        news = if is_ending { @running.remove(at) } else { @running[at].fork() }
        taker = others + rng.below(@running.size - others)
        match rng.below(4) {
          0 if knows_the_root => @root.join(news)
          1 if not is_ending => @running[taker].abandon(news)
          else => @running[taker].join(news)
        }
      }
    }
  }

  var last = @running.remove(others + rng.below(@running.size - others))
  last.join_all(@running.split_off(others))
  last
}

test "rounds that leave no task running don't make memory grow, wherever their tasks start" {
  set_time_limit(120s)
  seed = each(0..16)
  is_root_replaced = each(false, true)
  expect_level_memory(seed, 0, (edit job, edit rng) => {
    var last = job.tangle(edit rng, 0, knows_the_root: true)
    if is_root_replaced { swap(edit last, edit job.root) }
    job.root.join(last)
  })
}

test "beside idle tasks, such rounds leave at most a few leases, and nothing under their keys" {
  set_time_limit(120s)
  expect_level_memory(each(0..10), 3, (edit job, edit rng) => {
    last = job.tangle(edit rng, 0, knows_the_root: true)
    job.root.join(last)
  }, lease_bytes: 700)
}

test "batches with roots of their own that report leave nothing, even beside idle tasks" {
  set_time_limit(120s)
  ends_by_abandoning = each(false, true)
  expect_level_memory(each(0, 1), 3, (edit job, edit _) => {
    job.running = [Revision.new(), Revision.new()]
    for at in 0..2 {
      job.add(at)
      job.root.join(job.running[at].fork())
    }

    job.root.join(job.running.remove(0))
    if ends_by_abandoning { job.root.abandon(job.running.remove(0)) } else { job.finish() }
  })
}

test "batches with roots of their own don't make memory grow beside a pipeline" {
  set_time_limit(120s)
  expect_level_memory(each(0..8), 0, (edit job, edit rng) => {
    job.report_and_catch_up(edit rng, overlaps: true)
    batch = job.tangle(edit rng, job.running.size, knows_the_root: false)
    job.root.join(batch)
  })
}
