// Runs large patterns of forks and joins on real threads, checks their results, and checks that
// their time grows roughly in proportion to their size.

import forkjoin { Counter, CustomVariable, ListVariable, Revision, SetVariable }
import ./timing
import /tests/merges { add_both }

const total = Counter.new("total")
const tally = CustomVariable<Int>.new("tally", 0, add_both)
const log = ListVariable<Int>.new("log")
const seen = SetVariable<Int>.new("seen")

// Writes a variable of each kind. Every job adds the element -1 as well as its own.
fn do_job(edit revision: Revision, job: Int) {
  total.add(edit revision, 1)
  tally.update(edit revision, (edit sum) => { sum += 1 })
  log.append(edit revision, job)
  seen.add(edit revision, job)
  seen.add(edit revision, -1)
}

fn has_each_job_once(revision: Revision, jobs: Int) -> Bool {
  total.get(revision) == jobs
    and tally.get(revision) == jobs
    and seen.size(revision) == jobs + 1
    and log.get(revision).sorted() == List.filled_by(jobs, job => job)
}

fn fan_out(width: Size, rounds: Int) -> Bool {
  var root = Revision.new()
  for round in 0..rounds {
    var forks = root.fork_many(width)
    forks.parallel_each((at, edit fork) => do_job(edit fork, round * width + at))
    root.join_all(forks)
  }

  has_each_job_once(root, rounds * width)
    and log.get(root).is_sorted()
    and root.ancestry_size() == 0
}

// allow(may-not-terminate): each call halves the count.
fn divide(edit revision: Revision, first: Int, count: Int) {
  if count <= 1 { return do_job(edit revision, first) }
  var halves = revision.fork_many(2)
  halves.parallel_each((at, edit half) => divide(edit half, first + at * count / 2, count / 2))
  revision.join_all(halves)
}

fn tree(leaves: Int) -> Bool {
  var root = Revision.new()
  divide(edit root, 0, leaves)
  has_each_job_once(root, leaves) and log.get(root).is_sorted()
}

// Each revision is forked from the one before, and they're joined oldest first.
fn chain(length: Int) -> Bool {
  var root = Revision.new()
  var links = root.fork_many(1)
  for job in 0..length {
    do_job(edit links[job], job)
    next = links[job].fork()
    links.push(next)
  }

  root.join_all(links)
  has_each_job_once(root, length) and root.ancestry_size() == 0
}

// The state ends up large, and each fork and join must still cost only its own writes.
fn pipeline(jobs: Int) -> Bool {
  var root = Revision.new(), running = Deque<Revision>(), peak = 0
  for job in 0..jobs {
    var fork = root.fork()
    do_job(edit fork, job)
    Counter.new("job {job}").add(edit fork, 1)
    running.push_back(fork)
    if running.size > 16 and running.pop_front() is some(oldest) { root.join(oldest) }
    peak = max(peak, root.ancestry_size())
  }

  while running.pop_front() is some(oldest) { root.join(oldest) }
  has_each_job_once(root, jobs) and peak <= 32
}

fn hub(width: Size, rounds: Int) -> Bool {
  var root = Revision.new()
  var workers = root.fork_many(width)
  for round in 0..rounds {
    for at, edit worker in workers {
      do_job(edit worker, round * width + at)
      root.join(worker.fork())
    }

    for edit worker in workers { worker.join(root.fork()) }
  }

  has_each_job_once(root, rounds * width) and root.ancestry_size() <= 6 * width
}

// The root joins last, so it has to work out the ancestor of every round at once.
fn criss_cross(rounds: Int) -> Bool {
  var root = Revision.new()
  var left = root.fork(), right = root.fork()
  for round in 0..rounds {
    from_left = left.fork()
    left.join(right.fork())
    right.join(from_left)
    do_job(edit left, 2 * round)
    do_job(edit right, 2 * round + 1)
  }

  root.join(left)
  root.join(right)
  has_each_job_once(root, 2 * rounds) and root.ancestry_size() == 0
}

table Pattern | jobs: Size | title: Str {
  fan_out     | 100_000    | "2 rounds of 50,000 tasks"
  tree        | 32_768     | "a tree of 32,768 tasks"
  chain       | 20_000     | "a chain of 20,000 tasks"
  pipeline    | 100_000    | "a pipeline of 100,000 tasks"
  hub         | 8192       | "16 workers and a hub, for 512 rounds"
  criss_cross | 40_000     | "20,000 criss-cross rounds"
}

// Returns whether the result was right.
fn Pattern.run(self, jobs: Size) -> Bool {
  match self {
    :fan_out => fan_out(jobs / 2, 2)
    :tree => tree(jobs)
    :chain => chain(jobs)
    :pipeline => pipeline(jobs)
    :hub => hub(16, jobs / 16)
    :criss_cross => criss_cross(jobs / 2)
  }
}

fn Pattern.time(self, jobs: Size) -> Duration {
  start = Clock.monotonic()
  if not @run(jobs) { panic("{@title} gave a wrong result for {jobs} jobs") }
  Clock.monotonic() - start
}

// The chain's ratio is about 45 on a quiet machine. large.tests has a tighter limit, on steps.
fn Pattern.keeps_its_pace(self) -> Bool {
  timing.keeps_its_pace(@title, @jobs, 100, jobs => @time(jobs))
}

fn main() -> u8 {
  if Pattern.all.all(pattern => pattern.keeps_its_pace()) { 0 } else { 1 }
}
