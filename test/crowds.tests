// The script's times are noisy, so its limits are wide. These count the steps of smaller runs.

import random
import /tests/counting { total }
import /tests/work { expect_steady_pace, expect_steady_steps, steps_of }

test "a task that reports once costs about the same among 16 times as many" {
  set_time_limit(120s)
  order = each(Order.all)
  expect_steady_pace(200, count => { expect report_once_each(:counter, count, order) })
}

// What a task does with a fork of its own. A supervisor passes each report on at once.
type Act = report | be_refused | tell_supervisor | tell_both | hand_over | abandon_attempt

// In a wave, each task adds 1 and then does one of the acts.
data Wave { order: Order, acts: List<Act> }

// Unless they start together, each task is forked just before its first act.
data Crowd { starts_together: Bool, waves: List<Wave>, joining_order: Order }

fn random_order(edit rng: random.Rng) -> Order { Order.all[rng.below(Order.all.size)] }

fn random_crowd(edit rng: random.Rng) -> Crowd {
  waves = List.filled_by(1 + rng.below(2), _ => Wave {
    order: random_order(edit rng),
    acts: List.filled_by(1 + rng.below(3), _ => Act.all[rng.below(Act.all.size)]),
  })

  Crowd { starts_together: rng.below(2) == 0, waves, joining_order: random_order(edit rng) }
}

fn Act.play(self, edit task: Revision, edit root: Revision, edit supervisor: Revision) {
  total.add(edit task, 1)
  fork = task.fork()
  match self {
    :report => root.join(fork)
    :be_refused => root.abandon(fork)
    :hand_over => root.join(replace(edit task, fork))
    :abandon_attempt => task.abandon(fork)
    :tell_supervisor | :tell_both => {
      if self == :tell_both { root.join(task.fork()) }
      supervisor.join(fork)
      root.join(supervisor.fork())
    }
  }
}

fn Crowd.run(self, count: Size) {
  var rng = random.new(count), root = Revision.new(), supervisor = root.fork()
  var tasks = root.fork_many(if @starts_together { count } else { 0 })
  for Wave { order, acts } in @waves {
    order.arrange(edit tasks, edit rng)
    for at in 0..count {
      if at == tasks.size { tasks.push(root.fork()) }
      acts[rng.below(acts.size)].play(edit tasks[at], edit root, edit supervisor)
    }
  }

  @joining_order.arrange(edit tasks, edit rng)
  root.join_all(tasks)
  root.join(supervisor)
  expect total.get(root) == @waves.size * count and root.ancestry_size() == 0
}

test "a task costs about the same among 16 times as many, however they start, report and end" {
  set_time_limit(120s)
  var rng = random.new(each(0..16))
  crowd = random_crowd(edit rng)
  expect_steady_pace(100, count => crowd.run(count))
}

const monitored_kinds: List<Kind> = [:counter, :custom, :custom_key]

test "joining a monitor costs about the same for each of 16 times as many tasks" {
  set_time_limit(120s)
  kind = each(monitored_kinds)
  expect_steady_pace(200, count => { _ = time_with_a_monitor(kind, count) })
}

// The tasks report to a monitor in each wave, and end at the root. So the join of those two has a
// latest common ancestor for each task.
data Watch {
  starts_together: Bool,
  follows_a_crowd: Bool,
  root_writes: Bool,
  waves: List<Order>,
  joining_order: Order,
  monitor_joins: Bool,
}

fn random_watch(edit rng: random.Rng) -> Watch {
  Watch {
    starts_together: rng.below(2) == 0,
    follows_a_crowd: rng.below(3) == 0,
    root_writes: rng.below(2) == 0,
    waves: List.filled_by(1 + rng.below(2), _ => random_order(edit rng)),
    joining_order: random_order(edit rng),
    monitor_joins: rng.below(2) == 0,
  }
}

// Returns the steps of the last join.
fn Watch.run(self, kind: Kind, count: Size) -> Int {
  var rng = random.new(count), root = Revision.new(), monitor = root.fork()
  var earlier = root.fork_many(if @follows_a_crowd { count } else { 0 })
  for edit task in earlier { root.join(task.fork()) }

  var tasks = root.fork_many(if @starts_together { count } else { 0 })
  for order in @waves {
    order.arrange(edit tasks, edit rng)
    for at in 0..count {
      if @root_writes { kind.add_one(edit root) }
      if at == tasks.size { tasks.push(root.fork()) }
      kind.add_one(edit tasks[at])
      monitor.join(tasks[at].fork())
      kind.add_one(edit tasks[at])
    }
  }

  @joining_order.arrange(edit tasks, edit rng)
  root.join_all(tasks)
  kind.add_one(edit monitor)
  if @monitor_joins { swap(edit root, edit monitor) }
  steps = steps_of(() => { root.join(monitor.fork()) })
  expect kind.has_total(root, @waves.size * count * (2 + Int(@root_writes)) + 1)
  steps
}

test "a join costs about the same for each of 16 times as many ancestors, whatever they wrote" {
  set_time_limit(120s)
  seed = each(0..18)
  var rng = random.new(seed)
  (watch, kind) = (random_watch(edit rng), monitored_kinds[seed % monitored_kinds.size])
  expect_steady_steps(100, count => watch.run(kind, count))
}
