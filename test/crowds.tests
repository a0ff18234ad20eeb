// The script's times are noisy, so its limits are wide. These count the steps of smaller runs.

import /tests/work { steps_of }

test "a task that reports once costs about the same among 16 times as many" {
  set_time_limit(120s)
  order = each(Order.all)
  short = steps_of(() => { expect report_once_each(200, order) })
  long = steps_of(() => { expect report_once_each(16 * 200, order) })
  expect long < 2 * 16 * short
}

// What a task does with a fork of its own. A supervisor passes each report on at once.
type Act = report | be_refused | tell_supervisor | tell_both | hand_over | abandon_attempt

// In a wave, each task adds 1 and then does one of the acts.
data Wave { order: Order, acts: List<Act> }

// Unless they start together, each task is forked just before its first act.
data Crowd { starts_together: Bool, waves: List<Wave>, joining_order: Order }

fn random_order(edit rng: random.Rng) -> Order { Order.all[rng.below(Order.all.size)] }

fn random_crowd(edit rng: random.Rng) -> Crowd {
  waves = List.filled_by(1 + rng.below(2), _ => Wave {
    order: random_order(edit rng),
    acts: List.filled_by(1 + rng.below(3), _ => Act.all[rng.below(Act.all.size)]),
  })

  Crowd { starts_together: rng.below(2) == 0, waves, joining_order: random_order(edit rng) }
}

fn Act.play(self, edit task: Revision, edit root: Revision, edit supervisor: Revision) {
  total.add(edit task, 1)
  fork = task.fork()
  match self {
    :report => root.join(fork)
    :be_refused => root.abandon(fork)
    :hand_over => root.join(replace(edit task, fork))
    :abandon_attempt => task.abandon(fork)
    :tell_supervisor | :tell_both => {
      if self == :tell_both { root.join(task.fork()) }
      supervisor.join(fork)
      root.join(supervisor.fork())
    }
  }
}

fn Crowd.run(self, count: Size) {
  var rng = random.new(count), root = Revision.new(), supervisor = root.fork()
  var tasks = root.fork_many(if @starts_together { count } else { 0 })
  for Wave { order, acts } in @waves {
    order.arrange(edit tasks, edit rng)
    for at in 0..count {
      if at == tasks.size { tasks.push(root.fork()) }
      acts[rng.below(acts.size)].play(edit tasks[at], edit root, edit supervisor)
    }
  }

  @joining_order.arrange(edit tasks, edit rng)
  root.join_all(tasks)
  root.join(supervisor)
  expect total.get(root) == @waves.size * count and root.ancestry_size() == 0
}

test "a task costs about the same among 16 times as many, however they start, report and end" {
  set_time_limit(120s)
  var rng = random.new(each(0..16))
  crowd = random_crowd(edit rng)
  short = steps_of(() => crowd.run(100))
  long = steps_of(() => crowd.run(16 * 100))
  expect long < 2 * 16 * short
}

test "joining a monitor costs about the same for each of 16 times as many tasks" {
  set_time_limit(120s)
  kind = each(Kind.all)
  short = steps_of(() => { _ = time_with_a_monitor(kind, 200) })
  long = steps_of(() => { _ = time_with_a_monitor(kind, 16 * 200) })
  expect long < 2 * 16 * short
}
