// The script's times are noisy, so its limits are wide. These count the steps of smaller runs.

import /tests/work { expect_steady_pace, steps_of }

test "abandoning a task costs about the same among 16 times as many" {
  set_time_limit(120s)
  are_helpers_first = each(true, false)
  expect_steady_pace(200, count => { _ = time_canceling(count, are_helpers_first) })
}

test "a report costs about the same in a run that's 16 times as long" {
  set_time_limit(120s)
  var rng = random.new(each(0..12))
  team = random_team(edit rng)
  expect_steady_pace(200, reports => { _ = time_reports(team, reports) })
}

test "a report costs about the same in a longer run, by however many routes its news arrives" {
  set_time_limit(120s)
  var rng = random.new(each(0..12))
  team = random_tangled_team(edit rng)
  expect_steady_pace(200, reports => { _ = time_reports(team, reports) })
}

// Each worker's news reaches the root directly, and again in the supervisor's next report.
fn report_by_two_routes(rounds: Size) {
  var root = Revision.new(), supervisor = root.fork()
  var workers = root.fork_many(2)
  for _ in 0..rounds {
    for edit worker in workers {
      total.add(edit worker, 1)
      late = worker.fork()
      root.join(worker.fork())
      root.join(supervisor.fork())
      supervisor.join(late)
    }
  }

  expect total.get(root) == 2 * rounds
}

test "reports keep their pace when they reach the root through a supervisor too" {
  set_time_limit(120s)
  expect_steady_pace(50, rounds => report_by_two_routes(rounds))
}

// The root joins the reports of the first round and of every second one, and abandons the rest.
fn abandon_half_of_the_reports(rounds: Size) {
  var root = Revision.new(), workers = root.fork_many(8)
  for round in 0..rounds {
    for edit worker in workers {
      total.add(edit worker, 1)
      if round % 2 == 0 { root.join(worker.fork()) } else { root.abandon(worker.fork()) }
    }
  }

  expect total.get(root) == 8 * (rounds - 1)
  root.join_all(workers)
  expect total.get(root) == 8 * rounds and root.ancestry_size() == 0
}

test "reports keep their pace when the root abandons some of them" {
  set_time_limit(120s)
  expect_steady_pace(50, rounds => abandon_half_of_the_reports(rounds))
}

test "8 workers report for 8,000 rounds to a root that abandons half of the reports" {
  set_time_limit(120s)
  abandon_half_of_the_reports(8000)
}

// The worker's last fork that the root knows is older than all the tasks, so here the shortcut to
// their meeting points has to give up.
fn steps_for_an_answer(task_count: Size, is_joined: Bool) -> Int {
  var root = Revision.new(), worker = root.fork()
  _ = root.fork_many(task_count)
  worker.join(root.fork())
  steps_of(() => if is_joined { _ = root.join(worker.fork()) } else { root.abandon(worker.fork()) })
}

test "a root doesn't pay for its own news when a worker's fork brings it back" {
  is_joined = each(true, false)
  expect steps_for_an_answer(5000, is_joined) < 2 * steps_for_an_answer(200, is_joined)
}
