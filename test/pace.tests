// The script's times are noisy, so its limits are wide. These count the steps of smaller runs.

import /tests/work { steps_of }

fn expect_steady_pace(run: fn(Size) -> Duration) {
  short = steps_of(() => { _ = run(200) })
  long = steps_of(() => { _ = run(16 * 200) })
  expect long < 2 * 16 * short
}

test "abandoning a task costs about the same among 16 times as many" {
  set_time_limit(120s)
  are_helpers_first = each(true, false)
  expect_steady_pace(count => time_canceling(count, are_helpers_first))
}

test "a report costs about the same in a run that's 16 times as long" {
  set_time_limit(120s)
  var rng = random.new(each(0..12))
  team = random_team(edit rng)
  expect_steady_pace(reports => time_reports(team, reports))
}
