// The script's times are noisy, so its limits are wide. These count the steps of smaller runs.

import /tests/work { expect_steady_pace }

test "each job costs about the same in a pattern that's 16 times as large" {
  set_time_limit(120s)
  pattern = each(Pattern.all)
  expect_steady_pace(256, jobs => { expect pattern.run(jobs) })
}
