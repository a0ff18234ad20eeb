// The script's times are noisy, so its limits are wide. These count the steps of smaller runs.

import /tests/work { steps_of }

test "each job costs about the same in a pattern that's 16 times as large" {
  set_time_limit(120s)
  pattern = each(Pattern.all)
  short = steps_of(() => { expect pattern.run(256) })
  long = steps_of(() => { expect pattern.run(16 * 256) })
  expect long < 2 * 16 * short
}
