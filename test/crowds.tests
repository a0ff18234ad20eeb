// The script's times are noisy, so its limits are wide. These count the steps of smaller runs.

import /tests/work { steps_of }

test "a task that reports once costs about the same among 16 times as many" {
  set_time_limit(120s)
  order = each(Order.all)
  short = steps_of(() => { expect report_once_each(200, order) })
  long = steps_of(() => { expect report_once_each(16 * 200, order) })
  expect long < 2 * 16 * short
}
