// The script's times are noisy, so its limits are wide. These count the steps of smaller runs.

import /tests/work { expect_steady_pace }

const kinds_with_lanes: List<Kind> = [:counter_key, :custom_key]

test "a round of reports and a removal costs about the same in a longer run" {
  set_time_limit(120s)
  expect_steady_pace(25, rounds => { expect report_and_remove(rounds) })
}

test "a task that reports a key once costs about the same among 16 times as many" {
  set_time_limit(120s)
  kind = each(kinds_with_lanes)
  expect_steady_pace(200, task_count => {
    expect report_once_each(kind, task_count, :first_to_last)
  })
}

// The first few rounds have little history to merge, as with a plain custom variable.
test "a round of peers that write one key costs about the same in a longer run" {
  set_time_limit(120s)
  kind = each(kinds_with_lanes)
  expect_steady_pace(10, rounds => { expect swap_among_eight(kind, rounds) }, growth: 8)
}

// The root has a lane for each of the first crowd, and each of the second undoes them all.
fn remove_after_a_crowd(task_count: Size) -> Bool {
  var root = Revision.new(), adders = root.fork_many(task_count)
  for edit task in adders {
    count.add(edit task, "k", 1)
    root.join(task.fork())
  }

  root.join_all(adders)
  var removers = root.fork_many(task_count)
  for edit task in removers {
    count.remove_key(edit task, "k")
    count.add(edit task, "k", 2)
  }

  root.join_all(removers)
  count.get(root, "k") == 2 * task_count
}

test "many tasks that remove one key don't each pay for those that added under it" {
  set_time_limit(120s)
  expect_steady_pace(100, task_count => { expect remove_after_a_crowd(task_count) })
}
