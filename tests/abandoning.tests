import forkjoin { Report, Revision }
import ./counting { fork_and_add, total }

fn cancel_a_job(edit root: Revision, is_helper_first: Bool) {
  var task = root.fork()
  helper = fork_and_add(edit task, 1)
  total.add(edit task, 1)
  if is_helper_first {
    root.abandon(helper)
    root.abandon(task)
  } else {
    root.abandon(task)
    root.abandon(helper)
  }
}

test "a task and its helper can be abandoned in either order" {
  is_helper_first = each(true, false)
  var root = Revision.new()
  for _ in 0..1000 { cancel_a_job(edit root, is_helper_first) }
  expect total.get(root) == 0 and root.ancestry_size() == 0
}

test "a task can abandon its younger sibling, and then be joined" {
  var root = Revision.new()
  for _ in 0..1000 {
    var elder = fork_and_add(edit root, 1)
    elder.abandon(fork_and_add(edit root, 10))
    root.join(elder)
  }

  expect total.get(root) == 1000 and root.ancestry_size() == 0
}

test "a task can be abandoned, and its helper joined" {
  var root = Revision.new()
  for _ in 0..1000 {
    var task = fork_and_add(edit root, 1)
    helper = fork_and_add(edit task, 10)
    total.add(edit task, 100)
    root.abandon(task)
    root.join(helper)
  }

  expect total.get(root) == 11_000 and root.ancestry_size() == 0
}

test "a task can be abandoned after a swap of forks" {
  var root = Revision.new()
  for _ in 0..1000 {
    var task = fork_and_add(edit root, 1)
    from_root = root.fork()
    root.join(task.fork())
    task.join(from_root)
    total.add(edit task, 10)
    root.abandon(task)
  }

  expect total.get(root) == 1000 and root.ancestry_size() == 0
}

test "a slow task doesn't keep the snapshots of canceled jobs" {
  var root = Revision.new()
  slow = fork_and_add(edit root, 5)
  for _ in 0..1000 { cancel_a_job(edit root, true) }
  root.shorten()
  expect root.ancestry_size() == 1
  root.join(slow)
  expect total.get(root) == 5 and root.ancestry_size() == 0
}

test "a helper can be joined after its task and its sibling were abandoned" {
  var root = Revision.new()
  total.add(edit root, 10)
  var task = fork_and_add(edit root, 1)
  first = fork_and_add(edit task, 100)
  second = fork_and_add(edit task, 1000)
  total.add(edit task, 10_000)
  total.add(edit root, 20)
  root.abandon(task)
  root.abandon(second)
  root.shorten()
  expect root.join(first) == Report { merged: ["total"] }
  expect total.get(root) == 131 and root.ancestry_size() == 0
}

test "abandoning a lone task frees its snapshot at once, however many others are alive" {
  var root = Revision.new()
  var tasks = root.fork_many(20)
  while tasks.pop() is some(task) {
    root.abandon(task)
    expect root.ancestry_size() == tasks.size
  }
}

test "the helpers of an abandoned task share its one snapshot" {
  var root = Revision.new()
  var task = fork_and_add(edit root, 1)
  helpers = List.filled_by(20, _ => fork_and_add(edit task, 10))
  root.abandon(task)
  expect root.ancestry_size() == 1
  root.join_all(helpers)
  expect total.get(root) == 201 and root.ancestry_size() == 0
}

test "a worker's reports tell which tasks it has abandoned" {
  var root = Revision.new(), worker = root.fork()
  for _ in 0..200 {
    worker.abandon(fork_and_add(edit root, 1))
    root.join(worker.fork())
    expect root.ancestry_size() <= 8 and worker.ancestry_size() <= 8
  }

  expect total.get(root) == 0
}

test "a helper that its task dropped costs a snapshot, and changes no result" {
  var root = Revision.new()
  var task = fork_and_add(edit root, 1)
  _ = fork_and_add(edit task, 10)
  root.join(task)
  root.shorten()
  expect total.get(root) == 1 and root.ancestry_size() == 1
}
