// However long these patterns run, a revision's ancestry stays in proportion to the live revisions.

import forkjoin { Revision }
import ./counting { fork_and_add, total }

fn count_leaves(edit revision: Revision, depth: Int) {
  if depth == 0 { return total.add(edit revision, 1) }
  var child = revision.fork()
  count_leaves(edit child, depth - 1)
  count_leaves(edit revision, depth - 1)
  revision.join(child)
}

test "nothing is kept once every fork has been joined" {
  var root = Revision.new()
  count_leaves(edit root, 8)
  expect total.get(root) == 256 and root.ancestry_size() == 0
}

test "a straggler keeps only its own ancestor" {
  var root = Revision.new()
  straggler = fork_and_add(edit root, 1)
  for _ in 0..500 {
    root.join(fork_and_add(edit root, 1))
    expect root.ancestry_size() == 1
  }

  root.join(straggler)
  expect total.get(root) == 501 and root.ancestry_size() == 0
}

test "a pipeline that always has tasks running doesn't grow" {
  var root = Revision.new(), running = Deque<Revision>()
  for _ in 0..500 {
    running.push_back(fork_and_add(edit root, 1))
    if running.size > 8 and running.pop_front() is some(oldest) { root.join(oldest) }
    expect root.ancestry_size() <= 2 * 8
  }

  root.shorten()
  expect total.get(root) == 492 and root.ancestry_size() == 8
}

test "workers that keep in step with a hub don't grow" {
  var hub = Revision.new()
  var workers = List.filled_by(4, _ => hub.fork())
  answers_at_once = each(true, false)
  for _ in 0..200 {
    for edit worker in workers {
      total.add(edit worker, 1)
      hub.join(worker.fork())
      if answers_at_once { worker.join(hub.fork()) }
    }

    for edit worker in workers {
      if not answers_at_once { worker.join(hub.fork()) }
      expect worker.ancestry_size() <= 6 * 4
    }

    expect hub.ancestry_size() <= 6 * 4
  }

  expect total.get(hub) == 800
}

test "a criss-cross is kept while it's needed, and dropped once it's joined" {
  var left = Revision.new(), right = left.fork()
  for _ in 0..50 {
    total.add(edit left, 1)
    total.add(edit right, 1)
    from_left = left.fork()
    left.join(right.fork())
    right.join(from_left)
    left.shorten()
  }

  expect left.ancestry_size() == 1 + 2 * 50
  left.join(right)
  expect total.get(left) == 100 and left.ancestry_size() == 0
}

test "attempts that are abandoned leave nothing behind" {
  catches_up = each(true, false)
  var root = Revision.new()
  for _ in 0..100 {
    var attempt = fork_and_add(edit root, 1)
    count_leaves(edit attempt, 2)
    if catches_up { attempt.join(root.fork()) }
    root.abandon(attempt)
    expect total.get(root) == 0 and root.ancestry_size() == 0
  }
}

test "a relay in which each revision abandons its parent doesn't grow" {
  var runner = Revision.new()
  for _ in 0..100 {
    var next = fork_and_add(edit runner, 1)
    next.abandon(runner)
    runner = next
  }

  expect total.get(runner) == 100 and runner.ancestry_size() == 0
}

test "an abandoned revision's fork can still be joined" {
  var root = Revision.new()
  total.add(edit root, 10)
  var abandoned = fork_and_add(edit root, 1)
  heir = fork_and_add(edit abandoned, 1)
  root.abandon(abandoned)
  root.join(heir)
  expect total.get(root) == 12
}

test "a relay in which each revision joins its parent doesn't grow beside slow tasks" {
  var runner = Revision.new()
  slow = runner.fork_many(4)
  for _ in 0..100 {
    var next = fork_and_add(edit runner, 1)
    next.join(runner)
    runner = next
  }

  expect total.get(runner) == 100 and runner.ancestry_size() <= 2 * slow.size
}
