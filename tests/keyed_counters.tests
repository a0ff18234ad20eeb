import forkjoin { KeyedCounter, Overflow, Revision }

const count = KeyedCounter<Text>.new("count")

test "a key is present once an amount is added, even 0" {
  var root = Revision.new()
  count.add(edit root, "a", 2)
  count.add(edit root, "a", -2)
  expect count.get(root, "e") == 0 and not count.has_key(root, "e")
  count.add(edit root, "e", 0)
  expect count.entries(root) == [("a", 0), ("e", 0)] and count.key_count(root) == 2
}

// The root has 5 under k. Joins the named forks in order, and abandons the others.
fn after_joining(names: Str) -> Revision {
  var root = Revision.new()
  count.add(edit root, "k", 5)
  var a = root.fork(), b = root.fork(), c = root.fork()
  count.remove_key(edit a, "k")
  count.remove_key(edit b, "k")
  count.add(edit b, "k", 20)
  count.add(edit c, "k", 300)

  var forks: List<(u8, Revision)> = [('A', a), ('B', b), ('C', c)]
  for name in names.bytes {
    at = forks.find_where(fork => fork.0 == name) else panic("each fork is named once")
    root.join(forks.remove(at).1)
  }

  while not forks.is_empty() { root.abandon(forks.remove(0).1) }
  root
}

test "two removals of the same amount undo it once, in any order of joins" {
  expect count.get(after_joining(each("ABC", "ACB", "BAC", "BCA", "CAB", "CBA")), "k") == 320
}

test "a removal leaves the amounts that it hadn't seen, and an abandoned one undoes nothing" {
  expect not count.has_key(after_joining("A"), "k")
  expect count.get(after_joining("AB"), "k") == 20
  expect count.get(after_joining("AC"), "k") == 300
  expect count.get(after_joining("C"), "k") == 305
}

test "two removals that had seen overlapping amounts undo each of them once" {
  var root = Revision.new(), a = root.fork(), b = root.fork(), c = root.fork()
  var d = root.fork(), e = root.fork()
  count.add(edit a, "k", 1)
  count.add(edit b, "k", 10)
  count.add(edit c, "k", 100)

  d.join_all([a.fork(), b.fork()])
  count.remove_key(edit d, "k")
  d.join(c.fork())
  expect count.get(d, "k") == 100

  e.join_all([b.fork(), c.fork()])
  count.remove_key(edit e, "k")
  e.join(a.fork())
  expect count.get(e, "k") == 1

  count.add(edit a, "k", 1000)
  d.join(e)
  expect not count.has_key(d, "k")
  d.join(a)
  expect count.get(d, "k") == 1000
}

test "a removal undoes only the amount that it saw, when a parent has joined several" {
  var root = Revision.new()
  count.add(edit root, "other", 1)
  var first = root.fork(), second = root.fork()
  count.add(edit first, "k", 1)
  count.add(edit second, "k", 10)
  root.join(first)
  var remover = root.fork()
  root.join(second)
  count.remove_key(edit remover, "k")
  root.join(remover)
  expect count.entries(root) == [("k", 10), ("other", 1)]
}

test "a key's total is kept exactly while it's too large to read" {
  var root = Revision.new(), child = root.fork()
  count.add(edit root, "k", Int.max_value())
  count.add(edit root, "other", 1)
  count.add(edit child, "k", Int.max_value())
  root.join(child)
  expect count.get(root, "k") fails Overflow { counter: "count" }
  expect count.entries(root) fails Overflow { counter: "count" }
  expect count.get(root, "other") == 1

  count.add(edit root, "k", -Int.max_value())
  expect count.get(root, "k") == Int.max_value()
}

// Returns a task that has added and then forked, so that its lane outlives it, and that fork.
fn add_and_fork(edit parent: Revision, amount: Int) -> (Revision, Revision) {
  var task = parent.fork()
  count.add(edit task, "k", amount)
  heir = task.fork()
  (task, heir)
}

test "no amount is lost when its revision is joined by one that's then abandoned" {
  var root = Revision.new()
  (first, first_heir) = add_and_fork(edit root, 1)
  (second, second_heir) = add_and_fork(edit root, 10)
  root.join_all([first, first_heir])

  var canceled = root.fork()
  canceled.join(second)
  root.abandon(canceled)

  var later = root.fork()
  (helper, helper_heir) = add_and_fork(edit later, 100)
  root.join_all([later, helper, helper_heir, second_heir])
  expect count.get(root, "k") == 111
}

// The heir's lanes are named again once it's alone, so its two amounts are in different ones.
test "no amount is lost when a revision that outlived its parent is joined by an unrelated one" {
  var parent = Revision.new(), heir = parent.fork()
  count.add(edit heir, "k", 50)
  if each(false, true) { heir.join(parent) } else { heir.abandon(parent) }
  count.add(edit heir, "k", 7)

  var unrelated = Revision.new()
  count.add(edit unrelated, "k", 100)
  unrelated.join(heir)
  expect count.get(unrelated, "k") == 157
}

fn add_under_two_keys(edit revision: Revision) {
  for key in ["j", "k"] { count.add(edit revision, key, 1) }
}

// An observer sees the first of three rounds, and removes j. Returns the totals under j and k.
fn totals_after_an_observer(round: fn(edit Revision)) -> (Int, Int) {
  var root = Revision.new()
  _ = root.fork()
  round(edit root)
  var observer = root.fork()
  for _ in 0..2 { round(edit root) }
  count.remove_key(edit observer, "j")
  root.join(observer)
  (count.get(root, "j"), count.get(root, "k"))
}

fn report_and_catch_up(edit root: Revision) {
  var tasks = root.fork_many(3)
  for edit task in tasks {
    add_under_two_keys(edit task)
    root.join(task.fork())
  }

  while not tasks.is_empty() {
    root.join(tasks.remove(0))
    for edit task in tasks { task.join(root.fork()) }
  }
}

test "an observer undoes just the round that it saw, of tasks that catch up" {
  expect totals_after_an_observer(report_and_catch_up) == (6, 9)
}

fn start_from_a_new_root(edit root: Revision) {
  var batch = Revision.new()
  add_under_two_keys(edit batch)
  var helper = batch.fork()
  add_under_two_keys(edit helper)
  batch.join(helper)
  root.join(batch)
}

test "an observer undoes just the round that it saw, of batches with roots of their own" {
  expect totals_after_an_observer(start_from_a_new_root) == (4, 6)
}
