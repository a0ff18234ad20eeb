import forkjoin { KeyedCounter, KeyedCustom, KeyedSet, Revision }
import ./merges { spell_out }

const owed = KeyedCounter<Text>.new("owed")
const paid = KeyedCounter<Text>.new("paid")
const pages = KeyedSet<Text, Int>.new("pages")
const text = KeyedCustom<Text, Text>.new("text", "-", spell_out)

test "removed keys are forgotten once, and keys whose total is 0 stay" {
  var root = Revision.new()
  for (key, amount) in [("a", 5), ("b", 7), ("y", 3), ("y", -3), ("z", 0)] {
    owed.add(edit root, key, amount)
  }

  for key in ["b", "j"] { owed.remove_key(edit root, key) }
  expect owed.forget_absent_keys(edit root) == 2
  expect owed.entries(root) == [("a", 5), ("y", 0), ("z", 0)]
  expect owed.forget_absent_keys(edit root) == 0
  owed.add(edit root, "b", 1)
  expect owed.get(root, "b") == 1
}

test "a set's emptied keys are forgotten, and another variable's aren't" {
  var root = Revision.new()
  for key in ["p", "q", "r"] { pages.add(edit root, key, 1) }
  pages.remove_key(edit root, "p")
  for key in ["q", "s"] { pages.remove(edit root, key, 1) }
  owed.add(edit root, "p", 1)
  owed.remove_key(edit root, "p")

  expect pages.forget_absent_keys(edit root) == 3
  expect pages.entries(root) == [("r", Set.of([1]))]
  expect owed.forget_absent_keys(edit root) == 1
}

test "a forgotten custom key is merged from the initial value" {
  var root = Revision.new()
  for key in ["p", "q"] { text.set(edit root, key, "o") }
  text.remove_key(edit root, "p")
  expect text.forget_absent_keys(edit root) == 1

  var child = root.fork()
  text.set(edit root, "p", "a")
  text.set(edit child, "p", "b")
  expect text.merged_keys(root.join_with_keys(child)) == ["p"]
  expect text.entries(root) == [("p", "(-:a+b)"), ("q", "o")]
}

test "a key that tasks removed is forgotten once they have ended, and can be used again" {
  var root = Revision.new()
  for key in ["k", "m"] { owed.add(edit root, key, 5) }
  var a = root.fork(), b = root.fork(), c = root.fork()
  owed.remove_key(edit a, "k")
  owed.remove_key(edit b, "k")
  owed.add(edit b, "m", 20)
  owed.remove_key(edit c, "m")
  root.join_all([a, b])
  root.abandon(c)
  expect owed.forget_absent_keys(edit root) == 1
  expect owed.get(root, "m") == 25

  var d = root.fork(), e = root.fork()
  owed.add(edit d, "k", 1)
  owed.add(edit e, "k", 10)
  reports = root.join_all_with_keys([d, e])
  expect reports[0].adopted == ["owed"] and reports[0].merged == []
  expect reports[1].merged == ["owed"] and owed.merged_keys(reports[1]) == ["k"]
  expect owed.get(root, "k") == 11
}

test "a variable still counts as written once its keys are forgotten, and forgetting isn't a write" {
  var root = Revision.new()
  owed.add(edit root, "k", 5)
  owed.remove_key(edit root, "k")
  expect owed.forget_absent_keys(edit root) == 1
  expect paid.forget_absent_keys(edit root) == 0

  var second = Revision.new()
  owed.add(edit second, "k", 1)
  paid.add(edit second, "k", 1)
  report = root.join_with_keys(second)
  expect report.merged == ["owed"] and owed.merged_keys(report) == [] and report.adopted == ["paid"]
  expect owed.get(root, "k") == 1 and paid.get(root, "k") == 1
}

test "forgetting loses no removal of a key that another revision has" {
  var remover = Revision.new()
  owed.add(edit remover, "k", 5)
  var other = remover.fork()
  if each(false, true) { swap(edit remover, edit other) }
  owed.remove_key(edit remover, "k")
  expect owed.forget_absent_keys(edit remover) == 0

  owed.add(edit other, "k", 1)
  expect owed.merged_keys(other.join_with_keys(remover)) == ["k"]
  expect owed.get(other, "k") == 1
}

test "forgetting doesn't pass for a write to a key whose removal another revision has seen" {
  var root = Revision.new()
  text.remove_key(edit root, "k")
  var child = root.fork()
  expect text.forget_absent_keys(edit root) == 0

  for value in ["a", "b"] {
    text.set(edit child, "k", value)
    expect text.merged_keys(root.join_with_keys(child.fork())) == []
    expect text.get(root, "k") == value
  }
}

test "beside an idle task, just the keys that it has seen are kept until it ends" {
  var root = Revision.new()
  owed.add(edit root, "seen", 1)
  idle = root.fork()
  owed.add(edit root, "new", 1)
  var task = root.fork()
  owed.add(edit task, "newer", 1)
  root.join(task.fork())
  root.join(task)
  for key in owed.keys(root) { owed.remove_key(edit root, key) }
  expect owed.forget_absent_keys(edit root) == 2

  root.join(idle)
  expect owed.keys(root) == []
  expect owed.forget_absent_keys(edit root) == 1
}

test "a task can forget its own keys, and its variable still counts as written" {
  var root = Revision.new(), task = root.fork()
  owed.add(edit task, "k", 1)
  owed.remove_key(edit task, "k")
  expect owed.forget_absent_keys(edit task) == 1

  owed.add(edit root, "k", 10)
  report = root.join_with_keys(task)
  expect report.merged == ["owed"] and owed.merged_keys(report) == []
  expect owed.entries(root) == [("k", 10)]
}

test "a key is kept for the fork of an abandoned revision" {
  var root = Revision.new()
  pages.add(edit root, "k", 1)
  var canceled = root.fork(), heir = canceled.fork()
  root.abandon(canceled)
  pages.remove_key(edit root, "k")
  expect pages.forget_absent_keys(edit root) == 0

  pages.add(edit heir, "k", 2)
  heir.join(root)
  expect pages.entries(heir) == [("k", Set.of([2]))]
}

// The abandoned task's snapshot is needed until its fork ends too, and isn't dropped at once.
test "no key is kept for an abandoned task whose forks have ended" {
  var root = Revision.new()
  idle = root.fork_many(10)
  owed.add(edit root, "k", 1)
  var canceled = root.fork(), heir = canceled.fork()
  root.abandon(canceled)
  root.abandon(heir)
  owed.remove_key(edit root, "k")
  expect owed.forget_absent_keys(edit root) == 1

  root.join_all(idle)
  expect owed.keys(root) == []
}

// The removal is A's only write to the key since it reported, unless that has been forgotten.
test "forgetting a removal can spare a later join its merge" {
  (forgets, expected) = each((true, "(-:b+a)"), (false, "(a:a+(-:b+a))"))
  var root = Revision.new(), a = root.fork(), b = root.fork()
  text.set(edit a, "k", "a")
  text.set(edit b, "k", "b")
  text.remove_key(edit root, "k")
  if forgets { expect text.forget_absent_keys(edit root) == 1 }

  b.join(a.fork())
  a.join_all([root, b])
  expect text.get(a, "k") == expected
}
