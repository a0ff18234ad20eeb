import forkjoin { KeyedCustom, Revision }
import ./merges { add_both, refuse_a_then_b, spell_out }

const text = KeyedCustom<Text, Text>.new("text", "-", spell_out)

fn set_all(edit revision: Revision, keys: [Str], value: Str) {
  for key in keys { text.set(edit revision, key, value) }
}

fn swap_forks(edit left: Revision, edit right: Revision) {
  from_left = left.fork()
  left.join(right.fork())
  right.join(from_left)
}

data Stop {}

test "a key's value starts as the initial one, and an edit that fails writes nothing" {
  var root = Revision.new()
  text.update(edit root, "k", (edit value) => value.add("k"))
  expect text.update(edit root, "j", (edit _) => { fail Stop {} }) fails Stop {}
  expect text.entries(root) == [("k", "-k")] and text.key_count(root) == 1
}

test "the merge runs for just the keys that both sides wrote and have" {
  var root = Revision.new()
  set_all(edit root, ["p", "q", "r", "s"], "o")
  var child = root.fork()
  set_all(edit root, ["p", "r", "t"], "a")
  for key in ["q", "s"] { text.remove_key(edit root, key) }
  set_all(edit child, ["p", "q", "t", "u"], "b")
  text.remove_key(edit child, "s")

  expect text.merged_keys(root.join_with_keys(child)) == ["p", "q", "s", "t"]
  expect text.entries(root)
    == [("p", "(o:a+b)"), ("q", "b"), ("r", "a"), ("t", "(-:a+b)"), ("u", "b")]
  expect not text.has_key(root, "s") and text.get(root, "s") == "-"
}

test "a key that's removed and set again is merged from the ancestor's value" {
  var root = Revision.new()
  text.set(edit root, "k", "o")
  var child = root.fork()
  text.set(edit root, "k", "a")
  text.remove_key(edit child, "k")
  text.set(edit child, "k", "b")
  root.join(child)
  expect text.get(root, "k") == "(o:a+b)"
}

test "several ancestors are merged for each key that needs them" {
  var left = Revision.new(), right = left.fork()
  set_all(edit left, ["j", "k"], "l")
  set_all(edit right, ["j", "k"], "r")
  swap_forks(edit left, edit right)
  text.set(edit left, "k", "L")
  text.set(edit right, "k", "R")
  right.join(left)
  expect text.entries(right) == [("j", "(-:r+l)"), ("k", "((-:r+l):R+L)")]
}

const word = KeyedCustom<Text, Text>.new("word", "", refuse_a_then_b)

// The two have the ancestors a and b in common, and the root has written k besides.
fn join_in_opposite_orders(edit root: Revision, edit other: Revision) {
  var a = root.fork(), b = root.fork()
  word.set(edit root, "k", "r")
  word.set(edit a, "k", "a")
  word.set(edit b, "k", "b")
  root.join_all([a.fork(), b.fork()])
  other.join_all([b, a])
}

test "ancestors aren't merged for one key because both sides wrote another" {
  var root = Revision.new(), other = root.fork()
  join_in_opposite_orders(edit root, edit other)
  word.set(edit root, "j", "x")
  word.set(edit other, "j", "y")
  root.join(other)
  expect word.entries(root) == [("j", "xy"), ("k", "rab")]
}

test "ancestors aren't merged for a key that just one side has" {
  var root = Revision.new(), other = root.fork()
  join_in_opposite_orders(edit root, edit other)
  word.remove_key(edit other, "k")
  root.join(other)
  expect word.entries(root) == [("k", "rab")]
}

test "nothing is merged for a key that the join leaves absent, though both sides have it" {
  var root = Revision.new(), a = root.fork(), b = root.fork(), other = root.fork()
  word.set(edit a, "k", "a")
  word.set(edit b, "k", "b")
  root.join(a.fork())
  word.remove_key(edit root, "k")
  root.join(b.fork())
  other.join(b)
  word.remove_key(edit other, "k")
  other.join(a)
  expect word.get(root, "k") == "b" and word.get(other, "k") == "a"
  if each(false, true) { swap(edit root, edit other) }
  root.join(other)
  expect word.keys(root) == []
}

test "a merge that adds can't tell that a side removed the key, as docs/keys.md warns" {
  owed = KeyedCustom<Text, Int>.new("owed", 0, add_both)
  var root = Revision.new()
  owed.set(edit root, "k", 5)
  var tasks = root.fork_many(2)
  for edit task in tasks {
    owed.remove_key(edit task, "k")
    owed.update(edit task, "k", (edit sum) => { sum += 1 })
  }

  root.join_all(tasks)
  expect owed.get(root, "k") == -3
}
