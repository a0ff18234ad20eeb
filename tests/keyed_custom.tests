import forkjoin { KeyedCustom, Revision }

// Shows exactly what each merge was given. A value that has a ! must never be merged.
fn spell_out(base: Text, mine: Text, theirs: Text) -> Text {
  if "{base}{mine}{theirs}".contains("!") { panic("this merge shouldn't run") }
  "({base}:{mine}+{theirs})"
}

const text = KeyedCustom<Text, Text>.new("text", "-", spell_out)

fn set_all(edit revision: Revision, keys: [Str], value: Str) {
  for key in keys { text.set(edit revision, key, value) }
}

fn swap_forks(edit left: Revision, edit right: Revision) {
  from_left = left.fork()
  left.join(right.fork())
  right.join(from_left)
}

data Stop {}

test "a key's value starts as the initial one, and an edit that fails writes nothing" {
  var root = Revision.new()
  text.update(edit root, "k", (edit value) => value.add("k"))
  expect text.update(edit root, "j", (edit _) => { fail Stop {} }) fails Stop {}
  expect text.entries(root) == [("k", "-k")] and text.key_count(root) == 1
}

test "the merge runs for just the keys that both sides wrote and have" {
  var root = Revision.new()
  set_all(edit root, ["p", "q", "r", "s"], "o")
  var child = root.fork()
  set_all(edit root, ["p", "r", "t"], "a")
  for key in ["q", "s"] { text.remove_key(edit root, key) }
  set_all(edit child, ["p", "q", "t", "u"], "b")
  text.remove_key(edit child, "s")

  expect text.merged_keys(root.join_with_keys(child)) == ["p", "q", "s", "t"]
  expect text.entries(root)
    == [("p", "(o:a+b)"), ("q", "b"), ("r", "a"), ("t", "(-:a+b)"), ("u", "b")]
  expect not text.has_key(root, "s") and text.get(root, "s") == "-"
}

test "a key that's removed and set again is merged from the ancestor's value" {
  var root = Revision.new()
  text.set(edit root, "k", "o")
  var child = root.fork()
  text.set(edit root, "k", "a")
  text.remove_key(edit child, "k")
  text.set(edit child, "k", "b")
  root.join(child)
  expect text.get(root, "k") == "(o:a+b)"
}

test "a join that leaves a key absent merges nothing, though both sides have the key" {
  var root = Revision.new(), a = root.fork(), b = root.fork(), d = root.fork(), e = root.fork()
  text.set(edit a, "k", "a!")
  text.set(edit b, "k", "b!")
  d.join(a.fork())
  text.remove_key(edit d, "k")
  d.join(b.fork())
  e.join(b)
  text.remove_key(edit e, "k")
  e.join(a)
  expect text.get(d, "k") == "b!" and text.get(e, "k") == "a!"

  d.join(e)
  expect text.keys(d) == []
}

test "several ancestors are merged for each key that needs them" {
  var left = Revision.new(), right = left.fork()
  set_all(edit left, ["j", "k"], "l")
  set_all(edit right, ["j", "k"], "r")
  swap_forks(edit left, edit right)
  text.set(edit left, "k", "L")
  text.set(edit right, "k", "R")
  right.join(left)
  expect text.entries(right) == [("j", "(-:r+l)"), ("k", "((-:r+l):R+L)")]
}

fn refuse_a_then_b(_base: Text, mine: Text, theirs: Text) -> Text {
  if mine == "a" and theirs == "b" { panic("only a merge of the ancestors gets these") }
  mine + theirs
}

test "ancestors aren't merged for a key when both sides have written only other keys since" {
  word = KeyedCustom<Text, Text>.new("word", "", refuse_a_then_b)
  var root = Revision.new(), a = root.fork(), b = root.fork(), other = root.fork()
  word.set(edit root, "k", "r")
  word.set(edit a, "k", "a")
  word.set(edit b, "k", "b")
  root.join_all([a.fork(), b.fork()])
  other.join_all([b, a])
  word.set(edit root, "j", "x")
  word.set(edit other, "j", "y")
  root.join(other)
  expect word.entries(root) == [("j", "xy"), ("k", "rab")]
}
