import forkjoin { Revision, SetVariable }

const tags = SetVariable<Text>.new("tags")

fn with_tags(names: [Str]) -> Revision {
  var revision = Revision.new()
  for name in names { tags.add(edit revision, name) }
  revision
}

test "a set starts empty, and holds each element once" {
  expect tags.get(Revision.new()).is_empty()
  var root = with_tags(["a", "b", "a"])
  tags.remove(edit root, "b")
  tags.remove(edit root, "never added")
  expect tags.has(root, "a") and not tags.has(root, "b") and tags.size(root) == 1
}

test "a join makes both sides' adds and removals" {
  var root = with_tags(["a", "b", "c"]), child = root.fork()
  tags.remove(edit root, "a")
  tags.add(edit root, "d")
  tags.remove(edit child, "b")
  tags.add(edit child, "e")
  root.join(child)
  expect tags.get(root).keys() == ["c", "d", "e"]
}

test "an add wins over a removal that hadn't seen it, whichever side joins" {
  var remover = with_tags(["a"]), adder = remover.fork()
  tags.remove(edit remover, "a")
  tags.add(edit adder, "a")
  from_remover = remover.fork()
  remover.join(adder.fork())
  adder.join(from_remover)
  expect tags.has(remover, "a") and tags.has(adder, "a")
}

test "a removed element isn't brought back by a second join that carries its add" {
  var root = Revision.new(), child = root.fork()
  tags.add(edit child, "a")
  grandchild = child.fork()
  root.join(child)
  tags.remove(edit root, "a")
  root.join(grandchild)
  expect not tags.has(root, "a")
}

test "the order of the elements doesn't depend on the order of the adds" {
  names = List.filled_by(100, n => "tag {n}")
  var forward = Revision.new(), backward = Revision.new()
  for name in names { tags.add(edit forward, name) }
  for name in reverse names { tags.add(edit backward, name) }
  expect tags.get(forward).keys() == tags.get(backward).keys()
}

test "a removal undoes only the add that it saw, when a parent has joined several" {
  var root = Revision.new(), first = root.fork(), second = root.fork()
  tags.add(edit first, "a")
  tags.add(edit second, "a")
  root.join(first)
  var remover = root.fork()
  root.join(second)
  tags.remove(edit remover, "a")
  root.join(remover)
  expect tags.has(root, "a")
}

test "an add that a fork has seen doesn't stand in for one that it hasn't" {
  var root = Revision.new(), adder = root.fork()
  tags.add(edit root, "a")
  var remover = root.fork()
  tags.add(edit adder, "a")
  tags.remove(edit remover, "a")
  root.join(adder)
  root.join(remover)
  expect tags.has(root, "a")
}
