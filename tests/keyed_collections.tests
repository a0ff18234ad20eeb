import bytes { Bytes }
import forkjoin { KeyedList, KeyedSet, Report, Revision }

const pages = KeyedSet<Text, Int>.new("pages")
const places = KeyedList<Text, Int>.new("places")

test "an absent key reads as empty" {
  var root = Revision.new()
  if each(false, true) {
    pages.add(edit root, "other", 1)
    places.append(edit root, "other", 1)
  }

  expect pages.get(root, "k").is_empty() and pages.size(root, "k") == 0
  expect places.get(root, "k") == [] and places.size(root, "k") == 0
  expect not (pages.has(root, "k", 1) or pages.has_key(root, "k") or places.has_key(root, "k"))
}

test "each key has a list of its own, with the joined side's items last" {
  var root = Revision.new()
  places.append(edit root, "a", 1)
  var child = root.fork()
  places.append(edit child, "a", 2)
  places.append(edit child, "b", 3)
  places.append(edit root, "a", 4)
  expect root.join(child) == Report { merged: ["places"] }
  expect places.entries(root) == [("a", [1, 4, 2].list()), ("b", [3].list())]
  expect places.key_count(root) == 2 and places.size(root, "a") == 3
}

test "removing a set's key undoes just the adds that it had seen" {
  var root = Revision.new()
  pages.add(edit root, "k", 1)
  pages.add(edit root, "k", 2)
  var child = root.fork()
  pages.remove_key(edit root, "k")
  pages.remove_key(edit root, "j")
  expect pages.key_count(root) == 0

  pages.add(edit child, "k", 2)
  pages.add(edit child, "k", 3)
  pages.add(edit child, "j", 4)
  expect pages.merged_keys(root.join_with_keys(child)) == ["j", "k"]
  expect pages.entries(root) == [("j", Set.of([4])), ("k", Set.of([2, 3]))]

  pages.remove(edit root, "k", 2)
  expect pages.has_key(root, "k")
  pages.remove(edit root, "k", 3)
  expect pages.keys(root) == ["j"] and pages.key_count(root) == 1
}

test "a join can leave a set's key absent, though both sides have it" {
  var root = Revision.new()
  pages.add(edit root, "k", 1)
  pages.add(edit root, "k", 2)
  var child = root.fork()
  pages.remove(edit root, "k", 1)
  pages.remove(edit child, "k", 2)
  root.join(child)
  expect pages.keys(root) == []
}

test "tasks that replace a set's key don't undo an unrelated root's adds, whenever it's joined" {
  var root = Revision.new()
  for page in 1..=10 { pages.add(edit root, "k", page) }
  var others = root.fork_many(2)
  for at, edit task in others {
    pages.remove_key(edit task, "k")
    pages.add(edit task, "k", [20, 30][at])
  }

  var unrelated = Revision.new()
  for page in [5, 40] { pages.add(edit unrelated, "k", page) }
  others.insert(each(0..3), unrelated)
  root.join_all(others)
  expect pages.get(root, "k") == Set.of([5, 20, 30, 40])
}

data Square is Bytes { row: Int, column: Text }

test "keys may be records, and their order doesn't depend on the order of the writes" {
  marks = KeyedSet<Square, Bool>.new("marks")
  squares = List.filled_by(300, at => Square { row: at / 3 - 50, column: "{at % 3}" })
  var forward = Revision.new(), backward = Revision.new()
  for square in squares { marks.add(edit forward, square, true) }
  for square in reverse squares { marks.add(edit backward, square, true) }
  expect marks.keys(forward) == marks.keys(backward)
  expect Set.of(marks.keys(forward)) == Set.of(squares)
}
