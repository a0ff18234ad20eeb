import forkjoin { Counter, Overflow, Revision }

const hits = Counter.new("hits")
const misses = Counter.new("misses")

test "a counter starts at 0, and is the sum of its own amounts" {
  var revision = Revision.new()
  expect hits.get(revision) == 0
  hits.add(edit revision, 5)
  hits.add(edit revision, -7)
  expect hits.get(revision) == -2 and misses.get(revision) == 0
}

test "two declarations of one name are the same variable" {
  var revision = Revision.new()
  hits.add(edit revision, 5)
  expect Counter.new("hits").get(revision) == 5
}

test "a total that's too large to read isn't lost" {
  var revision = Revision.new()
  hits.add(edit revision, Int.max_value())
  hits.add(edit revision, 2)
  expect hits.get(revision) fails Overflow { counter: "hits" }
  expect "{Overflow { counter: "hits" }}" == "the counter hits doesn't fit in an Int"
  hits.add(edit revision, -3)
  expect hits.get(revision) == Int.max_value() - 1
}
