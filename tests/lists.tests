import bytes { Bytes }
import forkjoin { Counter, ListVariable, Revision }

const log = ListVariable<Text>.new("log")

test "a join appends the other side's new items after this side's" {
  var root = Revision.new()
  expect log.get(root) == [] and log.size(root) == 0
  log.append(edit root, "start")
  var child = root.fork()
  log.append(edit child, "child 1")
  log.append(edit root, "root")
  log.append(edit child, "child 2")
  root.join(child)
  log.append(edit root, "end")
  expect log.get(root) == ["start", "root", "child 1", "child 2", "end"]
}

test "equal items from different revisions are all kept, and each only once" {
  var root = Revision.new(), child = root.fork()
  log.append(edit root, "tick")
  log.append(edit child, "tick")
  root.join(child.fork())
  root.join(child)
  expect log.get(root) == ["tick", "tick"]
}

test "a join never reorders a list, even if the other side has another order" {
  var left = Revision.new(), right = left.fork()
  log.append(edit left, "l")
  log.append(edit right, "r")
  from_left = left.fork()
  left.join(right.fork())
  right.join(from_left)
  log.append(edit right, "new")
  expect log.get(right) == ["r", "l", "new"]
  left.join(right)
  expect log.get(left) == ["l", "r", "new"]
}

data Reading is Bytes { sensor: Text, values: List<F64>, note: Text? }

test "items may be records" {
  readings = ListVariable<Reading>.new("readings")
  reading = Reading { sensor: "roof", values: [1.5, -2.0], note: none }
  var root = Revision.new()
  readings.append(edit root, reading)
  expect readings.get(root) == [reading]
}
