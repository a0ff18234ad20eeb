// Checks what joins bring and report, by counters. Where a test's amounts are different powers of
// ten, a digit of the total says how many times that change was counted.

import forkjoin { Counter, Report, Revision }
import ./counting { fork_and_add, total }

test "a fork starts with its parent's values, and then each side is private" {
  var root = Revision.new()
  total.add(edit root, 1)
  child = fork_and_add(edit root, 10)
  total.add(edit root, 100)
  expect total.get(root) == 101 and total.get(child) == 11
  root.join(child)
  expect total.get(root) == 111
}

test "a grandchild can be joined before or after its parent" {
  var root = Revision.new()
  var child = fork_and_add(edit root, 1)
  grandchild = fork_and_add(edit child, 10)
  total.add(edit child, 100)
  total.add(edit root, 1000)
  if each(true, false) {
    root.join(child)
    root.join(grandchild)
  } else {
    root.join(grandchild)
    expect total.get(root) == 1011
    root.join(child)
  }

  expect total.get(root) == 1111
}

test "a revision can join its sibling, and then its parent" {
  var root = Revision.new()
  var elder = fork_and_add(edit root, 1)
  total.add(edit root, 10)
  younger = fork_and_add(edit root, 100)
  total.add(edit root, 1000)
  elder.join(younger)
  expect total.get(elder) == 111
  elder.join(root)
  expect total.get(elder) == 1111
}

test "joining the same changes again adds nothing" {
  var root = Revision.new()
  var worker = fork_and_add(edit root, 1)
  for _ in 0..3 { root.join(worker.fork()) }
  total.add(edit worker, 10)
  root.join(worker)
  expect total.get(root) == 11
}

test "two revisions that joined the same two others count those once" {
  var root = Revision.new()
  var first = fork_and_add(edit root, 1), second = fork_and_add(edit root, 10)
  var left = fork_and_add(edit root, 100), right = fork_and_add(edit root, 1000)
  left.join(first.fork())
  left.join(second.fork())
  right.join(second)
  right.join(first)
  left.join(right)
  expect total.get(left) == 1111
}

test "an abandoned revision's changes arrive only through its own forks" {
  var root = Revision.new()
  var abandoned = fork_and_add(edit root, 1)
  heir = fork_and_add(edit abandoned, 10)
  total.add(edit abandoned, 100)
  _ = fork_and_add(edit root, 1000)
  root.join(heir)
  expect total.get(root) == 11
}

test "revisions with no common ancestor share no changes" {
  var first = Revision.new(), second = Revision.new()
  total.add(edit first, 1)
  total.add(edit second, 10)
  first.join(second.fork())
  first.join(second)
  expect total.get(first) == 11
}

test "a total may pass beyond an Int on the way to its answer" {
  var root = Revision.new()
  up = fork_and_add(edit root, Int.max_value())
  down = fork_and_add(edit root, -Int.max_value())
  total.add(edit root, Int.max_value())
  root.join(up)
  root.join(down)
  expect total.get(root) == Int.max_value()
}

test "a join reports which variables needed merging" {
  var root = Revision.new()
  Counter.new("before the fork").add(edit root, 1)
  var child = root.fork()
  for name in ["shared 2", "mine", "shared 1"] { Counter.new(name).add(edit root, 1) }
  for name in ["shared 1", "theirs", "shared 2"] { Counter.new(name).add(edit child, 1) }
  expect root.join(child.fork()) == Report { merged: ["shared 1", "shared 2"], adopted: ["theirs"] }
  expect root.join(child) == Report {}
}

test "a write counts even if it left the value as it was" {
  var root = Revision.new()
  child = fork_and_add(edit root, 0)
  total.add(edit root, 0)
  expect root.join(child).merged == ["total"]
}

// Without its saved blends, this would take time that's exponential in the number of rounds.
test "three revisions can keep joining each other's forks all at once" {
  var root = Revision.new()
  var peers = [root.fork(), root.fork(), root.fork()]
  for round in 1..=300 {
    var mail = List<(Int, Revision)>()
    for from_peer, edit peer in peers {
      total.add(edit peer, 1000.pow(from_peer))
      for step in 1..=2 { mail.push(((from_peer + step) % 3, peer.fork())) }
    }

    for (to_peer, letter) in take mail { peers[to_peer].join(letter) }
    expect peers.all(peer => total.get(peer) == round * 1_001_001)
  }

  // The root took no part, so it has to work out every round's ancestor for itself.
  for edit peer in peers { total.add(edit peer, 1_000_000_000) }
  for edit peer in peers { root.join(peer.fork()) }
  expect total.get(root) == 3_300_300_300
}
