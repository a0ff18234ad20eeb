import bytes { Bytes }
import forkjoin { CustomVariable, Revision }
import ./merges { refuse_a_then_b, spell_out }

const title = CustomVariable<Text>.new("title", "none", spell_out)

fn fork_and_set(edit parent: Revision, value: Str) -> Revision {
  var child = parent.fork()
  title.set(edit child, value)
  child
}

test "a value starts as its initial one, and can be set or edited" {
  var root = Revision.new()
  expect title.get(root) == "none"
  title.update(edit root, (edit text) => text.add("!"))
  expect title.get(root) == "none!"
  title.set(edit root, "new")
  expect title.get(root) == "new"
}

data Stop {}

test "an edit that fails writes nothing" {
  var root = Revision.new(), child = root.fork()
  expect title.update(edit child, (edit text) => {
    text.add("!")
    fail Stop {}
  }) fails Stop {}

  expect root.join(child).adopted == [] and title.get(root) == "none"
}

fn forbidden(_base: Int, _mine: Int, _theirs: Int) -> Int { panic("only one side wrote") }

test "the merge doesn't run unless both sides wrote" {
  number = CustomVariable<Int>.new("number", 0, forbidden)
  var root = Revision.new()
  number.set(edit root, 1)
  var writer = root.fork()
  (idle, still_idle) = (root.fork(), root.fork())
  root.join(idle)
  number.set(edit writer, 2)
  heir = writer.fork()
  root.join(writer)
  expect number.get(root) == 2

  // Both sides have the write of 2, but it's one write, which neither made apart from the other.
  number.set(edit root, 3)
  root.join(heir)
  root.join(still_idle)
  expect number.get(root) == 3
}

test "the merge runs if both sides wrote, even the same value" {
  var root = Revision.new()
  child = fork_and_set(edit root, "x")
  title.set(edit root, "x")
  root.join(child)
  expect title.get(root) == "(none:x+x)"
}

test "a grandchild's ancestor is where it left its parent, once that has been joined" {
  var root = Revision.new()
  title.set(edit root, "root")
  var child = fork_and_set(edit root, "child")
  grandchild = fork_and_set(edit child, "grandchild")
  title.set(edit child, "later")
  root.join(child)
  root.join(grandchild)
  expect title.get(root) == "(child:later+grandchild)"
}

test "several latest common ancestors are merged into one" {
  var left = Revision.new()
  var right = fork_and_set(edit left, "r")
  title.set(edit left, "l")
  from_left = left.fork()
  left.join(right.fork())
  right.join(from_left)
  expect title.get(left) == "(none:l+r)" and title.get(right) == "(none:r+l)"

  // Two sides that have only merged the same writes have nothing new for each other.
  expect left.join(right.fork()).merged == [] and title.get(left) == "(none:l+r)"
}

test "a criss-cross merge starts from both ancestors' writes" {
  var left = Revision.new()
  var right = fork_and_set(edit left, "r")
  title.set(edit left, "l")
  from_left = left.fork()
  left.join(right.fork())
  right.join(from_left)
  title.set(edit left, "L")
  title.set(edit right, "R")
  left.join(right)
  expect title.get(left) == "((none:l+r):L+R)"
}

test "ancestors aren't merged for a variable that just one side has written since" {
  word = CustomVariable<Text>.new("word", "", refuse_a_then_b)
  var root = Revision.new(), a = root.fork(), b = root.fork(), other = root.fork()
  word.set(edit root, "r")
  word.set(edit a, "a")
  word.set(edit b, "b")
  root.join_all([a.fork(), b.fork()])
  other.join_all([b, a])
  expect root.join(other).merged == [] and word.get(root) == "rab"
}

data Bid is Bytes { bidder: Text, cents: Int }

fn best_bid(_base: Bid, mine: Bid, theirs: Bid, lowest_wins: Bool) -> Bid {
  if (theirs.cents < mine.cents) == lowest_wins { theirs } else { mine }
}

test "a value may be a record, and its merge may carry arguments" {
  best = CustomVariable<Bid>.new("best", Bid { bidder: "", cents: 99 }, best_bid(_, _, _, true))
  var root = Revision.new(), child = root.fork()
  best.set(edit root, Bid { bidder: "Ann", cents: 50 })
  best.set(edit child, Bid { bidder: "Bo", cents: 40 })
  root.join(child)
  expect best.get(root).bidder == "Bo"
}

fn larger_reading(_base: F64, mine: F64, theirs: F64, if_tied: F64) -> F64 {
  if mine > theirs { mine } else if theirs > mine { theirs } else { if_tied }
}

test "a merge may carry a NaN" {
  peak = CustomVariable<F64>.new("peak", 0.0, larger_reading(_, _, _, 0.0 / 0.0))
  var root = Revision.new(), child = root.fork()
  peak.set(edit root, 1.5)
  peak.set(edit child, 2.5)
  root.join(child)
  expect peak.get(root) == 2.5
}

test "the joining revision's order decides how ancestors are merged, at any depth" {
  var root = Revision.new()
  var a = fork_and_set(edit root, "a"), b = fork_and_set(edit root, "b")

  // The root learns of b before a, and both of its ancestors in common with `other` did the
  // reverse.
  var x = root.fork(), y = root.fork(), other = root.fork()
  (a_for_x, a_for_y) = forked_twice(edit a)
  (b_for_x, b_for_y) = forked_twice(edit b)
  root.join(b)
  root.join(a)
  for letter in take [a_for_x, b_for_x] { x.join(letter) }
  for letter in take [a_for_y, b_for_y] { y.join(letter) }
  title.set(edit x, "x")
  title.set(edit y, "y")
  root.join(x.fork())
  root.join(y.fork())
  other.join(x)
  other.join(y)
  title.set(edit root, "R")
  title.set(edit other, "O")
  root.join(other)
  expect title.get(root) == "(((none:b+a):x+y):R+O)"
}

fn forked_twice(edit revision: Revision) -> (Revision, Revision) {
  (revision.fork(), revision.fork())
}

test "peers that have swapped forks merge their ancestors in the joining peer's order" {
  text = CustomVariable<Text>.new("text", "-", spell_out)
  var root = Revision.new(), first = root.fork(), second = root.fork(), third = root.fork()
  text.set(edit first, "a")
  text.set(edit second, "b")
  text.set(edit third, "c")

  (a_for_second, a_for_third) = forked_twice(edit first)
  (b_for_first, b_for_third) = forked_twice(edit second)
  (c_for_first, c_for_second) = forked_twice(edit third)
  first.join_all([b_for_first, c_for_first])
  second.join_all([a_for_second, c_for_second])
  third.join_all([a_for_third, b_for_third])
  expect text.get(first) == "(-:(-:a+b)+c)"
  expect text.get(second) == "(-:(-:b+a)+c)"
  expect text.get(third) == "(-:(-:c+a)+b)"

  text.set(edit second, "x")
  text.set(edit third, "y")
  second.join(third)
  expect text.get(second) == "((-:(-:b+a)+c):x+y)"
}

test "a monitor's ancestor with the root is the merge of its tasks' reports" {
  text = CustomVariable<Text>.new("text", "-", spell_out)
  var root = Revision.new(), monitor = root.fork(), a = root.fork(), b = root.fork()
  text.set(edit a, "a")
  monitor.join(a.fork())
  text.set(edit a, "b")
  text.set(edit b, "c")
  monitor.join(b.fork())
  text.set(edit b, "d")
  root.join_all([a, b])
  text.set(edit monitor, "e")
  root.join(monitor)
  expect text.get(root) == "((-:a+c):(-:b+d)+e)"
}

// What merging the texts from `letter` and 100 down to `letter` and 1 spells.
fn merged_from_100_down(letter: Str) -> Text {
  var merged = "{letter}100"
  for number in reverse 1..100 { merged = "(-:{merged}+{letter}{number})" }
  merged
}

test "a hundred ancestors are merged in the order that the root learned of them" {
  text = CustomVariable<Text>.new("text", "-", spell_out)
  var root = Revision.new(), monitor = root.fork(), tasks = root.fork_many(100)
  for at, edit task in tasks {
    text.set(edit task, "a{at + 1}")
    monitor.join(task.fork())
    text.set(edit task, "b{at + 1}")
  }

  tasks.reverse()
  root.join_all(tasks)
  text.set(edit monitor, "e")
  root.join(monitor)
  expect text.get(root) == "({merged_from_100_down("a")}:{merged_from_100_down("b")}+e)"
}
