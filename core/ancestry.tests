// `size` counts only the checkpoints that have cells, so these look at the rest.

import ./fingerprints { Source }

// A step's numbers choose among the revisions that are alive.
type Step = fork(u8) | join(u8, u8) | abandon(u8, u8) | shorten(u8)

fn Ancestry.expect_no_strays(self) {
  expect @checkpoints.size() == @heard_trail().size()
  var with_cells = 0
  for entry in @checkpoints.entries() {
    (fork, checkpoint) = (entry.key, entry.item)
    expect @heard_trail().has(fork) and @trail.has(fork) == (checkpoint.cells is not none)
    with_cells += Int(checkpoint.cells is not none)
  }

  expect with_cells == @size()
}

fn take_step(edit alive: List<Ancestry>, edit source: Source, step: Step) {
  match step {
    :fork(who) => {
      child = alive[Int(who) % alive.size].fork(source.next(), Cells.new())
      alive.push(child)
    }
    :join(who, whom) | :abandon(who, whom) => if alive.size > 1 {
      other = alive.remove(Int(whom) % alive.size)
      edit ancestry = alive[Int(who) % alive.size]
      if step is :join(_, _) { _ = ancestry.join(other) } else { ancestry.abandon(other) }
    }
    :shorten(who) => alive[Int(who) % alive.size].shorten()
  }
}

test "finished work leaves nothing beside a slow task's checkpoint" (steps: List<Step>) {
  var source = Source.new(), alive = [Ancestry.new()].list()
  _ = alive[0].fork(source.next(), Cells.new())
  for step in steps {
    take_step(edit alive, edit source, step)
    for ancestry in alive { ancestry.expect_no_strays() }
  }

  while alive.size > 1 { take_step(edit alive, edit source, :abandon(0, 1)) }
  alive[0].shorten()
  expect alive[0].checkpoints.size() == 1 and alive[0].blends.size() == 0
}

test "two revisions that keep abandoning each other's forks don't hear of more and more" {
  var source = Source.new(), left = Ancestry.new(), right = left.fork(source.next(), Cells.new())
  for _ in 0..200 {
    from_left = left.fork(source.next(), Cells.new())
    left.abandon(right.fork(source.next(), Cells.new()))
    right.abandon(from_left)
    expect left.checkpoints.size() <= 8 and right.checkpoints.size() <= 8
  }
}
