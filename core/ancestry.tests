// These look at what the package's calls don't show, such as the checkpoints that have no cells.

import random
import ./declarations { Custom, Declaration }
import ./fingerprints { Source }

// A step's numbers choose among the revisions that are alive.
type Step = fork(u8) | join(u8, u8) | abandon(u8, u8) | shorten(u8)

fn Ancestry.expect_no_strays(self) {
  expect @checkpoints.size() == @heard_trail().size()
  var with_cells = 0
  for entry in @checkpoints.entries() {
    (fork, checkpoint) = (entry.key, entry.item)
    expect @heard_trail().has(fork) and @trail.has(fork) == (checkpoint.cells is not none)
    with_cells += Int(checkpoint.cells is not none)
  }

  expect with_cells == @snapshot_count()
}

// Counts the merged snapshots that it keeps.
fn Ancestry.blends(self) -> Int {
  @checkpoints.entries().count(entry => entry.item.origin.inherited is not none)
    + Int(@origin.inherited is not none)
    + Int(@latest_blend is not none)
}

// The links lead to just the forks that both `past` and this revision's trail have.
fn Ancestry.expect_links(self, origin: Origin, past: Trail) {
  var linked = Set<ForkId>(), waiting = copy origin.parents.value
  while waiting.pop() is some(fork) {
    if linked.add(fork) { waiting.extend(@parents_of(fork)) }
  }

  expect linked.all(fork => @trail.has(fork) != @bypasses.has(fork))
  expect @checkpoints.keys().all(fork => linked.has(fork) == past.has(fork))
}

fn Ancestry.expect_all_links(self) {
  @expect_links(@origin, @trail)
  for entry in @checkpoints.entries() {
    if @trail.has(entry.key) { @expect_links(entry.item.origin, entry.item.trail) }
  }
}

fn take_step(edit alive: List<Ancestry>, edit source: Source, step: Step) {
  match step {
    :fork(who) => {
      child = alive[Int(who) % alive.size].fork(source.next(), Cells.new())
      alive.push(child)
    }
    :join(who, whom) | :abandon(who, whom) => if alive.size > 1 {
      other = alive.remove(Int(whom) % alive.size)
      edit ancestry = alive[Int(who) % alive.size]
      if step is :join(_, _) {
        _ = ancestry.join(other, Cells.new(), Cells.new())
      } else {
        ancestry.abandon(other)
      }
    }
    :shorten(who) => alive[Int(who) % alive.size].shorten()
  }
}

test "finished work leaves nothing beside a slow task's checkpoint" (steps: List<Step>) {
  var source = Source.new(), alive = [Ancestry.new()].list()
  _ = alive[0].fork(source.next(), Cells.new())
  for step in steps {
    take_step(edit alive, edit source, step)
    for ancestry in alive { ancestry.expect_no_strays() }
  }

  while alive.size > 1 { take_step(edit alive, edit source, :abandon(0, 1)) }
  alive[0].shorten()
  expect alive[0].checkpoints.size() == 1
    and alive[0].blends() == 0
    and alive[0].bypasses.size() == 0
}

test "two revisions that keep abandoning each other's forks don't hear of more and more" {
  var source = Source.new(), left = Ancestry.new(), right = left.fork(source.next(), Cells.new())
  for _ in 0..200 {
    from_left = left.fork(source.next(), Cells.new())
    left.abandon(right.fork(source.next(), Cells.new()))
    right.abandon(from_left)
    expect left.checkpoints.size() <= 8 and right.checkpoints.size() <= 8
  }
}

fn keep_mine(_base: [u8], mine: [u8], _theirs: [u8]) -> List<u8> { mine }

fn write_custom(edit written: Cells, edit source: Source) {
  custom = Custom { initial: [], merge: keep_mine }
  written.write(
    Declaration { name: "x", policy: :custom(0, custom) },
    source.next(),
    (edit _, _) => {},
  )
}

fn join(edit ancestry: Ancestry, edit mine: Cells, other: Ancestry, theirs: Cells) {
  base = ancestry.join(other, mine, theirs)
  _ = mine.join(theirs, base, none)
}

test "merged ancestors are dropped with their forks" {
  var source = Source.new(), left_cells = Cells.new(), right_cells = Cells.new()
  var left = Ancestry.new(), right = left.fork(source.next(), left_cells)
  for _ in 0..3 {
    write_custom(edit left_cells, edit source)
    write_custom(edit right_cells, edit source)
    (from_left, sent) = (left.fork(source.next(), left_cells), copy left_cells)
    join(edit left, edit left_cells, right.fork(source.next(), right_cells), right_cells)
    join(edit right, edit right_cells, from_left, sent)
  }

  expect left.blends() == 5 and left.recipes.size() == 2
  join(edit left, edit left_cells, right, right_cells)
  expect left.blends() == 0 and left.recipes.size() == 0
}

// The rule at the top of shortening.stet, with none of its searches or shortcuts.
fn Ancestry.needed_forks(self) -> Set<ForkId> {
  forks = @checkpoints.keys()
  var needed = forks.filter(fork => @heard_trail().side(fork) != :both)
  loop {
    pasts = needed.map(fork => @checkpoint(fork).trail) + [@trail]
    more = forks.filter(fork => {
      sides = pasts.filter_map(past => past.side(fork))
      sides.has(:parent) and sides.has(:child) and not needed.has(fork)
    })

    if more.is_empty() { return Set.of(needed) }
    needed.append(more)
  }
}

fn Ancestry.expect_exact_shortening(take self) {
  needed = @needed_forks()
  @shorten()
  expect Set.of(@checkpoints.keys()) == needed
  expect @heard_trail().open_forks == @heard_trail().open_and_closed().0.size
}

// Checks one of the revisions after each step.
fn run_a_tangle(seed: Int, check: fn(Ancestry)) {
  var rng = random.new(seed), source = Source.new(), alive = [Ancestry.new()].list()
  (crowd, abandoning_odds) = (2 + rng.below(6), rng.below(4))
  for _ in 0..120 {
    (who, whom) = (u8(rng.below(256)), u8(rng.below(256)))
    ending: Step = if rng.below(6) < abandoning_odds {
      :abandon(who, whom)
    } else {
      :join(who, whom)
    }

    step: Step = if alive.size <= crowd + rng.below(3) { :fork(who) } else { ending }
    take_step(edit alive, edit source, step)
    check(alive[Int(who) % alive.size])
  }
}

test "shortening keeps just the forks that its rule calls needed" (seed: Int) {
  set_time_limit(120s)
  run_a_tangle(seed, ancestry => ancestry.expect_exact_shortening())
}

test "a fork's links lead to all of its ancestors, whatever has been forgotten" (seed: Int) {
  set_time_limit(120s)
  run_a_tangle(seed, ancestry => ancestry.expect_all_links())
}

test "bypasses don't pile up along a line of children" {
  var source = Source.new(), runner = Ancestry.new()
  for _ in 0..100 {
    for _ in 0..5 { runner.abandon(runner.fork(source.next(), Cells.new())) }
    runner = runner.fork(source.next(), Cells.new())
  }

  expect runner.bypasses.size() <= 100
}

test "a revision takes itself to be alone just when it is" (steps: List<Step>) {
  var source = Source.new(), alive = [Ancestry.new()].list()
  for step in steps {
    take_step(edit alive, edit source, step)
    expect alive.all(ancestry => ancestry.is_alone() == (alive.size == 1))
  }
}
