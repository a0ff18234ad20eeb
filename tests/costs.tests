// Checks that what a fork or a join costs doesn't grow with the state. A trie gets a level or two
// deeper between the sizes here, so the limits allow for that.

import forkjoin {
  Counter, CustomVariable, KeyedCounter, KeyedCustom, KeyedList, KeyedSet, ListVariable, Revision,
  SetVariable,
}
import random
import ./work { steps_of }
import ./merges { keep_mine }

const total = Counter.new("total")
const log = ListVariable<Text>.new("log")
const seen = SetVariable<Int>.new("seen")
const essay = CustomVariable<Text>.new("essay", "", keep_mine)

const totals = KeyedCounter<Int>.new("totals")
const logs = KeyedList<Int, Int>.new("logs")
const groups = KeyedSet<Int, Int>.new("groups")
const notes = KeyedCustom<Int, Text>.new("notes", "", keep_mine)

// Values are long, so that even a plain copy of their bytes shows in the count.
const line = "x".repeat(1000)

const small = 50
const large = 5000

// The ways for a state to be large.
type Bulk = variables | elements | items | joined_items | custom_value

fn fill(edit revision: Revision, bulk: Bulk, size: Size) {
  match bulk {
    :variables => for at in 0..size { Counter.new("counter {at}").add(edit revision, 1) }
    :elements => for at in 0..size { seen.add(edit revision, at) }
    :items => for _ in 0..size { log.append(edit revision, line) }
    :joined_items => for _ in 0..size {
      var task = revision.fork()
      log.append(edit task, line)
      revision.join(task)
    }
    :custom_value => essay.set(edit revision, line.repeat(size))
  }
}

fn filled(bulk: Bulk, size: Size) -> Revision {
  var revision = Revision.new()
  fill(edit revision, bulk, size)
  revision
}

fn write_a_little(edit revision: Revision, number: Int) {
  total.add(edit revision, 1)
  log.append(edit revision, "{number}")
  seen.add(edit revision, -1 - number)
  seen.remove(edit revision, number)
}

fn steps_to_fork(take root: Revision) -> Int {
  steps_of(() => { _ = root.fork_many(10) })
}

test "a fork copies no values" {
  bulk = each(Bulk.all)
  expect 10 * steps_to_fork(filled(bulk, large)) < 11 * steps_to_fork(Revision.new())
}

// The writes are counted too, since a fork could otherwise leave its copying to them.
fn steps_for_tasks(take root: Revision) -> Int {
  steps_of(
    () => for round in 0..10 {
      var task = root.fork()
      write_a_little(edit task, 2 * round)
      write_a_little(edit root, 2 * round + 1)
      root.join(task)
    }
  )
}

test "a small task costs about the same in a large state" {
  bulk = each(Bulk.all)
  expect steps_for_tasks(filled(bulk, large)) < 2 * steps_for_tasks(filled(bulk, small))
}

fn steps_to_join_late(bulk: Bulk, size: Size) -> Int {
  var root = Revision.new()
  write_a_little(edit root, 0)
  var tasks = root.fork_many(10)
  for at, edit task in tasks { write_a_little(edit task, 1 + at) }
  fill(edit root, bulk, size)
  steps_of(() => { root.join_all(replace(edit tasks, [])) })
}

test "a join doesn't pay for what the joining side has written since the fork" {
  bulk = each(Bulk.all)
  expect steps_to_join_late(bulk, large) < 2 * steps_to_join_late(bulk, small)
}

fn steps_to_report_again(bulk: Bulk, size: Size) -> Int {
  var root = Revision.new(), worker = root.fork()
  fill(edit worker, bulk, size)
  root.join(worker.fork())
  steps_of(
    () => for round in 0..10 {
      write_a_little(edit worker, round)
      root.join(worker.fork())
    }
  )
}

test "a join doesn't pay again for what an earlier one brought" {
  bulk = each(Bulk.all)
  expect steps_to_report_again(bulk, large) < 2 * steps_to_report_again(bulk, small)
}

fn steps_per_adder(count: Size) -> Int {
  var root = Revision.new(), tasks = root.fork_many(count)
  for edit task in tasks { seen.add(edit task, 0) }
  steps_of(() => { root.join_all(replace(edit tasks, [])) }) / count
}

test "an element that many tasks add doesn't slow their joins" {
  expect steps_per_adder(1000) < 2 * steps_per_adder(small)
}

fn steps_per_swap(rounds: Size) -> Int {
  var left = Revision.new(), right = left.fork()
  steps = steps_of(
    () => for round in 0..rounds {
      minutes = CustomVariable<Text>.new("minutes {round}", "", keep_mine)
      minutes.set(edit left, "left")
      minutes.set(edit right, "right")
      from_left = left.fork()
      left.join(right.fork())
      right.join(from_left)
    }
  )

  steps / rounds
}

test "merging a new custom variable doesn't pay for the swaps before it" {
  expect steps_per_swap(800) < 2 * steps_per_swap(small)
}

fn write_key(edit revision: Revision, key: Int) {
  totals.add(edit revision, key, 1)
  logs.append(edit revision, key, 1)
  groups.add(edit revision, key, 1)
  notes.set(edit revision, key, "note")
}

fn remove_key(edit revision: Revision, key: Int) {
  totals.remove_key(edit revision, key)
  groups.remove_key(edit revision, key)
  notes.remove_key(edit revision, key)
}

// Every second key is removed. The two sides swap forks, so their joins have several ancestors.
fn steps_among_keys(size: Size) -> Int {
  var left = Revision.new()
  for key in 0..size {
    write_key(edit left, key)
    if key % 2 == 0 { remove_key(edit left, key) }
  }

  var right = left.fork()
  steps_of(
    () => for key in 0..10 {
      write_key(edit left, key)
      write_key(edit right, key)
      remove_key(edit left, key + 10)
      from_left = left.fork()
      expect notes.merged_keys(left.join_with_keys(right.fork())) == [key]
      right.join(from_left)
      write_key(edit left, key)
      write_key(edit right, key)
      expect totals.has_key(left, key) and totals.key_count(left) > 0
      left.join(right.fork())
      right.join(left.fork())
    }
  )
}

test "a key's reads, writes and joins cost about the same among many others" {
  expect steps_among_keys(large) < 2 * steps_among_keys(small)
}

fn steps_to_list(removed: Size) -> Int {
  var root = Revision.new()
  for key in 0..removed { remove_key(edit root, key) }
  write_key(edit root, 0)
  steps_of(() => { expect totals.entries(root) == [(0, 1)] })
}

test "listing keys doesn't pay for those that were removed" {
  expect steps_to_list(large) < 2 * steps_to_list(small)
}

// The keys were absent when any idle task was forked.
fn steps_to_forget(present: Size, idle_tasks: Size) -> Int {
  var root = Revision.new()
  for key in 0..present { remove_key(edit root, key) }
  _ = root.fork_many(idle_tasks)
  for key in 0..present { write_key(edit root, key) }
  remove_key(edit root, -1)
  steps_of(() => {
    expect totals.forget_absent_keys(edit root) == 1
    expect groups.forget_absent_keys(edit root) == 1
    expect notes.forget_absent_keys(edit root) == 1
  })
}

test "forgetting doesn't pay for the keys that are present" {
  idle_tasks = each(0, 1)
  expect steps_to_forget(large, idle_tasks) < 2 * steps_to_forget(small, idle_tasks)
}

// Each report has a removed key, which has to be kept, and the worker never hears back.
fn steps_per_forgetful_report(reports: Size) -> Int {
  var root = Revision.new(), worker = root.fork()
  steps = steps_of(
    () => for key in 0..reports {
      totals.remove_key(edit worker, -1)
      expect totals.forget_absent_keys(edit worker) == 1
      totals.remove_key(edit worker, key)
      root.join(worker.fork())
    }
  )

  steps / reports
}

test "a worker that forgets before each report doesn't pay for its earlier ones" {
  expect steps_per_forgetful_report(1600) < 2 * steps_per_forgetful_report(small)
}

// How a key's old elements get to the revision that forks the tasks.
type Source = itself | tasks | reports | a_busy_helper

fn Source.fill(self, edit boss: Revision, size: Size) {
  var helper = boss.fork()
  for element in 0..size {
    match self {
      :itself => groups.add(edit boss, 0, element)
      :a_busy_helper => {
        groups.add(edit helper, 0, element)
        helper.abandon(helper.fork())
      }
      :tasks | :reports => {
        var task = boss.fork()
        groups.add(edit task, 0, element)
        if self == :reports { boss.join(task.fork()) }
        boss.join(task)
      }
    }
  }

  boss.join(helper)
}

// What a task does to the key. The first one always removes it.
type Act = remove | replace | replace_and_report | restore_an_old_one | only_add

// The tasks come in two waves, and the boss may change the key in between. Whoever joins them may
// first add many new elements of its own.
data Clearance {
  source: Source,
  acts: List<Act>,
  has_two_ancestors: Bool,
  boss_joins: Bool,
  joiner_adds: Bool,
}

fn random_clearance(edit rng: random.Rng) -> Clearance {
  Clearance {
    source: Source.all[rng.below(Source.all.size)],
    acts: [Act.replace].list()
      + List.filled_by(rng.below(3), _ => Act.all[rng.below(Act.all.size)]),
    has_two_ancestors: rng.below(2) == 0,
    boss_joins: rng.below(2) == 0,
    joiner_adds: rng.below(2) == 0,
  }
}

// Returns the steps of each later join.
fn Clearance.steps_per_join(self, size: Size, wave: Size) -> Int {
  var root = Revision.new(), boss = root.fork()
  @source.fill(edit boss, size)
  var tasks = boss.fork_many(wave)
  if @has_two_ancestors { groups.add(edit boss, 0, size) }
  tasks.append(boss.fork_many(wave))
  if @boss_joins { swap(edit root, edit boss) } else { root.join(boss.fork()) }

  var expected = Set<Int>(), news = List<Revision>()
  if @joiner_adds {
    expected.extend(List.filled_by(8 * wave, at => 2 * size + at))
  }

  for element in expected { groups.add(edit root, 0, element) }
  for at, edit task in tasks {
    act = @acts[at % @acts.size]
    element = if act == :restore_an_old_one { at } else { -1 - at }
    if act != :only_add or at == wave { groups.remove_key(edit task, 0) }
    if act == :remove { continue }

    groups.add(edit task, 0, element)
    expected.add(element)
    if act == :replace_and_report { news.push(task.fork()) }
  }

  // These have the first join from each ancestor, which does have elements to undo.
  var later = tasks.split_off(wave + wave / 2)
  root.join_all(tasks)
  later.append(news)
  count = later.size
  steps = steps_of(() => { root.join_all(replace(edit later, [])) })
  expect groups.get(root, 0) == expected
  steps / count
}

test "a join doesn't pay for elements that are already gone, or for those that replaced them" {
  set_time_limit(120s)
  var rng = random.new(each(0..24))
  clearance = random_clearance(edit rng)

  // The first wave's reports are older than the second's ancestor, so a join does look at those.
  has_older_adds = clearance.has_two_ancestors and clearance.acts.has(:replace_and_report)
  wave = if has_older_adds { 20 } else { 320 }
  expect clearance.steps_per_join(1280, wave) < 2 * clearance.steps_per_join(80, 20)
}
