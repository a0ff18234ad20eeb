// Checks that rounds of work under keys don't make memory grow.

import forkjoin { KeyedCounter, KeyedCustom, Revision }
import random
import runtime
import /tests/merges { keep_mine }

const count = KeyedCounter<Int>.new("count")
const key_count = 100

fn add_under_each_key(edit revision: Revision) {
  for key in 0..key_count { count.add(edit revision, key, 1) }
}

// What a task does after it has added under each key, and how many times that makes in all.
table Habit    | additions: Int {
  ends         | 1
  reports      | 2
  has_helpers  | 3
  tries_a_fork | 1
}

fn Habit.work(self, edit task: Revision, edit root: Revision) {
  add_under_each_key(edit task)
  match self {
    :ends => {}
    :reports => {
      root.join(task.fork())
      add_under_each_key(edit task)
    }
    :has_helpers => {
      var helper = task.fork()
      add_under_each_key(edit helper)
      var second_helper = helper.fork()
      add_under_each_key(edit second_helper)
      helper.join(second_helper)
      task.join(helper)
    }
    :tries_a_fork => task.abandon(task.fork())
  }
}

// What else is going on. Rounds overlap if each task is joined only as its successor starts. A task
// is canceled beside an idle one, so that the root is never alone.
type Setting = alone | beside_an_idle_task | overlapping | with_a_canceled_task

fn keeps_its_size<E>(title: Str, rounds: Int, round: fn() fails E) -> Bool fails E {
  for _ in 0..rounds / 10 { round() }
  early = kilobytes_in_use()
  for _ in rounds / 10..rounds { round() }
  late = kilobytes_in_use()
  Console.print("{early} KB, and then {late} KB: {title}")
  late < early + 2000
}

fn kilobytes_in_use() -> Int {
  (runtime.read(:resident) else panic("a native program knows its memory")) / 1000
}

// One lane for each task would take 100 KB a round.
fn rounds_keep_their_size(habit: Habit, setting: Setting, rounds: Int) -> Bool {
  var root = Revision.new(), running = Deque<Revision>()
  idle = root.fork_many(Int(setting is :beside_an_idle_task | :with_a_canceled_task))
  is_steady = keeps_its_size("tasks: {habit}, {setting}", rounds, () => {
    if setting == :with_a_canceled_task { root.abandon(root.fork()) }
    for _ in 0..8 {
      if running.size == 8 and running.pop_front() is some(oldest) { root.join(oldest) }
      var task = root.fork()
      habit.work(edit task, edit root)
      running.push_back(task)
    }

    while setting != :overlapping and running.pop_front() is some(task) { root.join(task) }
  })

  while running.pop_front() is some(task) { root.join(task) }
  root.join_all(idle)
  is_steady and has_totals(root, 8 * rounds * habit.additions)
}

// The tasks report, and those that are left catch up each time that the root joins one.
fn catching_up_keeps_its_size(task_count: Size, rounds: Int) -> Bool {
  var root = Revision.new()
  idle = root.fork()
  is_steady = keeps_its_size("{task_count} tasks that catch up", rounds, () => {
    var tasks = root.fork_many(task_count)
    for edit task in tasks {
      add_under_each_key(edit task)
      root.join(task.fork())
    }

    while not tasks.is_empty() {
      root.join(tasks.remove(0))
      for edit task in tasks { task.join(root.fork()) }
    }
  })

  root.join(idle)
  is_steady and has_totals(root, task_count * rounds)
}

fn new_roots_keep_their_size(rounds: Int) -> Bool {
  var root = Revision.new()
  is_steady = keeps_its_size("batches with roots of their own", rounds, () => {
    var batch = Revision.new()
    add_under_each_key(edit batch)
    var helper = batch.fork()
    add_under_each_key(edit helper)
    batch.join(helper)
    root.join(batch)
  })

  is_steady and has_totals(root, 2 * rounds)
}

fn has_totals(revision: Revision, total: Int) -> Bool {
  count.entries(revision).map(entry => entry.1) == List.filled(key_count, total)
}

// The tasks fork, report to, join and abandon each other at random, in the same way in each round.
fn tangled_round(edit root: Revision, seed: Int) {
  var rng = random.new(seed), tasks = root.fork_many(2)
  for _ in 0..12 {
    at = rng.below(tasks.size)
    add_under_each_key(edit tasks[at])
    fork = tasks[at].fork()
    tasks.push(fork)
    if rng.below(2) == 0 { continue }

    ended = tasks.remove(rng.below(tasks.size))
    match rng.below(4) {
      0 => root.join(ended)
      1 => root.abandon(ended)
      else => tasks[rng.below(tasks.size)].join(ended)
    }
  }

  root.join_all(tasks)
}

fn tangled_rounds_keep_their_size(seed: Int) -> Bool {
  var root = Revision.new()
  keeps_its_size("tangle {seed}", 100, () => tangled_round(edit root, seed))
}

const essays = KeyedCustom<Int, Text>.new("essays", "", keep_mine)

// Each round has a new key, with a value of 100 KB.
fn removed_values_are_freed() -> Bool {
  var root = Revision.new(), key = 0
  keeps_its_size("removed values", 1000, () => {
    var writer = root.fork()
    essays.set(edit writer, key, "x".repeat(100_000))
    root.join(writer)
    var remover = root.fork()
    essays.remove_key(edit remover, key)
    root.join(remover)
    key += 1
  })
}

const owed = KeyedCounter<Int>.new("owed")

// Keeping the removed keys would take 170 KB a batch.
fn forgotten_keys_are_freed() -> Bool {
  var root = Revision.new(), next_order = 0, bill = 0
  is_steady = keeps_its_size("forgotten keys", 1000, () => {
    var tasks = root.fork_many(8)
    for edit task in tasks {
      for order in next_order..next_order + 125 { owed.add(edit task, order, 2) }
      next_order += 125
    }

    root.join_all(tasks)
    for (order, total) in owed.entries(root) {
      bill += total
      owed.remove_key(edit root, order)
    }

    if owed.forget_absent_keys(edit root) != 1000 { panic("each of a batch's keys is forgotten") }
  })

  is_steady and bill == 2_000_000
}

fn main() -> u8 {
  var results = [
    forgotten_keys_are_freed(),
    rounds_keep_their_size(:ends, :alone, 2000),
    removed_values_are_freed(),
    catching_up_keeps_its_size(3, 2000),
    catching_up_keeps_its_size(8, 400),
    new_roots_keep_their_size(10_000),
  ].list()
  for habit in Habit.all {
    for setting in Setting.all { results.push(rounds_keep_their_size(habit, setting, 100)) }
  }

  for seed in 0..4 { results.push(tangled_rounds_keep_their_size(seed)) }
  if results.all(is_right => is_right) { 0 } else { 1 }
}
