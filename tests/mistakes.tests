// A name that's declared in two different ways is a bug in the program, which mustn't go unnoticed.

import forkjoin {
  Counter, CustomVariable, KeyedCounter, KeyedCustom, KeyedList, KeyedSet, ListVariable, Revision,
  SetVariable,
}
import ./merges { keep_mine }
import ./panics { expect_panic }

const names = ListVariable<Text>.new("x")

fn with_a_name() -> Revision {
  var revision = Revision.new()
  names.append(edit revision, "Ann")
  revision
}

fn expect_mismatch(mistake: concurrent fn()) {
  expect_panic("is declared in two different ways", mistake)
}

test "a variable can't be read as another type" {
  expect_mismatch(() => { _ = ListVariable<List<u8>>.new("x").get(with_a_name()) })
}

test "a variable can't be written as another kind" {
  expect_mismatch(() => {
    var revision = with_a_name()
    Counter.new("x").add(edit revision, 1)
  })
}

test "revisions that declared a variable differently can't be joined" {
  expect_mismatch(() => {
    var revision = Revision.new()
    ListVariable<Int>.new("x").append(edit revision, 1)
    revision.join(with_a_name())
  })
}

fn keep_theirs(_base: Int, _mine: Int, theirs: Int) -> Int { theirs }

test "a custom variable has one initial value and one merge" {
  other =
    each(CustomVariable<Int>.new("x", 1, keep_mine), CustomVariable<Int>.new("x", 0, keep_theirs))
  expect_mismatch(() => {
    var revision = Revision.new()
    CustomVariable<Int>.new("x", 0, keep_mine).set(edit revision, 5)
    _ = other.get(revision)
  })
}

fn weighted(_base: Int, mine: Int, _theirs: Int, _weight: F64) -> Int { mine }

test "a merge that carries a NaN doesn't hide a mistake" {
  (initial, weight) = each((1, 0.0 / 0.0), (0, 0.5))
  expect_mismatch(() => {
    var revision = Revision.new()
    CustomVariable<Int>.new("x", initial, weighted(_, _, _, weight)).set(edit revision, 5)
    _ = CustomVariable<Int>.new("x", 0, weighted(_, _, _, 0.0 / 0.0)).get(revision)
  })
}

fn outweighed(_base: Int, _mine: Int, theirs: Int, _weight: F64) -> Int { theirs }

test "two merges that both carry a NaN pass as one, and the joining side's runs" {
  first = CustomVariable<Int>.new("x", 0, weighted(_, _, _, 0.0 / 0.0))
  second = CustomVariable<Int>.new("x", 0, outweighed(_, _, _, 0.0 / 0.0))
  var root = Revision.new(), child = root.fork()
  first.set(edit root, 1)
  second.set(edit child, 2)
  root.join(child)
  expect first.get(root) == 1
}

fn unite(_base: Set<Int>, mine: Set<Int>, theirs: Set<Int>) -> Set<Int> { mine.union(theirs) }

test "initial Sets that differ only in order are two declarations" {
  expect_mismatch(() => {
    var revision = Revision.new()
    CustomVariable<Set<Int>>.new("s", Set.of([1, 2]), unite).set(edit revision, Set.of([3]))
    _ = CustomVariable<Set<Int>>.new("s", Set.of([2, 1]), unite).get(revision)
  })
}

fn with_a_page() -> Revision {
  var revision = Revision.new()
  KeyedSet<Text, Int>.new("x").add(edit revision, "k", 2)
  revision
}

test "a keyed variable can't be read as a plain one, or the reverse" {
  expect_mismatch(() => { _ = SetVariable<Int>.new("x").get(with_a_page()) })
  expect_mismatch(() => { _ = KeyedList<Int, Text>.new("x").key_count(with_a_name()) })
}

test "a keyed variable has one type of key, one type of value and one kind" {
  expect_mismatch(() => { _ = KeyedSet<Int, Int>.new("x").get(with_a_page(), 1) })
  expect_mismatch(() => { _ = KeyedSet<Text, Text>.new("x").keys(with_a_page()) })
  expect_mismatch(() => {
    _ = KeyedList<Text, Int>.new("x").has_key(with_a_page(), "k")
  })
}

test "a revision with a keyed variable can't join one with a plain variable of that name" {
  expect_mismatch(() => {
    var revision = Revision.new()
    SetVariable<Int>.new("x").add(edit revision, 1)
    revision.join(with_a_page())
  })
}

test "a report's keys can't be read as another type" {
  expect_mismatch(() => {
    var revision = with_a_page()
    _ = KeyedSet<Int, Int>.new("x").merged_keys(revision.join_with_keys(with_a_page()))
  })
}

test "forgetting checks the declaration, even with no key to forget" {
  expect_mismatch(() => {
    var revision = Revision.new()
    KeyedCounter<Text>.new("x").add(edit revision, "p", 1)
    KeyedCounter<Text>.new("x").remove_key(edit revision, "p")
    expect KeyedCounter<Text>.new("x").forget_absent_keys(edit revision) == 1
    KeyedCounter<Int>.new("x").forget_absent_keys(edit revision)
  })

  expect_mismatch(() => {
    var revision = with_a_name()
    KeyedSet<Text, Int>.new("x").forget_absent_keys(edit revision)
  })

  expect_mismatch(() => {
    var parent = with_a_page(), child = parent.fork()
    KeyedCustom<Text, Int>.new("x", 0, keep_mine).forget_absent_keys(edit child)
  })
}
