// Checks the time that keyed variables take in large runs.

import forkjoin { Counter, KeyedCounter, KeyedSet, Revision, SetVariable }
import random
import ./timing
import ./workloads { Kind, report_once_each, swap_forks }

const count = KeyedCounter<Text>.new("count")
const words_seen = SetVariable<Text>.new("words")

// Gives each of 64 tasks its share of the words, and joins them.
fn count_in_parallel(words: [Text], count_one: concurrent fn(edit Revision, Text)) -> Revision {
  var root = Revision.new(), tasks = root.fork_many(64)
  tasks.parallel_each((at, edit task) => {
    for word in words[at * words.size / 64..(at + 1) * words.size / 64] {
      count_one(edit task, word)
    }
  })

  root.join_all(tasks)
  root
}

fn count_by_key(words: [Text]) -> Int {
  root = count_in_parallel(words, (edit task, word) => count.add(edit task, word, 1))
  count.entries(root).sum(((_, total)) => total)
}

fn count_by_hand(words: [Text]) -> Int {
  root = count_in_parallel(words, (edit task, word) => {
    Counter.new("count/{word}").add(edit task, 1)
    words_seen.add(edit task, word)
  })

  words_seen.get(root).keys().sum(word => Counter.new("count/{word}").get(root))
}

fn time_of<E>(title: Str, run: fn() -> Bool fails E) -> Duration fails E {
  start = Clock.monotonic()
  if not run() { panic("{title} gave a wrong result") }
  time = Clock.monotonic() - start
  Console.print("{title}: {time.ms()} ms")
  time
}

fn keys_are_no_slower() -> Bool {
  var rng = random.new(1)
  words = List.filled_by(1_000_000, _ => "word{rng.below(50_000)}")
  timing.passes_in_three_tries(() => {
    by_key = time_of("a million words by key", () => count_by_key(words) == words.size)
    by_hand = time_of("a million words by hand", () => count_by_hand(words) == words.size)
    by_key <= by_hand
  })
}

fn small_tasks_among_many_keys() -> Bool {
  var root = Revision.new()
  for at in 0..100_000 { count.add(edit root, "{at}", 1) }
  for at in 0..10_000 {
    var task = root.fork()
    count.add(edit task, "{at * 10}", 1)
    root.join(task)
  }

  count.entries(root).sum(((_, total)) => total) == 110_000
}

fn forget_among_many_keys() -> Bool {
  var root = Revision.new()
  for at in 0..100_000 { count.add(edit root, "{at}", 1) }
  for at in 100_000..110_000 {
    count.add(edit root, "{at}", 1)
    count.remove_key(edit root, "{at}")
    if count.forget_absent_keys(edit root) != 1 { return false }
  }

  count.key_count(root) == 100_000
}

fn report_and_remove(rounds: Size) -> Bool {
  var root = Revision.new(), workers = root.fork_many(8)
  for _ in 0..rounds {
    for edit worker in workers {
      count.add(edit worker, "k", 1)
      root.join(worker.fork())
    }

    if count.get(root, "k") != 8 { return false }
    count.remove_key(edit root, "k")
  }

  root.join_all(workers)
  not count.has_key(root, "k") and root.ancestry_size() == 0
}

fn swap_among_eight(kind: Kind, rounds: Size) -> Bool {
  var root = Revision.new(), peers = root.fork_many(8)
  for _ in 0..rounds {
    for edit peer in peers { kind.add_one(edit peer) }
    swap_forks(edit peers)
  }

  peers.all(peer => kind.has_total(peer, 8 * rounds))
}

const groups = KeyedSet<Text, Int>.new("groups")

// When a task is joined that only adds one of the old elements again, if there is one.
type Straggler = absent | first | last

fn replace_a_large_set(straggler: Straggler) -> Bool {
  var root = Revision.new()
  for element in 0..100_000 { groups.add(edit root, "k", element) }
  var tasks = root.fork_many(2000), expected = Set<Int>()
  for at, edit task in tasks {
    groups.remove_key(edit task, "k")
    groups.add(edit task, "k", -1 - at)
    expected.add(-1 - at)
  }

  if straggler != :absent {
    var task = root.fork()
    groups.add(edit task, "k", 7)
    expected.add(7)
    tasks.insert(if straggler == :first { 0 } else { tasks.size }, task)
  }

  root.join_all(tasks)
  groups.get(root, "k") == expected
}

fn main() -> u8 {
  times = [
    time_of("2,000 tasks that replace a large set", () => replace_a_large_set(:absent)),
    time_of("the same, after one that adds", () => replace_a_large_set(:first)),
    time_of("the same, before one that adds", () => replace_a_large_set(:last)),
    time_of("10,000 tasks among 100,000 keys", () => small_tasks_among_many_keys()),
    time_of("10,000 keys forgotten among 100,000", () => forget_among_many_keys()),
    time_of("2,000 rounds of reports and removals", () => report_and_remove(2000)),
    time_of(
      "16,000 tasks that report once",
      () => report_once_each(:counter_key, 16_000, :first_to_last),
    ),
    time_of("80 rounds of eight peers", () => swap_among_eight(:counter_key, 80)),
  ]

  if times.all(time => time < 5s) and keys_are_no_slower() { 0 } else { 1 }
}
