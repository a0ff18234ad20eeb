// Lanes are only combined under a key that has many, which the short runs against the full model
// never reach. So this has long runs, and a model of just one counter's keys.

import forkjoin { KeyedCounter, KeyedCustom, Revision }
import random
import ./merges { add_both }

const count = KeyedCounter<Int>.new("count")
const key_count = 2

// Each add has a number of its own, which is also its amount and decides its key.
type Twin { real: Revision, seen: Set<Int> = Set(), undone: Set<Int> = Set() }

fn Twin.new() -> Twin { Twin { real: Revision.new() } }

fn Twin.fork(edit self) -> Twin { Twin { real: @real.fork(), seen: @seen, undone: @undone } }

fn Twin.add(edit self, number: Int) {
  count.add(edit @real, number % key_count, number)
  @seen.add(number)
}

fn Twin.remove(edit self, key: Int) {
  count.remove_key(edit @real, key)
  @undone.add_all(@seen.filter(number => number % key_count == key))
}

fn Twin.join(edit self, take other: Twin) {
  @seen.add_all(other.seen)
  @undone.add_all(other.undone)
  @real.join(take other.real)
  @expect_agreement()
}

fn Twin.abandon(edit self, take other: Twin) {
  @real.abandon(take other.real)
  @expect_agreement()
}

fn Twin.expect_agreement(self) {
  for key in 0..key_count {
    standing = @seen.filter(number => number % key_count == key and not @undone.has(number))
    expect count.get(@real, key) == standing.keys().sum()
    expect count.has_key(@real, key) == not standing.is_empty()
  }
}

// Many tasks report, so each leaves lanes. A few stay alive, having seen some of those.
fn crowd(edit boss: Twin, edit next_number: Int, edit rng: random.Rng) -> List<Twin> {
  var tasks = List<Twin>(), stragglers = List<Twin>()
  for _ in 0..10 + rng.below(15) {
    var task = if rng.below(2) == 0 { Twin.new() } else { boss.fork() }
    for _ in 0..1 + rng.below(6) {
      next_number += 1
      task.add(next_number)
    }

    boss.join(task.fork())
    if rng.below(25) == 0 { stragglers.push(task.fork()) }
    tasks.push(task)
  }

  rng.shuffle(edit tasks)
  for task in take tasks {
    if rng.below(5) == 0 { boss.abandon(task) } else { boss.join(task) }
  }

  stragglers
}

test "a removal undoes just what it had seen, while crowds of tasks come and go" {
  set_time_limit(120s)
  var rng = random.new(each(0..40)), twins: List<Twin> = [Twin.new()], next_number = 0
  for _ in 0..40 {
    at = rng.below(twins.size)
    match rng.below(8) {
      0..=2 => {
        stragglers =
          crowd(edit twins[if rng.below(3) == 0 { at } else { 0 }], edit next_number, edit rng)
        twins.append(stragglers)
      }
      3 => twins[at].remove(rng.below(key_count))
      4 => {
        observer = twins[at].fork()
        twins.push(observer)
      }
      else => {
        news = if twins.size > 1 and rng.below(3) > 0 { twins.remove(at) } else { twins[at].fork() }
        edit taker = twins[rng.below(twins.size)]
        if rng.below(4) == 0 { taker.abandon(news) } else { taker.join(news) }
      }
    }
  }

  var last = twins.remove(0)
  for twin in take twins { last.join(twin) }
}

test "each observer undoes just the batches that it saw, and a custom key's value is kept whole" {
  tally = KeyedCustom<Int, Int>.new("tally", 0, add_both)
  var root = Revision.new(), observers = List<Revision>()
  for number in 1..=200 {
    var batch = Revision.new()
    count.add(edit batch, 0, 1)
    tally.update(edit batch, 0, (edit sum) => { sum += 1 })
    root.join(batch.fork())
    root.join(batch)
    if number is 50 | 200 { observers.push(root.fork()) }
  }

  for edit observer in observers {
    count.remove_key(edit observer, 0)
    tally.remove_key(edit observer, 0)
  }

  root.join(observers.remove(0))
  expect count.get(root, 0) == 150 and tally.get(root, 0) == 200
  root.join(observers.remove(0))
  expect not count.has_key(root, 0) and not tally.has_key(root, 0)
}
