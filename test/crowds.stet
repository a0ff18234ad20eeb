// Checks that progress reports don't get slower as more tasks make them.

import forkjoin { Counter, CustomVariable, KeyedCustom, Report, Revision }
import random
import /tests/merges { add_both }

const total = Counter.new("c")

type Order = first_to_last | last_to_first | shuffled

fn Order.arrange<T: Owned>(self, edit items: List<T>, edit rng: random.Rng) {
  match self {
    :first_to_last => {}
    :last_to_first => items.reverse()
    :shuffled => rng.shuffle(edit items)
  }
}

fn report_once_each(count: Size, joining_order: Order) -> Bool {
  var rng = random.new(count), root = Revision.new(), tasks = root.fork_many(count)
  for edit task in tasks {
    total.add(edit task, 1)
    root.join(task.fork())
    total.add(edit task, 1)
  }

  reported = total.get(root)
  joining_order.arrange(edit tasks, edit rng)
  root.join_all(tasks).all(report => report == Report { merged: ["c"], adopted: [] })
    and reported == count
    and total.get(root) == 2 * count
    and root.ancestry_size() == 0
}

fn report_quickly(joining_order: Order) -> Bool {
  start = Clock.monotonic()
  is_right = report_once_each(16_000, joining_order)
  time = Clock.monotonic() - start
  Console.print("16,000 tasks that report once, joined {joining_order}: {time.ms()} ms")
  is_right and time < 5s
}

const tally = CustomVariable<Int>.new("tally", 0, add_both)
const tallies = KeyedCustom<Int, Int>.new("tallies", 0, add_both)

type Kind = counter | custom | custom_key

fn Kind.add_one(self, edit revision: Revision) {
  match self {
    :counter => total.add(edit revision, 1)
    :custom => tally.update(edit revision, (edit sum) => { sum += 1 })
    :custom_key => tallies.update(edit revision, 0, (edit sum) => { sum += 1 })
  }
}

fn sum_of_all_kinds(revision: Revision) -> Int {
  total.get(revision) + tally.get(revision) + tallies.get(revision, 0)
}

// Each report is a latest common ancestor of the last join.
fn time_with_a_monitor(kind: Kind, count: Size) -> Duration {
  start = Clock.monotonic()
  var root = Revision.new(), monitor = root.fork(), tasks = root.fork_many(count)
  for edit task in tasks {
    kind.add_one(edit task)
    monitor.join(task.fork())
    kind.add_one(edit task)
  }

  root.join_all(tasks)
  kind.add_one(edit monitor)
  root.join(monitor)
  if sum_of_all_kinds(root) != 2 * count + 1 { panic("each addition counts once") }
  Clock.monotonic() - start
}

// A busy machine can spoil one measurement, so there are three tries.
fn keeps_up_with_a_counter(kind: Kind) -> Bool {
  for _ in 0..3 {
    (usual, time) = (time_with_a_monitor(:counter, 64_000), time_with_a_monitor(kind, 64_000))
    Console.print(
      "64,000 tasks and a monitor: {usual.ms()} ms for a counter, {time.ms()} for {kind}"
    )
    if time < usual * 3 { return true }
  }

  false
}

fn main() -> u8 {
  is_quick = Order.all.all(order => report_quickly(order))
    and keeps_up_with_a_counter(:custom)
    and keeps_up_with_a_counter(:custom_key)
  if is_quick { 0 } else { 1 }
}
