// Checks that progress reports don't get slower as more tasks make them.

import forkjoin { Counter, Report, Revision }
import random

const total = Counter.new("c")

type Order = first_to_last | last_to_first | shuffled

fn Order.arrange<T: Owned>(self, edit items: List<T>, edit rng: random.Rng) {
  match self {
    :first_to_last => {}
    :last_to_first => items.reverse()
    :shuffled => rng.shuffle(edit items)
  }
}

fn report_once_each(count: Size, joining_order: Order) -> Bool {
  var rng = random.new(count), root = Revision.new(), tasks = root.fork_many(count)
  for edit task in tasks {
    total.add(edit task, 1)
    root.join(task.fork())
    total.add(edit task, 1)
  }

  reported = total.get(root)
  joining_order.arrange(edit tasks, edit rng)
  root.join_all(tasks).all(report => report == Report { merged: ["c"], adopted: [] })
    and reported == count
    and total.get(root) == 2 * count
    and root.ancestry_size() == 0
}

fn report_quickly(joining_order: Order) -> Bool {
  start = Clock.monotonic()
  is_right = report_once_each(16_000, joining_order)
  time = Clock.monotonic() - start
  Console.print("16,000 tasks that report once, joined {joining_order}: {time.ms()} ms")
  is_right and time < 5s
}

fn main() -> u8 {
  if Order.all.all(order => report_quickly(order)) { 0 } else { 1 }
}
