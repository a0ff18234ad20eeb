// Checks that progress reports don't get slower as more tasks make them.

import forkjoin { Revision }
import ./timing
import ./workloads { Kind, Order, report_once_each }

fn report_quickly(joining_order: Order) -> Bool {
  start = Clock.monotonic()
  is_right = report_once_each(:counter, 16_000, joining_order)
  time = Clock.monotonic() - start
  Console.print("16,000 tasks that report once, joined {joining_order}: {time.ms()} ms")
  is_right and time < 5s
}

// Each report is a latest common ancestor of the last join.
fn time_with_a_monitor(kind: Kind, count: Size) -> Duration {
  start = Clock.monotonic()
  var root = Revision.new(), monitor = root.fork(), tasks = root.fork_many(count)
  for edit task in tasks {
    kind.add_one(edit task)
    monitor.join(task.fork())
    kind.add_one(edit task)
  }

  root.join_all(tasks)
  kind.add_one(edit monitor)
  root.join(monitor)
  if not kind.has_total(root, 2 * count + 1) { panic("each addition counts once") }
  Clock.monotonic() - start
}

fn keeps_up_with_a_counter(kind: Kind) -> Bool {
  timing.passes_in_three_tries(() => {
    (usual, time) = (time_with_a_monitor(:counter, 64_000), time_with_a_monitor(kind, 64_000))
    Console.print(
      "64,000 tasks and a monitor: {usual.ms()} ms for a counter, {time.ms()} for {kind}"
    )
    time < usual * 3
  })
}

fn main() -> u8 {
  is_quick = Order.all.all(order => report_quickly(order))
    and keeps_up_with_a_counter(:custom)
    and keeps_up_with_a_counter(:custom_key)
  if is_quick { 0 } else { 1 }
}
