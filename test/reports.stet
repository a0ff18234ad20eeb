// Checks that progress reports don't get slower as a run goes on. A test's clock is simulated, so
// this has to be a script.

import forkjoin { Counter, Revision }

const total = Counter.new("total")

fn two_workers_report_quickly() -> Bool {
  start = Clock.monotonic()
  var root = Revision.new()
  var workers = root.fork_many(2)
  for report in 0..64_000 {
    edit worker = workers[report % 2]
    total.add(edit worker, 1)
    root.join(worker.fork())
  }

  reported = total.get(root)
  root.join_all(workers)
  time = Clock.monotonic() - start
  Console.print("64,000 reports from two workers: {time.ms()} ms")
  reported == 64_000 and total.get(root) == 64_000 and root.ancestry_size() == 0 and time < 10s
}

fn main() -> u8 {
  if two_workers_report_quickly() { 0 } else { 1 }
}
