// A counter for the tests that are about forks and joins, and not about any kind of variable.

import forkjoin { Counter, Revision }

pub const total = Counter.new("total")

pub fn fork_and_add(edit parent: Revision, amount: Int) -> Revision {
  var child = parent.fork()
  total.add(edit child, amount)
  child
}
