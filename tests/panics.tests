// Lets a test expect a panic, and carry on.

import runtime
import sim
import tasks

// Expects the action to panic, with a message that contains `words`.
pub fn expect_panic(words: Str, action: concurrent fn()) {
  sim.allow_panics(1)
  tasks.isolated(() => action()) catch _ {
    expect runtime.last_stop() is some(stop) and stop.message.contains(words)
    return
  }

  expect false
}
