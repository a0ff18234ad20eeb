// Measures work by the test runner's count of steps, which includes copying and comparing. Unlike a
// time, it doesn't depend on the machine or its load. Stet may drop this metric in a later version.

import runtime

pub fn steps_of<E>(work: fn() fails E) -> Int fails E {
  start = steps_so_far()
  work()
  steps_so_far() - start
}

fn steps_so_far() -> Int {
  runtime.read(:test_steps) else panic("a test counts its steps")
}
