// Measures work by the test runner's count of steps, which includes copying and comparing. Unlike a
// time, it doesn't depend on the machine or its load. Stet may drop this metric in a later version.

import runtime

pub fn steps_of<E>(work: fn() fails E) -> Int fails E {
  start = steps_so_far()
  work()
  steps_so_far() - start
}

const usual_growth = 16

// Expects a run that's `growth` times the size to take under twice the steps for each unit of size.
pub fn expect_steady_pace<E>(size: Size, run: fn(Size) fails E, growth: Size = usual_growth)
    fails E {
  expect_steady_steps(size, tried => steps_of(() => run(tried)), growth)
}

// The same limit, for a run that returns the steps of the part that matters.
pub fn expect_steady_steps<E>(
  size: Size,
  steps_at: fn(Size) -> Int fails E,
  growth: Size = usual_growth,
) fails E {
  expect steps_at(growth * size) < 2 * growth * steps_at(size)
}

fn steps_so_far() -> Int {
  runtime.read(:test_steps) else panic("a test counts its steps")
}
