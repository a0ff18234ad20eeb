// Judges real times, for the scripts in this folder.

// A busy machine can spoil one measurement, so a comparison of times gets three tries.
pub fn passes_in_three_tries<E>(comparison: fn() -> Bool fails E) -> Bool fails E {
  for _ in 0..3 {
    if comparison() { return true }
  }

  false
}

// 16 times the steps would take 256 times as long if each cost as much as the run so far. Larger
// runs also miss the processor's cache, so `limit` has to be well over 16.
pub fn keeps_its_pace<E>(
  title: Str,
  steps: Size,
  limit: Int,
  time: fn(Size) -> Duration fails E,
) -> Bool fails E {
  var short = time(steps / 16)
  is_steady = passes_in_three_tries(() => {
    short = min(short, time(steps / 16))
    long = time(steps)
    Console.print("{short.ms()} ms, and then {long.ms()} ms: {title}")
    long < short * limit
  })

  if not is_steady { Console.print("this keeps getting slower: {title}") }
  is_steady
}
