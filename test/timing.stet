// Judges real times, for the scripts in this folder.

// 16 times the steps would take 256 times as long if each cost as much as the run so far. Larger
// runs also miss the processor's cache, so `limit` has to be well over 16. A busy machine can spoil
// one measurement, so there are three tries.
pub fn keeps_its_pace<E>(
  title: Str,
  steps: Size,
  limit: Int,
  time: fn(Size) -> Duration fails E,
) -> Bool fails E {
  var short = time(steps / 16)
  for _ in 0..3 {
    short = min(short, time(steps / 16))
    long = time(steps)
    Console.print("{short.ms()} ms, and then {long.ms()} ms: {title}")
    if long < short * limit { return true }
  }

  Console.print("this keeps getting slower: {title}")
  false
}
