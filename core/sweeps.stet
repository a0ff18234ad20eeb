// Decides when a revision should look for lanes that nobody else has seen, and combine them.
//
// That only finds much between two rounds of tasks, which is when the fewest forks are open. And it
// has to cost little beside the writes that left those lanes, so it waits for enough of those.

pub type Schedule {
  // Counts the writes to lanes by this revision, and by those that it has joined or abandoned.
  writes: Int = 0,
  due_at: Int = 0,

  // If more forks stay open than ever before, that's taken for the new fewest once `patience` has
  // run out. It doubles each time, so that it comes to outlast any round.
  fewest_open: Int = Int.max_value(),
  waited: Int = 0,
  patience: Int = 1,
}

// A write pays for visiting this many lanes, and a snapshot or a variable takes this many writes.
const lanes_per_write = 2
const writes_per_visit = 8

pub fn Schedule.new() -> Schedule { Schedule {} }

pub fn Schedule.count_write(edit self) { @writes += 1 }

// Otherwise a line of short-lived revisions would never sweep, or would do so at each step.
pub fn Schedule.take_over(edit self, ended: Schedule) {
  @writes += ended.writes
  @due_at = max(@due_at, ended.due_at)
}

// Asked after each join or abandoning. A sweep has to visit that many snapshots and variables.
pub fn Schedule.is_due(edit self, open_forks: Int, visits: Int) -> Bool {
  if open_forks > @fewest_open {
    @waited += 1
    if @waited < @patience { return false }
    @patience *= 2
  }

  @fewest_open = open_forks
  @waited = 0
  @writes > @due_at + writes_per_visit * visits
}

// A new fork may start with many lanes, and hasn't paid for visiting those.
pub fn Schedule.most_lanes(self) -> Int { lanes_per_write * @writes }

pub fn Schedule.put_off(edit self, lanes_visited: Int) {
  @due_at = @writes + lanes_visited / lanes_per_write
}
