// The script's times are noisy, so its limits are wide. These count the steps of smaller runs.

import /tests/work { steps_of }

fn steps_to_gossip(count: Size, length: Size) -> Int {
  steps_of(() => {
    var rng = random.new(1), root = Revision.new(), peers = root.fork_many(count)
    for _ in 0..length { count_and_gossip(edit peers, edit rng) }
    expect finish(edit root, peers, count * length)
  })
}

// Each of twice as many joins brings twice as much news, which has come a little further.
test "twice as many peers that gossip don't take tens of times the steps" {
  set_time_limit(120s)
  expect steps_to_gossip(24, 30) < 10 * steps_to_gossip(12, 30)
}
