import random

// Each trail is an earlier one with a few changes, so they share most of their parts.
fn random_trails(edit rng: random.Rng) -> List<Trail> {
  forks = List.filled_by(1 + rng.below(100), at => fingerprints.zero.derived(u64(at)))
  var trails = [Trail.new()].list()
  for _ in 0..1 + rng.below(127) {
    var trail = copy trails[rng.below(trails.size)]
    for _ in 0..rng.below(20) {
      fork = forks[rng.below(forks.size)]
      if rng.below(8) == 0 { trail.forget(fork) } else { trail.pass(fork, Side.all[rng.below(2)]) }
    }

    trails.push(trail)
  }

  rng.shuffle(edit trails)
  trails
}

test "searching many trails finds the meeting points that looking at each one does" (seed: Int) {
  var rng = random.new(seed)
  trails = random_trails(edit rng)
  expect meeting_points_by_search(trails).map(forks => (Set.of(forks), forks.size))
    == meeting_points_by_lookup(trails).map(forks => (Set.of(forks), forks.size))
}
