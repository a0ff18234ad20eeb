// Checks the time and memory that peers take when they join each other's forks.

import forkjoin { Counter, ListVariable, Revision, SetVariable }
import random
import runtime
import ./workloads { swap_forks }

const total = Counter.new("c")
const log = ListVariable<Int>.new("l")
const seen = SetVariable<Int>.new("s")

fn count_and_swap(edit peers: List<Revision>) {
  for edit peer in peers { total.add(edit peer, 1) }
  swap_forks(edit peers)
}

fn record_and_swap(edit peers: List<Revision>) {
  for at, edit peer in peers {
    log.append(edit peer, at + 1)
    seen.add(edit peer, at + 1)
  }

  count_and_swap(edit peers)
}

// Each in turn joins a new fork of one other.
fn count_and_gossip(edit peers: List<Revision>, edit rng: random.Rng) {
  for edit peer in peers { total.add(edit peer, 1) }
  for taker in 0..peers.size {
    maker = (taker + 1 + rng.below(peers.size - 1)) % peers.size
    news = peers[maker].fork()
    peers[taker].join(news)
  }
}

const rounds = 40

// Runs the rounds within the limits on time and memory, and returns the peers.
fn run_cheaply(
  title: Str,
  take peers: List<Revision>,
  round: fn(edit List<Revision>),
) -> List<Revision> {
  start = Clock.monotonic()
  for _ in 0..rounds {
    round(edit peers)
    if Clock.monotonic() - start >= 10s { panic("{title} took too long") }
    if megabytes_in_use() >= 1000 { panic("{title} took too much memory") }
  }

  Console.print("{title}: {(Clock.monotonic() - start).ms()} ms, {megabytes_in_use()} MB")
  peers
}

fn megabytes_in_use() -> Int {
  (runtime.read(:resident) else panic("a native program knows its memory")) / 1_000_000
}

fn finish(edit root: Revision, take peers: List<Revision>, additions: Int) -> Bool {
  root.join_all(peers)
  total.get(root) == additions and root.ancestry_size() == 0
}

fn sixteen_count() -> Bool {
  var root = Revision.new()
  peers = run_cheaply("16 peers that count", root.fork_many(16), count_and_swap)
  peers.all(peer => total.get(peer) == 640) and finish(edit root, peers, 640)
}

fn sixteen_keep_records() -> Bool {
  var root = Revision.new()
  peers = run_cheaply("16 peers that keep records", root.fork_many(16), record_and_swap)
  numbers = List.filled_by(16, at => at + 1)
  third_first = [3].list() + numbers.filter(number => number != 3)
  log.get(peers[2]) == List.filled_by(640, at => third_first[at % 16])
    and seen.get(peers[2]) == Set.of(numbers)
    and finish(edit root, peers, 640)
    and log.get(root) == List.filled_by(640, at => numbers[at % 16])
}

fn thirty_two_gossip() -> Bool {
  var rng = random.new(1), root = Revision.new()
  peers = run_cheaply(
    "32 peers that gossip",
    root.fork_many(32),
    (edit all) => count_and_gossip(edit all, edit rng),
  )
  finish(edit root, peers, 1280)
}

fn main() -> u8 {
  if sixteen_count() and sixteen_keep_records() and thirty_two_gossip() { 0 } else { 1 }
}
