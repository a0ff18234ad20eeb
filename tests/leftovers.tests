// Repeats drawn rounds of work, and expects that finished rounds leave no ancestry behind, whoever
// joined or abandoned whom.

import forkjoin { Revision }
import random

type Ending = join | abandon

// A move's numbers choose among the revisions that are alive.
type Move = fork(Int) | end(Ending, Int, Int) | send_fork(Ending, Int, Int) | swap(Ending, Int, Int)

const rounds = 100

fn end(edit revision: Revision, ending: Ending, take other: Revision) {
  match ending {
    :join => revision.join(other)
    :abandon => revision.abandon(other)
  }
}

fn play(edit alive: List<Revision>, move: Move) {
  size = alive.size
  match move {
    :fork(who) => {
      child = alive[who % size].fork()
      alive.push(child)
    }
    :end(ending, who, whom) => if size > 1 {
      other = alive.remove(whom % size)
      end(edit alive[who % (size - 1)], ending, other)
    }
    :send_fork(ending, who, whom) => {
      other = alive[whom % size].fork()
      end(edit alive[who % size], ending, other)
    }
    :swap(ending, one, other) => {
      from_one = alive[one % size].fork()
      from_other = alive[other % size].fork()
      end(edit alive[one % size], ending, from_other)
      end(edit alive[other % size], ending, from_one)
    }
  }
}

fn random_move(edit rng: random.Rng) -> Move {
  (ending, who, whom) = (Ending.all[rng.below(2)], rng.below(60), rng.below(60))
  match rng.below(6) {
    0..=2 => :fork(who)
    3 => :end(ending, who, whom)
    4 => :send_fork(ending, who, whom)
    else => :swap(ending, who, whom)
  }
}

// A round starts with one revision, and ends with one, which may be any of those that it made.
fn random_round(edit rng: random.Rng) -> List<Move> {
  moves = List.filled_by(1 + rng.below(8), _ => random_move(edit rng))
  moves + moves.map(_ => Move.end(Ending.all[rng.below(2)], rng.below(60), rng.below(60)))
}

test "the revision that's left keeps no snapshots" (seed: Int) {
  var rng = random.new(seed), alive = List.filled_by(1, _ => Revision.new())
  for _ in 0..10 {
    for move in random_round(edit rng) { play(edit alive, move) }
    expect alive.size == 1 and alive[0].ancestry_size() == 0
  }
}

fn play_beside_bystanders(seed: Int) {
  var rng = random.new(seed), alive = List.filled_by(1, _ => Revision.new())
  bystanders = alive[0].fork_many(1 + rng.below(8))
  round = random_round(edit rng)
  for _ in 0..rounds {
    for move in round { play(edit alive, move) }

    // Shortening may wait for a while, but not for a time that grows with the rounds.
    expect alive[0].ancestry_size() <= 2 * (bystanders.size + round.size)
  }

  alive[0].shorten()
  expect alive[0].ancestry_size() == bystanders.size
  alive[0].join_all(bystanders)
  expect alive[0].ancestry_size() == 0
}

test "tasks that take no part don't keep the snapshots of finished rounds" (seed: Int) {
  set_time_limit(120s)
  play_beside_bystanders(seed)
}

test "a round that links one fork by two paths doesn't multiply its links" {
  play_beside_bystanders(-9)
}

test "peers that stay alive and abandon each other's forks don't grow" (seed: Int) {
  set_time_limit(120s)
  var rng = random.new(seed), peers = List.filled_by(1, _ => Revision.new())
  for at in 0..2 { play(edit peers, :fork(rng.below(at + 1))) }

  // Everyone hears from everyone in each round, and the first peer also joins one's changes.
  round: List<Move> = [
    :swap(:abandon, 0, 1),
    :swap(:abandon, rng.below(2), 2),
    :send_fork(:join, 0, rng.below(3)),
    :send_fork(:abandon, rng.below(3), rng.below(3)),
  ]

  for _ in 0..rounds {
    for move in round { play(edit peers, move) }
    expect peers.all(peer => peer.ancestry_size() <= 30)
  }
}
