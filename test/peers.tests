// The script's times are noisy, so its limits are wide. These count the steps of smaller runs.

import /tests/work { expect_steady_steps, steps_of }

fn steps_to_gossip(count: Size, length: Size) -> Int {
  steps_of(() => {
    var rng = random.new(1), root = Revision.new(), peers = root.fork_many(count)
    for _ in 0..length { count_and_gossip(edit peers, edit rng) }
    expect finish(edit root, peers, count * length)
  })
}

// Each of twice as many joins brings twice as much news, which has come a little further.
test "twice as many peers that gossip don't take tens of times the steps" {
  set_time_limit(120s)
  expect steps_to_gossip(24, 30) < 10 * steps_to_gossip(12, 30)
}

fn join_through_a_helper(edit peer: Revision, take news: Revision) {
  var helper = peer.fork()
  helper.join(news)
  peer.join(helper)
}

fn steps_to_swap_through_helpers(length: Size) -> Int {
  var left = Revision.new(), right = left.fork()
  steps_of(
    () => for _ in 0..length {
      total.add(edit left, 1)
      total.add(edit right, 1)
      from_left = left.fork()
      join_through_a_helper(edit left, right.fork())
      join_through_a_helper(edit right, from_left)
    }
  )
}

test "peers keep their pace when short-lived helpers do their joining" {
  set_time_limit(120s)
  expect_steady_steps(25, length => steps_to_swap_through_helpers(length))
}

// What a peer does with a fork of its own in each round.
type Habit = works_alone | joins_a_subtask | abandons_an_attempt

// How a peer takes in news: by itself, through a helper, just before it hands over to a successor,
// or after trying it on a fork that it abandons.
type Joiner = peer | helper | successor | trial

fn Joiner.deliver(self, edit peer: Revision, take news: Revision) {
  match self {
    :peer => peer.join(news)
    :helper => join_through_a_helper(edit peer, news)
    :successor => {
      successor = peer.fork()
      peer.join(news)
      retired = replace(edit peer, successor)
      peer.join(retired)
    }
    :trial => {
      var trial = peer.fork()
      trial.join(news.fork())
      peer.abandon(trial)
      peer.join(news)
    }
  }
}

// In a round, each peer joins a fork of `sources` others.
data Network {
  sources: Int,
  keeps_its_sources: Bool,
  forks_at_once: Bool,
  keeps_records: Bool,
  habit: Habit,
  joiner: Joiner = :peer,
}

fn random_network(edit rng: random.Rng) -> Network {
  Network {
    sources: 1 + rng.below(3),
    keeps_its_sources: rng.below(3) == 0,
    forks_at_once: rng.below(2) == 0,
    keeps_records: rng.below(2) == 0,
    habit: Habit.all[rng.below(Habit.all.size)],
  }
}

fn Network.do_job(self, edit peer: Revision, job: Int) {
  total.add(edit peer, 1)
  if @keeps_records {
    log.append(edit peer, job)
    seen.add(edit peer, job)
  }

  match @habit {
    :works_alone => {}
    :joins_a_subtask => peer.join(peer.fork())
    :abandons_an_attempt => peer.abandon(peer.fork())
  }
}

fn Network.exchange(self, edit peers: List<Revision>, round: Int) {
  var rng = random.new(if @keeps_its_sources { 0 } else { round })
  var inboxes = List.filled_by(peers.size, _ => List<Revision>())
  for taker in 0..peers.size {
    for _ in 0..@sources {
      maker = (taker + 1 + rng.below(peers.size - 1)) % peers.size
      news = peers[maker].fork()
      if @forks_at_once {
        inboxes[taker].push(news)
      } else {
        @joiner.deliver(edit peers[taker], news)
      }
    }
  }

  for taker, inbox in take inboxes {
    for news in take inbox { @joiner.deliver(edit peers[taker], news) }
  }
}

// Every peer may have to hear of every job, so that's the work that a run's steps are divided by.
fn Network.steps_per_news(self, count: Size, length: Size) -> Int {
  jobs = count * length
  steps = steps_of(() => {
    var root = Revision.new(), peers = root.fork_many(count)
    for round in 0..length {
      for at, edit peer in peers { @do_job(edit peer, round * count + at) }
      @exchange(edit peers, round)
    }

    expect finish(edit root, peers, jobs)
    if @keeps_records { expect log.size(root) == jobs and seen.size(root) == jobs }
  })

  steps / (count * jobs)
}

// Among few peers, many joins have just one ancestor and much is forgotten. So the first limit is
// wider.
test "news costs a peer about the same among more peers, and in a longer run" {
  set_time_limit(120s)
  var rng = random.new(each(0..10))
  network = random_network(edit rng)
  small = network.steps_per_news(8, 20)
  expect network.steps_per_news(20, 20) < 3 * small
  expect network.steps_per_news(8, 160) < 2 * small
}

test "news costs about the same in a longer run, however soon the revision that joins it ends" {
  set_time_limit(120s)
  var rng = random.new(each(0..4))
  network = Network { ..random_network(edit rng), joiner: each(:helper, :successor, :trial) }
  expect network.steps_per_news(5, 160) < 2 * network.steps_per_news(5, 20)
}

// The root follows one peer, and looks at another's work on a fork that it then abandons.
fn steps_to_look_on(length: Size, hears_by_a_fork: Bool) -> Int {
  var root = Revision.new(), peers = root.fork_many(4)
  steps_of(
    () => for _ in 0..length {
      for edit peer in peers { peer.abandon(peer.fork()) }
      count_and_swap(edit peers)
      root.join(peers[0].fork())
      var view = root.fork()
      view.join(peers[1].fork())
      root.abandon(if hears_by_a_fork { view.fork() } else { view })
    }
  )
}

test "a root keeps its pace when only its abandoned forks have merged ancestors" {
  set_time_limit(120s)
  hears_by_a_fork = each(false, true)
  expect_steady_steps(25, length => steps_to_look_on(length, hears_by_a_fork))
}
