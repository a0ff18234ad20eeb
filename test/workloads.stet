// The work that more than one of the scripts in this folder runs.

import forkjoin { Counter, CustomVariable, KeyedCounter, KeyedCustom, Report, Revision }
import random
import /tests/merges { add_both }

// The kinds of place that a task can add 1 to. Each has a variable that's named after it.
pub type Kind = counter | custom | counter_key | custom_key

const counter = Counter.new(Kind.counter.name)
const custom = CustomVariable<Int>.new(Kind.custom.name, 0, add_both)
const keyed_counter = KeyedCounter<Int>.new(Kind.counter_key.name)
const keyed_custom = KeyedCustom<Int, Int>.new(Kind.custom_key.name, 0, add_both)

pub fn Kind.add_one(self, edit revision: Revision) {
  match self {
    :counter => counter.add(edit revision, 1)
    :custom => custom.update(edit revision, (edit sum) => { sum += 1 })
    :counter_key => keyed_counter.add(edit revision, 0, 1)
    :custom_key => keyed_custom.update(edit revision, 0, (edit sum) => { sum += 1 })
  }
}

// This kind has the total, and the others have nothing.
pub fn Kind.has_total(self, revision: Revision, total: Int) -> Bool {
  Kind.all.all(kind => kind.total(revision) == if kind == self { total } else { 0 })
}

fn Kind.total(self, revision: Revision) -> Int {
  match self {
    :counter => counter.get(revision)
    :custom => custom.get(revision)
    :counter_key => keyed_counter.get(revision, 0)
    :custom_key => keyed_custom.get(revision, 0)
  }
}

pub type Order = first_to_last | last_to_first | shuffled

pub fn Order.arrange<T: Owned>(self, edit items: List<T>, edit rng: random.Rng) {
  match self {
    :first_to_last => {}
    :last_to_first => items.reverse()
    :shuffled => rng.shuffle(edit items)
  }
}

// Each task adds 1, reports and adds 1 more. Returns whether the results were right.
pub fn report_once_each(kind: Kind, count: Size, joining_order: Order) -> Bool {
  var rng = random.new(count), root = Revision.new(), tasks = root.fork_many(count)
  for edit task in tasks {
    kind.add_one(edit task)
    root.join(task.fork())
    kind.add_one(edit task)
  }

  has_each_report = kind.has_total(root, count)
  joining_order.arrange(edit tasks, edit rng)
  root.join_all(tasks).all(report => report == Report { merged: [kind.name], adopted: [] })
    and has_each_report
    and kind.has_total(root, 2 * count)
    and root.ancestry_size() == 0
}

// Each makes a fork for every other, and only then does each join those that it was given.
pub fn swap_forks(edit peers: List<Revision>) {
  var inboxes = List.filled_by(peers.size, _ => List<Revision>())
  for maker, edit peer in peers {
    for taker, edit inbox in inboxes {
      if taker != maker { inbox.push(peer.fork()) }
    }
  }

  for taker, inbox in take inboxes { peers[taker].join_all(inbox) }
}
