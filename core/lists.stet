// The contents of an append-only list.
//
// Items are grouped in runs. A run is what one revision appended with no fork or join in between,
// so every other revision has all of a run or none of it, and a join moves runs without copying
// them.

import ./fingerprints { Fingerprint }
import ./trie { Fingerprinted, Found, Trie }

// `position` is among this list's runs. Another revision may have the same run at another position.
type Run { id: Fingerprint, position: Int, size: Int, items: Frozen<List<u8>> }

Run is Fingerprinted {
  fn fingerprint(self) -> Fingerprint { @id }
}

pub type Items { runs: Trie<Fingerprint, Run>, pub readonly size: Int }
  claim are_numbered(@runs)

// Each run is under its own id, and has a position of its own.
spec fn are_numbered(runs: Trie<Fingerprint, Run>) -> Bool {
  opaque
  every id: Fingerprint {
    if runs.at(id) is some(run) {
      run.id == id
        and run.position < runs.size()
        and every other: Fingerprint { other == id or runs.at(other)?.position != run.position }
    }
  }
}

pub fn Items.new() -> Items { Items { runs: Trie.new(), size: 0 } }

// `run_id` must be new after each fork and each join.
pub fn Items.append(edit self, run_id: Fingerprint, item: [u8]) {
  claim @bytes_of(run_id) == (old self).bytes_of(run_id) + item and @size == old @size + 1
  claim every id: Fingerprint { id == run_id or identical(@runs.at(id), (old @runs).at(id)) }
  claim @position_of(run_id) == ((old @runs).at(run_id)?.position else (old @runs).size())

  position = @runs.size()
  @runs.update(run_id, (edit held) => {
    var run = held.take() else Run { id: run_id, position, size: 0, items: Frozen.of([]) }
    run.items.edit_value((edit items) => items.extend(item))
    run.size += 1
    held = run
  })

  @size += 1
}

spec fn Items.bytes_of(self, id: Fingerprint) -> [u8] {
  if @runs.at(id) is some(run) { run.items.value } else { [] }
}

spec fn Items.position_of(self, id: Fingerprint) -> Int { @runs.at(id)?.position else -1 }

// Appends the items that `theirs` has and `base` lacks, in their order.
pub fn Items.join(edit self, theirs: Items, base: Items) {
  claim @is_join_of(base, old self, theirs)

  @add_runs(theirs.runs_since(base))
}

// This side's runs stay as they were. Each run that's new on their side comes after those, and the
// new ones keep their order.
pub spec fn Items.is_join_of(self, base: Items, mine: Items, theirs: Items) -> Bool {
  opaque
  every id: Fingerprint {
    if theirs.is_new(id, base) {
      mine.runs.at(id) is none
        and @runs.at(id) is not none
        and @bytes_of(id) == theirs.bytes_of(id)
        and @position_of(id) >= mine.runs.size()
        and every later: Fingerprint {
          if theirs.is_new(later, base) and theirs.position_of(id) < theirs.position_of(later) {
            @position_of(id) < @position_of(later)
          }
        }
    } else {
      identical(@runs.at(id), mine.runs.at(id))
    }
  }
}

spec fn Items.is_new(self, id: Fingerprint, base: Items) -> Bool {
  base.runs.shows_change(@runs, id)
}

fn Items.runs_since(self, base: Items) -> List<Run> {
  claim every run in result { identical(@runs.at(run.id), run) }
  claim every id: Fingerprint { result.count(run => run.id == id) == Int(@is_new(id, base)) }
  claim are_in_order(result)

  var runs = List<Run>()
  changes = base.runs.changes(@runs)
  for done, change in changes {
    invariant every id: Fingerprint {
      runs.count(run => run.id == id) == trie.times_listed(changes[..done], id)
    }

    runs.push(change.after else panic("a list has every item that its ancestor has"))
  }

  runs.sort_by_int(run => run.position)
  runs
}

spec fn are_in_order(runs: [Run]) -> Bool {
  every later in 0..runs.size {
    every at in 0..later { runs[at].position <= runs[later].position }
  }
}

fn Items.add_runs(edit self, added: [Run]) {
  claim every at, run in added {
    (old @runs).at(run.id) is none and @has_run(run, (old @runs).size() + at)
  }

  claim every id: Fingerprint {
    added.any(run => run.id == id) or identical(@runs.at(id), (old @runs).at(id))
  }

  claim @size == old @size + added.sum(run => run.size)

  for done, run in added {
    invariant @runs.size() == (old @runs).size() + done

    invariant every id: Fingerprint {
      added[..done].any(earlier => earlier.id == id) or identical(@runs.at(id), (old @runs).at(id))
    }

    @add_run(run)
  }
}

// Only a wrong ancestor could bring a run twice, and carrying on would miscount the items.
fn Items.add_run(edit self, run: Run) {
  claim (old @runs).at(run.id) is none and @has_run(run, (old @runs).size())
  claim every id: Fingerprint { id == run.id or identical(@runs.at(id), (old @runs).at(id)) }
  claim @runs.size() == (old @runs).size() + 1 and @size == old @size + run.size

  position = @runs.size()
  @runs.update(run.id, (edit held) => {
    if held is not none { panic("an ancestor has every item that both sides have") }
    held = Run { ..run, position }
  })

  @size += run.size
}

spec fn Items.has_run(self, run: Run, position: Int) -> Bool {
  @runs.at(run.id) is some(held)
    and held.position == position
    and held.size == run.size
    and held.items.value == run.items.value
}

// Visits each run in order, as its items' bytes laid end to end.
pub fn Items.each_run(self, visit: fn([u8])) {
  for run in @runs_in_order() { visit(run.item.items.value) }
}

fn Items.runs_in_order(self) -> List<Found<Fingerprint, Run>> {
  claim every run in result { identical(@runs.at(run.key), run.item) }
  claim every id: Fingerprint {
    trie.times_found(result, id) == Int(@runs.at(id) is not none)
  }

  claim every at in 1..result.size { result[at - 1].item.position <= result[at].item.position }

  var runs = @runs.entries()
  runs.sort_by_int(run => run.item.position)
  runs
}
