// The contents of an append-only list.
//
// Items are grouped in runs. A run is what one revision appended with no fork or join in between,
// so every other revision has all of a run or none of it, and a join moves runs without copying
// them.

import ./fingerprints { Fingerprint }
import ./trie { Fingerprinted, Trie }

// `position` is among this list's runs. Another revision may have the same run at another position.
type Run { id: Fingerprint, position: Int, size: Int, items: Frozen<List<u8>> }

Run is Fingerprinted {
  fn fingerprint(self) -> Fingerprint { @id }
}

pub type Items { runs: Trie<Fingerprint, Run>, pub readonly size: Int }

pub fn Items.new() -> Items { Items { runs: Trie.new(), size: 0 } }

// `run_id` must be new after each fork and each join.
pub fn Items.append(edit self, run_id: Fingerprint, item: [u8]) {
  position = @runs.size()
  @runs.update(run_id, (edit held) => {
    var run = held.take() else Run { id: run_id, position, size: 0, items: Frozen.of([]) }
    run.items.edit_value((edit items) => items.extend(item))
    run.size += 1
    held = run
  })

  @size += 1
}

// Appends the items that `theirs` has and `base` lacks, in their order.
pub fn Items.join(edit self, theirs: Items, base: Items) {
  var added = List<Run>()
  for change in base.runs.changes(theirs.runs) {
    added.push(change.after else panic("a list has every item that its ancestor has"))
  }

  added.sort_by_int(run => run.position)
  for run in added {
    @runs.put(run.id, Run { ..run, position: @runs.size() })
    @size += run.size
  }
}

// Visits each run in order, as its items' bytes laid end to end.
pub fn Items.each_run(self, visit: fn([u8])) {
  var runs = @runs.entries()
  runs.sort_by_int(run => run.item.position)
  for run in runs { visit(run.item.items.value) }
}
