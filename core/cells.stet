// What a revision holds for each variable that it or an ancestor has written.

import ./fingerprints { Fingerprint }
import ./trie { Fingerprinted, Trie }

pub type Policy = counter

pub data Declaration { name: Text, policy: Policy }

// A total is wider than any amount, so that no order of joins can overflow on the way to its
// answer.
pub type Content = total(i128)

// `writes` is the sum of a fingerprint for each write that the cell includes.
type Cell { declaration: Frozen<Declaration>, writes: Fingerprint, content: Content }

Cell is Fingerprinted {
  fn fingerprint(self) -> Fingerprint { @writes }
}

pub type Cells { by_name: Trie<Text, Cell> }

pub fn Cells.new() -> Cells { Cells { by_name: Trie.new() } }

// Returns none if the variable has never been written.
pub fn Cells.content(self, declaration: Declaration) -> read Content? {
  from self

  (try @by_name.get(declaration.name)).content
}

// Records a write, whose `id` must be new.
pub fn Cells.write(
  edit self,
  declaration: Declaration,
  id: Fingerprint,
  change: nonblocking fn(edit Content),
) {
  @by_name.update(declaration.name, (edit held) => {
    var cell = held.take() else Cell.unwritten(Frozen.of(declaration))
    cell.writes = cell.writes.plus(id)
    change(edit cell.content)
    held = cell
  })
}

fn Cell.unwritten(take declaration: Frozen<Declaration>) -> Cell {
  content: Content = match declaration.policy {
    :counter => :total(0)
  }

  Cell { declaration, writes: fingerprints.zero, content }
}

// A declaration's policy decides which kind of content its cell has.
pub fn Content.as_total(self) -> edit i128 {
  :total(total) = edit self
  total
}
