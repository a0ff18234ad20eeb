// Frees what's kept for a variable's absent keys.

part of cells

// Forgets the variable's absent keys that none of the snapshots has written, and returns how many.
// This isn't a write, and the variable still counts as written.
pub fn Cells.forget_absent_keys(edit self, name: Text, snapshots: [Cells]) -> Int {
  claim @have_only_forgotten(old self, name, result)

  var cell = copy @by_name.get(name) else return 0
  count = cell.content.as_keys().forget_absent(snapshots.map(cells => cells.keys_of(name)))
  @by_name.put(name, cell)
  count
}

// The variable has lost just `count` absent keys, and has the writes and the declaration that it
// had. No other variable has changed.
pub spec fn Cells.have_only_forgotten(self, before: Cells, name: Text, count: Int) -> Bool {
  @keys_at(name).have_only_forgotten(before.keys_at(name), count)
    and @at(name)?.writes == before.at(name)?.writes
    and identical(@at(name)?.declaration, before.at(name)?.declaration)
    and every other: Text { other == name or identical(@at(other), before.at(other)) }
}
