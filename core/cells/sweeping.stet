// Sweeps the keys that have many lanes, in every keyed variable. lanes.stet says when and why.

part of cells

// Counts the lanes that a sweep would visit here. If that's over the limit, it may count too few.
pub fn Cells.crowded_lanes(self, limit: Int) -> Int {
  var lanes = 0
  for name in @crowded_names() { lanes += @keys_of(name).crowded_lanes(limit - lanes) }
  lanes
}

fn Cells.crowded_names(self) -> List<Text> {
  @by_name.entries()
    .filter(entry => entry.item.content is :keyed(held) and held.has_crowded())
    .map(entry => copy entry.key)
}

// Combines the lanes that none of the snapshots has, under each key that has many. This isn't a
// write. Returns how many lanes of the snapshots it had to visit.
pub fn Cells.sweep(edit self, snapshots: [Cells], own_lane: LaneId, stretch: Fingerprint) -> Int {
  claim @differ_only_in_lanes(old self)

  var visited = 0
  for name in @crowded_names() {
    invariant @differ_only_in_lanes(old self)

    var cell = copy @by_name.get(name) else panic("a crowded variable has been written")
    visited += cell.content.as_keys()
      .sweep(snapshots.map(cells => cells.keys_of(name)), own_lane, stretch)
    @by_name.put(name, cell)
  }

  visited
}

// Each plain variable is exactly as it was. So is each keyed one, apart from how its keys' amounts
// are divided among lanes.
pub spec fn Cells.differ_only_in_lanes(self, before: Cells) -> Bool {
  every name: Text {
    identical(@at(name), before.at(name))
      or (@at(name) is some(cell)
        and before.at(name) is some(was)
        and cell.differs_only_in_lanes(was))
  }
}

spec fn Cell.differs_only_in_lanes(self, before: Cell) -> Bool {
  identical(self, Cell { ..before, content: @content })
    and (@content, before.content) is (:keyed(held), :keyed(was))
    and held.differ_only_in_lanes(was)
}
