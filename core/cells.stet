// What a revision holds for each variable that it or an ancestor has written.

import ./declarations { Custom, Declaration }
import ./fingerprints { Fingerprint, wrapped }
import ./handovers { Handover }
import ./keys { Edit, EncodedKey, Keys }
import ./lists { Items }
import ./sets { Members }
import ./tallies { LaneId }
import ./trie { Change, Fingerprinted, Trie, times_listed }

// A total is wider than any amount, so that no order of joins can overflow on the way to its
// answer. Only `join_without_merging` leaves a custom value `unmerged`.
pub type Content =
  | total(i128)
  | items(Items)
  | members(Members)
  | encoded(Frozen<List<u8>>)
  | unmerged
  | keyed(Keys)

// `writes` is the sum of a fingerprint for each write that the cell includes.
type Cell { declaration: Frozen<Declaration>, writes: Fingerprint, content: Content }

Cell is Fingerprinted {
  fn fingerprint(self) -> Fingerprint { @writes }
}

// The variables that a join brought writes to, each in order of name. Those in `merged` were
// written on both sides since the common ancestor, and those in `adopted` only by the revision that
// was joined.
pub data Report { merged: List<Text> = [], adopted: List<Text> = [] }

// A plain variable, or one key of a keyed one.
pub data Place { name: Text, key: EncodedKey? = none }

// The keys that both sides of a join wrote, for each variable that the joined side wrote.
pub type Overlaps { by_name: Map<Text, Overlap> }

type Overlap { declaration: Frozen<Declaration>, keys: List<EncodedKey> }

// Returns the variable's keys in order of their bytes.
pub fn Overlaps.keys_of(self, declaration: Declaration) -> List<EncodedKey> {
  overlap = @by_name.get(declaration.name) else return []
  overlap.declaration.check_same_as(declaration)
  keys.in_order(overlap.keys)
}

pub type Cells { by_name: Trie<Text, Cell> }

pub fn Cells.new() -> Cells { Cells { by_name: Trie.new() } }

// Counts the variables that have been written.
pub fn Cells.size(self) -> Int { @by_name.size() }

// Returns none if the variable has never been written.
pub fn Cells.content(self, declaration: Declaration) -> read Content? {
  from self

  claim identical(result, @at(declaration.name)?.content)

  cell = try @by_name.get(declaration.name)
  cell.declaration.check_same_as(declaration)
  cell.content
}

// Records a write, whose `id` must be new. `change` is given that id too.
pub fn Cells.write(
  edit self,
  declaration: Declaration,
  id: Fingerprint,
  change: nonblocking fn(edit Content, Fingerprint),
) {
  claim @have_one_more_write(old self, declaration.name, id)

  @by_name.update(declaration.name, (edit held) => {
    var cell = held.take() else Cell.unwritten(Frozen.of(declaration))
    cell.declaration.check_same_as(declaration)
    cell.writes = cell.writes.plus(id)
    change(edit cell.content, id)
    held = cell
  })
}

// The variable has recorded the write, whatever its value is, and no other variable has changed.
pub spec fn Cells.have_one_more_write(self, before: Cells, name: Text, id: Fingerprint) -> Bool {
  @at(name)?.writes == (before.at(name)?.writes else fingerprints.zero).plus(id)
    and every other: Text { other == name or identical(@at(other), before.at(other)) }
}

// One key of the variable has been edited, and no other key or variable has changed.
pub spec fn Cells.have_one_edit(
  self,
  before: Cells,
  name: Text,
  key: EncodedKey,
  change: Edit,
) -> Bool {
  @keys_at(name).have_one_edit(before.keys_at(name), key, change)
    and every other: Text { other == name or identical(@at(other), before.at(other)) }
}

spec fn Cells.keys_at(self, name: Text) -> Keys {
  if @at(name)?.content is some(:keyed(held)) { held } else { Keys.new() }
}

// Forgets the variable's absent keys that none of the snapshots has written, and returns how many.
// This isn't a write, and the variable still counts as written.
pub fn Cells.forget_absent_keys(edit self, name: Text, snapshots: [Cells]) -> Int {
  claim @have_only_forgotten(old self, name, result)

  var cell = copy @by_name.get(name) else return 0
  count = cell.content.as_keys().forget_absent(snapshots.map(cells => cells.keys_of(name)))
  @by_name.put(name, cell)
  count
}

// The variable has lost just `count` absent keys, and has the writes and the declaration that it
// had. No other variable has changed.
pub spec fn Cells.have_only_forgotten(self, before: Cells, name: Text, count: Int) -> Bool {
  @keys_at(name).have_only_forgotten(before.keys_at(name), count)
    and @at(name)?.writes == before.at(name)?.writes
    and identical(@at(name)?.declaration, before.at(name)?.declaration)
    and every other: Text { other == name or identical(@at(other), before.at(other)) }
}

// Counts the lanes that a sweep would visit here. If that's over the limit, it may count too few.
pub fn Cells.crowded_lanes(self, limit: Int) -> Int {
  var lanes = 0
  for name in @crowded_names() { lanes += @keys_of(name).crowded_lanes(limit - lanes) }
  lanes
}

fn Cells.crowded_names(self) -> List<Text> {
  @by_name.entries()
    .filter(entry => entry.item.content is :keyed(held) and held.has_crowded())
    .map(entry => copy entry.key)
}

// Combines the lanes that none of the snapshots has, under each key that has many. This isn't a
// write. Returns how many lanes of the snapshots it had to visit.
pub fn Cells.sweep(edit self, snapshots: [Cells], own_lane: LaneId, stretch: Fingerprint) -> Int {
  claim @differ_only_in_lanes(old self)

  var visited = 0
  for name in @crowded_names() {
    invariant @differ_only_in_lanes(old self)

    var cell = copy @by_name.get(name) else panic("a crowded variable has been written")
    visited += cell.content.as_keys()
      .sweep(snapshots.map(cells => cells.keys_of(name)), own_lane, stretch)
    @by_name.put(name, cell)
  }

  visited
}

// Each plain variable is exactly as it was. So is each keyed one, apart from how its keys' amounts
// are divided among lanes.
pub spec fn Cells.differ_only_in_lanes(self, before: Cells) -> Bool {
  every name: Text {
    identical(@at(name), before.at(name))
      or (@at(name) is some(cell)
        and before.at(name) is some(was)
        and cell.differs_only_in_lanes(was))
  }
}

spec fn Cell.differs_only_in_lanes(self, before: Cell) -> Bool {
  identical(self, Cell { ..before, content: @content })
    and (@content, before.content) is (:keyed(held), :keyed(was))
    and held.differ_only_in_lanes(was)
}

// A counter's exact total.
pub spec fn Cells.total(self, name: Text) -> Int {
  if @at(name)?.content is some(:total(total)) { total } else { 0 }
}

// The variable is a counter here, or else neither this side nor its ancestor has written it. And if
// their side's total has changed, no collision of fingerprints hides that.
pub spec fn Cells.can_count(self, name: Text, base: Cells, theirs: Cells) -> Bool {
  is_counter = if @at(name) is some(cell) {
    cell.declaration.policy is :counter and not cell.is_keyed()
  } else {
    base.at(name) is none
  }

  is_counter
    and (base.total(name) == theirs.total(name) or base.by_name.shows_change(theirs.by_name, name))
}

// Each counter has gained what their side has added since the ancestor.
pub spec fn Cells.add_up(self, base: Cells, mine: Cells, theirs: Cells) -> Bool {
  every name: Text {
    if mine.can_count(name, base, theirs) {
      @total(name) == mine.total(name) + theirs.total(name) - base.total(name)
    }
  }
}

// Brings in the writes that `theirs` has and `base` lacks. `base` must have just the writes that
// both sides include. There's no `handover` between snapshots, which others may have seen.
pub fn Cells.join(edit self, theirs: Cells, base: Cells, handover: Handover?) -> Report {
  claim @are_join_of(base, old self, theirs, handover)
  claim @add_up(base, old self, theirs)
  claim is_report_of(result, base, old self, theirs)

  changes = base.by_name.changes(theirs.by_name)
  report = @report_on(changes)
  for done, change in changes {
    invariant every name: Text {
      if times_listed(changes[..done], name) > 0 {
        is_joined(@at(name), base.at(name), (old self).at(name), theirs.at(name), handover)
      } else {
        identical(@at(name), (old self).at(name))
      }
    }

    prove times_listed(changes[..done], change.key) == 0
    @by_name.update(
      change.key,
      (edit held) => join_variable(edit held, change.after, change.before, handover),
    )
  }

  report
}

// Like `join` between snapshots, but calls no merge function. A custom variable or key gains the
// other side's writes, and may lose its value.
pub fn Cells.join_without_merging(edit self, theirs: Cells, base: Cells) {
  for change in base.by_name.changes(theirs.by_name) {
    @by_name.update(change.key, (edit held) => {
      if edit held is some(cell) and cell.is_custom() {
        place = Place { name: change.key }
        cell.writes = cell.writes.plus(theirs.writes(place).minus(base.writes(place)))
        if edit cell.content is :keyed(my_keys) {
          my_keys.join(theirs.keys_of(place.name), base.keys_of(place.name), none, none)
        } else {
          cell.content = :unmerged
        }
      } else {
        join_variable(edit held, change.after, change.before, none)
      }
    })
  }
}

// Returns the places whose merges a join would give this ancestor's value to, in no particular
// order.
pub fn Cells.bases_of_merges(self, mine: Cells, theirs: Cells) -> List<Place> {
  var places = List<Place>()
  for change in @by_name.changes(theirs.by_name) {
    name = change.key
    cell = mine.by_name.get(name) else continue
    if not cell.is_custom() or cell.writes == change.before?.writes { continue }

    if cell.content is :keyed(my_keys) {
      // Their cell is read as a keyed one before the join itself has checked that.
      if change.after is some(their_cell) {
        cell.declaration.check_same_as(their_cell.declaration.value)
      }

      for key in @keys_of(name).bases_of_merges(my_keys, theirs.keys_of(name)) {
        places.push(Place { name, key })
      }
    } else {
      places.push(Place { name })
    }
  }

  places
}

// Compares the two sides of a join from this ancestor.
pub fn Cells.overlaps(self, mine: Cells, theirs: Cells) -> Overlaps {
  var by_name = Map<Text, Overlap>()
  for Change { key: name, after, .. } in @by_name.changes(theirs.by_name) {
    cell = after else panic("a revision has every variable that its ancestor has")
    var overlap = Overlap { declaration: cell.declaration, keys: [] }
    if cell.is_keyed() and mine.content(cell.declaration.value) is some(content) {
      overlap.keys = @keys_of(name).written_by_both(content.as_keys(), cell.content.as_keys())
    }

    by_name[name] = overlap
  }

  Overlaps { by_name }
}

// This is zero for a place that has never been written.
pub fn Cells.writes(self, place: Place) -> Fingerprint {
  cell = @by_name.get(place.name) else return fingerprints.zero
  if place.key is some(key) { cell.content.as_keys().writes(key) } else { cell.writes }
}

fn Cells.keys_of(self, name: Text) -> Keys {
  cell = @by_name.get(name) else return Keys.new()
  cell.content.as_keys()
}

// Cells that have the same writes have the same fingerprint.
pub fn Cells.all_writes(self) -> Fingerprint { @by_name.fingerprint() }

// Returns cells that have no other variable or key.
pub fn Cells.only(self, place: Place) -> Cells {
  var cells = Cells.new()
  cells.copy_place(place, self)
  cells
}

// Does nothing if `source` has never written the place.
pub fn Cells.copy_place(edit self, place: Place, source: Cells) {
  original = source.by_name.get(place.name) else return
  key = place.key else return @by_name.put(place.name, original)
  if source.writes(place) == fingerprints.zero { return }

  var cell = copy @by_name.get(place.name) else Cell.unwritten(original.declaration)
  cell.writes = cell.writes.plus(source.writes(place).minus(@writes(place)))
  cell.content.as_keys().copy_key(key, original.content.as_keys())
  @by_name.put(place.name, cell)
}

spec fn Cells.at(self, name: Text) -> Cell? { @by_name.at(name) }

// A variable that their side hasn't written is left exactly as it was.
pub spec fn Cells.are_join_of(
  self,
  base: Cells,
  mine: Cells,
  theirs: Cells,
  handover: Handover?,
) -> Bool {
  opaque
  every name: Text {
    if base.by_name.shows_change(theirs.by_name, name) {
      is_joined(@at(name), base.at(name), mine.at(name), theirs.at(name), handover)
    } else {
      identical(@at(name), mine.at(name))
    }
  }
}

// Each variable that their side wrote is named once: as merged if this side wrote it too, and
// otherwise as adopted. No other variable is named.
pub spec fn is_report_of(report: Report, base: Cells, mine: Cells, theirs: Cells) -> Bool {
  opaque
  report.merged.is_sorted() and report.adopted.is_sorted() and every name: Text {
    they_wrote = base.by_name.shows_change(theirs.by_name, name)
    i_wrote = mine.at(name)?.writes != base.at(name)?.writes
    report.merged.count_of(name) == Int(they_wrote and i_wrote)
      and report.adopted.count_of(name) == Int(they_wrote and not i_wrote)
  }
}

fn Cells.report_on(self, changes: [Change<Text, Cell>]) -> Report {
  claim result.merged.is_sorted() and result.adopted.is_sorted()
  claim every name: Text {
    result.merged.count_of(name) + result.adopted.count_of(name) == times_listed(changes, name)
  }

  claim every change in changes {
    if @at(change.key)?.writes != change.before?.writes {
      result.merged.has(change.key)
    } else {
      result.adopted.has(change.key)
    }
  }

  var report = Report {}
  for done, change in changes {
    invariant every seen in changes[..done] {
      if @at(seen.key)?.writes != seen.before?.writes {
        report.merged.has(seen.key)
      } else {
        report.adopted.has(seen.key)
      }
    }

    if @by_name.get(change.key)?.writes != change.before?.writes {
      report.merged.push(change.key)
    } else {
      report.adopted.push(change.key)
    }
  }

  report.merged.sort()
  report.adopted.sort()
  report
}

// A side has no cell if it has never written the variable.
fn join_variable(edit mine: Cell?, theirs: read Cell?, base: read Cell?, handover: Handover?) {
  claim is_joined(mine, base, old mine, theirs, handover)

  their_cell = theirs else panic("a revision has every variable that its ancestor has")
  edit cell = mine else {
    mine = their_cell
    return
  }

  cell.join(their_cell, base else Cell.unwritten(their_cell.declaration), handover)
}

spec fn is_joined(
  joined: Cell?,
  base: Cell?,
  mine: Cell?,
  theirs: Cell?,
  handover: Handover?,
) -> Bool {
  opaque
  cell = joined else return false
  their_cell = theirs else return false
  my_cell = mine else return identical(cell, their_cell)
  cell.is_join_of(base else Cell.unwritten(their_cell.declaration), my_cell, their_cell, handover)
}

fn Cell.join(edit self, theirs: Cell, base: Cell, handover: Handover?) {
  claim @is_join_of(base, old self, theirs, handover)

  @declaration.check_same_as(theirs.declaration.value)
  match @declaration.policy {
    _ if @is_keyed() => {
      custom = @declaration.policy.custom_part()
      @content.as_keys().join(theirs.content.as_keys(), base.content.as_keys(), custom, handover)
    }
    :counter => @content =
      :total(joined_total(base.content.as_total(), @content.as_total(), theirs.content.as_total()))
    :list(_) => @content.as_items().join(theirs.content.as_items(), base.content.as_items())
    :set(_) => {
      @content.as_members().join(theirs.content.as_members(), base.content.as_members(), handover)
    }
    :custom(_, custom) => @content = joined_value(custom, base, self, theirs)
  }

  proof fingerprints.parts_may_wrap(@writes.number(), theirs.writes.number() - base.writes.number())
  @writes = @writes.plus(theirs.writes.minus(base.writes))
}

fn joined_total(base: i128, mine: i128, theirs: i128) -> i128 { mine + (theirs - base) }

spec fn Cell.is_join_of(self, base: Cell, mine: Cell, theirs: Cell, handover: Handover?) -> Bool {
  opaque
  if @writes.number()
      != wrapped(mine.writes.number() + theirs.writes.number() - base.writes.number()) {
    return false
  }

  if not identical(@declaration, mine.declaration) { return false }

  if @is_keyed() {
    return (@content, base.content, mine.content, theirs.content)
        is (:keyed(joined), :keyed(start), :keyed(my_keys), :keyed(their_keys))
      and joined.are_join_of(
        start,
        my_keys,
        their_keys,
        @declaration.policy.custom_part(),
        handover,
      )
  }

  if @declaration.policy is :custom(_, custom) {
    return is_joined_value(@content, custom, base, mine, theirs)
  }

  match (@content, base.content, mine.content, theirs.content) {
    (:total(joined), :total(start), :total(my_total), :total(their_total)) =>
      joined == start + (my_total - start) + (their_total - start)
    (:items(joined), :items(start), :items(my_items), :items(their_items)) =>
      joined.is_join_of(start, my_items, their_items)
    (:members(joined), :members(start), :members(my_set), :members(their_set)) =>
      joined.is_join_of(start, my_set, their_set, handover)
    else => false
  }
}

// Unless both sides have written, one side's value is taken as it is, whatever the merge does.
spec fn is_joined_value(
  joined: Content,
  custom: Custom,
  base: Cell,
  mine: Cell,
  theirs: Cell,
) -> Bool {
  if mine.writes == base.writes { return identical(joined, theirs.content) }
  if theirs.writes == base.writes { return identical(joined, mine.content) }
  (joined, base.content, mine.content, theirs.content)
      is (:encoded(merged), :encoded(start), :encoded(my_value), :encoded(their_value))
    and merged.value == custom.merge(start.value, my_value.value, their_value.value)
}

fn joined_value(custom: Custom, base: Cell, mine: Cell, theirs: Cell) -> Content {
  claim is_joined_value(result, custom, base, mine, theirs)

  if not mine.has_writes_since(base) { return theirs.content }
  if not theirs.has_writes_since(base) { return mine.content }
  merged_value(custom, base, mine, theirs)
}

// This is the only place where a plain variable's merge function is called.
fn merged_value(custom: Custom, base: Cell, mine: Cell, theirs: Cell) -> Content {
  proved require mine.writes != base.writes and theirs.writes != base.writes

  :encoded(
    Frozen.of(custom.merge(base.content.bytes(), mine.content.bytes(), theirs.content.bytes()))
  )
}

fn Cell.is_custom(self) -> Bool { @declaration.policy is :custom(_, _) }

fn Cell.is_keyed(self) -> Bool { @declaration.key_type is not none }

fn Cell.has_writes_since(self, base: Cell) -> Bool { @writes != base.writes }

fn Cell.unwritten(take declaration: Frozen<Declaration>) -> Cell {
  content: Content = match declaration.policy {
    _ if declaration.key_type is not none => :keyed(Keys.new())
    :counter => :total(0)
    :list(_) => :items(Items.new())
    :set(_) => :members(Members.new())
    :custom(_, custom) => :encoded(Frozen.of(custom.initial))
  }

  Cell { declaration, writes: fingerprints.zero, content }
}

// A declaration's policy decides which kind of content its cell has.
pub fn Content.as_total(self) -> edit i128 {
  :total(total) = edit self else panic("a counter holds a total")
  total
}

pub fn Content.as_items(self) -> edit Items {
  :items(items) = edit self else panic("a list holds items")
  items
}

pub fn Content.as_members(self) -> edit Members {
  :members(members) = edit self else panic("a set holds members")
  members
}

pub fn Content.as_keys(self) -> edit Keys {
  :keyed(held) = edit self else panic("a keyed variable holds keys")
  held
}

pub fn Content.bytes(self) -> [u8] {
  :encoded(encoded) = self else panic("a custom variable holds an encoded value")
  encoded.value
}
