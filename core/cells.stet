// What a revision holds for each variable that it or an ancestor has written. This file has
// the reads and writes, and each other job has a part of its own.

part cells/forgetting, cells/joining, cells/places, cells/reports, cells/sweeping

import ./declarations { Custom, Declaration }
import ./fingerprints { Fingerprint, wrapped }
import ./handovers { Handover }
import ./keys { Edit, EncodedKey, Keys }
import ./lists { Items }
import ./sets { Members }
import ./tallies { LaneId }
import ./trie { Change, Fingerprinted, Trie, times_listed }

// A total is wider than any amount, so that no order of joins can overflow on the way to its
// answer. Only `join_without_merging` leaves a custom value `unmerged`.
pub type Content =
  | total(i128)
  | items(Items)
  | members(Members)
  | encoded(Frozen<List<u8>>)
  | unmerged
  | keyed(Keys)

// `writes` is the sum of a fingerprint for each write that the cell includes.
type Cell { declaration: Frozen<Declaration>, writes: Fingerprint, content: Content }

Cell is Fingerprinted {
  fn fingerprint(self) -> Fingerprint { @writes }
}

pub type Cells { by_name: Trie<Text, Cell> }

pub fn Cells.new() -> Cells { Cells { by_name: Trie.new() } }

// What a variable holds, for claims.
spec fn Cells.at(self, name: Text) -> Cell? { @by_name.at(name) }

spec fn Cells.keys_at(self, name: Text) -> Keys {
  if @at(name)?.content is some(:keyed(held)) { held } else { Keys.new() }
}

// A counter's exact total.
pub spec fn Cells.total(self, name: Text) -> Int {
  if @at(name)?.content is some(:total(total)) { total } else { 0 }
}

// Counts the variables that have been written.
pub fn Cells.size(self) -> Int { @by_name.size() }

// Returns none if the variable has never been written.
pub fn Cells.content(self, declaration: Declaration) -> read Content? {
  from self

  claim identical(result, @at(declaration.name)?.content)

  cell = try @by_name.get(declaration.name)
  cell.declaration.check_same_as(declaration)
  cell.content
}

// Records a write, whose `id` must be new. `change` is given that id too.
pub fn Cells.write(
  edit self,
  declaration: Declaration,
  id: Fingerprint,
  change: nonblocking fn(edit Content, Fingerprint),
) {
  claim @have_one_more_write(old self, declaration.name, id)

  @by_name.update(declaration.name, (edit held) => {
    var cell = held.take() else Cell.unwritten(Frozen.of(declaration))
    cell.declaration.check_same_as(declaration)
    cell.writes = cell.writes.plus(id)
    change(edit cell.content, id)
    held = cell
  })
}

// The variable has recorded the write, whatever its value is, and no other variable has changed.
pub spec fn Cells.have_one_more_write(self, before: Cells, name: Text, id: Fingerprint) -> Bool {
  @at(name)?.writes == (before.at(name)?.writes else fingerprints.zero).plus(id)
    and every other: Text { other == name or identical(@at(other), before.at(other)) }
}

// One key of the variable has been edited, and no other key or variable has changed.
pub spec fn Cells.have_one_edit(
  self,
  before: Cells,
  name: Text,
  key: EncodedKey,
  change: Edit,
) -> Bool {
  @keys_at(name).have_one_edit(before.keys_at(name), key, change)
    and every other: Text { other == name or identical(@at(other), before.at(other)) }
}

fn Cells.keys_of(self, name: Text) -> Keys {
  cell = @by_name.get(name) else return Keys.new()
  cell.content.as_keys()
}

// Cells that have the same writes have the same fingerprint.
pub fn Cells.all_writes(self) -> Fingerprint { @by_name.fingerprint() }

fn Cell.is_custom(self) -> Bool { @declaration.policy is :custom(_, _) }

fn Cell.is_keyed(self) -> Bool { @declaration.key_type is not none }

fn Cell.unwritten(take declaration: Frozen<Declaration>) -> Cell {
  content: Content = match declaration.policy {
    _ if declaration.key_type is not none => :keyed(Keys.new())
    :counter => :total(0)
    :list(_) => :items(Items.new())
    :set(_) => :members(Members.new())
    :custom(_, custom) => :encoded(Frozen.of(custom.initial))
  }

  Cell { declaration, writes: fingerprints.zero, content }
}

// A declaration's policy decides which kind of content its cell has.
pub fn Content.as_total(self) -> edit i128 {
  :total(total) = edit self else panic("a counter holds a total")
  total
}

pub fn Content.as_items(self) -> edit Items {
  :items(items) = edit self else panic("a list holds items")
  items
}

pub fn Content.as_members(self) -> edit Members {
  :members(members) = edit self else panic("a set holds members")
  members
}

pub fn Content.as_keys(self) -> edit Keys {
  :keyed(held) = edit self else panic("a keyed variable holds keys")
  held
}

pub fn Content.bytes(self) -> [u8] {
  :encoded(encoded) = self else panic("a custom variable holds an encoded value")
  encoded.value
}
