// What a revision holds for each variable that it or an ancestor has written.

import ./fingerprints { Fingerprint }
import ./lists { Items }
import ./sets { Handover, Members }
import ./trie { Change, Fingerprinted, Trie }

// A number here is the code of the variable's type.
pub type Policy = counter | list(u64) | set(u64) | custom(u64, Custom)

// `merge` takes the common ancestor's value, the joining side's and the joined side's.
pub data Custom { initial: List<u8>, merge: fn([u8], [u8], [u8]) -> List<u8> }

pub data Declaration { name: Text, policy: Policy }

// A total is wider than any amount, so that no order of joins can overflow on the way to its
// answer.
pub type Content = total(i128) | items(Items) | members(Members) | encoded(Frozen<List<u8>>)

// `writes` is the sum of a fingerprint for each write that the cell includes.
type Cell { declaration: Frozen<Declaration>, writes: Fingerprint, content: Content }

Cell is Fingerprinted {
  fn fingerprint(self) -> Fingerprint { @writes }
}

// The variables that a join brought writes to, each in order of name. Those in `merged` were
// written on both sides since the common ancestor, and those in `adopted` only by the revision that
// was joined.
pub data Report { merged: List<Text> = [], adopted: List<Text> = [] }

pub type Cells { by_name: Trie<Text, Cell> }

pub fn Cells.new() -> Cells { Cells { by_name: Trie.new() } }

// Returns none if the variable has never been written.
pub fn Cells.content(self, declaration: Declaration) -> read Content? {
  from self

  cell = try @by_name.get(declaration.name)
  cell.check_declared_as(declaration)
  cell.content
}

// Records a write, whose `id` must be new. `change` is given that id too.
pub fn Cells.write(
  edit self,
  declaration: Declaration,
  id: Fingerprint,
  change: nonblocking fn(edit Content, Fingerprint),
) {
  @by_name.update(declaration.name, (edit held) => {
    var cell = held.take() else Cell.unwritten(Frozen.of(declaration))
    cell.check_declared_as(declaration)
    cell.writes = cell.writes.plus(id)
    change(edit cell.content, id)
    held = cell
  })
}

// Brings in the writes that `theirs` has and `base` lacks. `base` must have just the writes that
// both sides include. There's no `handover` between snapshots, which others may have seen.
pub fn Cells.join(edit self, theirs: Cells, base: Cells, handover: Handover?) -> Report {
  var report = Report {}
  for Change { key: name, before, after } in base.by_name.changes(theirs.by_name) {
    their_cell = after else panic("a revision has every variable that its ancestor has")
    @by_name.update(name, (edit held) => {
      edit cell = held else {
        held = their_cell
        report.adopted.push(name)
        return
      }

      base_cell = before else Cell.unwritten(their_cell.declaration)
      if cell.has_writes_since(base_cell) {
        report.merged.push(name)
      } else {
        report.adopted.push(name)
      }

      cell.join(their_cell, base_cell, handover)
    })
  }

  report.merged.sort()
  report.adopted.sort()
  report
}

fn Cell.has_writes_since(self, base: Cell) -> Bool { @writes != base.writes }

// `theirs` must have writes that `base` lacks.
fn Cell.join(edit self, theirs: Cell, base: Cell, handover: Handover?) {
  @check_declared_as(theirs.declaration.value)
  match @declaration.policy {
    :counter => @content =
      :total(joined_total(base.content.as_total(), @content.as_total(), theirs.content.as_total()))
    :list(_) => @content.as_items().join(theirs.content.as_items(), base.content.as_items())
    :set(_) => {
      @content.as_members().join(theirs.content.as_members(), base.content.as_members(), handover)
    }
    :custom(_, custom) => @content = custom.joined(base, self, theirs)
  }

  @writes = @writes.plus(theirs.writes.minus(base.writes))
}

pub fn joined_total(base: i128, mine: i128, theirs: i128) -> i128 { mine + (theirs - base) }

fn Custom.joined(self, base: Cell, mine: Cell, theirs: Cell) -> Content {
  // If this side hasn't written, the other side's value is taken as it is, whatever the merge does.
  claim if mine.writes == base.writes { identical(result, theirs.content) }

  if not mine.has_writes_since(base) { return theirs.content }
  :encoded(Frozen.of(@merge(base.content.bytes(), mine.content.bytes(), theirs.content.bytes())))
}

// Only a mistake in the program can fail this, and carrying on would misread the cell.
fn Cell.check_declared_as(self, declaration: Declaration) {
  if @declaration.policy.conflicts_with(declaration.policy) {
    panic("the variable {declaration.name} is declared in two different ways")
  }
}

// A merge that carries a NaN isn't equal even to itself, so two of those can't be told apart.
fn Policy.conflicts_with(self, other: Policy) -> Bool {
  if self == other { return false }
  :custom(code, mine) = self else return true
  :custom(other_code, theirs) = other else return true
  code != other_code or mine.initial != theirs.initial or not (mine.has_nan() and theirs.has_nan())
}

fn Custom.has_nan(self) -> Bool { @merge != @merge }

fn Cell.unwritten(take declaration: Frozen<Declaration>) -> Cell {
  content: Content = match declaration.policy {
    :counter => :total(0)
    :list(_) => :items(Items.new())
    :set(_) => :members(Members.new())
    :custom(_, custom) => :encoded(Frozen.of(custom.initial))
  }

  Cell { declaration, writes: fingerprints.zero, content }
}

// A declaration's policy decides which kind of content its cell has.
pub fn Content.as_total(self) -> edit i128 {
  :total(total) = edit self else panic("a counter holds a total")
  total
}

pub fn Content.as_items(self) -> edit Items {
  :items(items) = edit self else panic("a list holds items")
  items
}

pub fn Content.as_members(self) -> edit Members {
  :members(members) = edit self else panic("a set holds members")
  members
}

pub fn Content.bytes(self) -> [u8] {
  :encoded(encoded) = self else panic("a custom variable holds an encoded value")
  encoded.value
}
