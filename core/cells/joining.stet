// Joins two sides' variables, each by its policy, against their common ancestor.

part of cells

// Brings in the writes that `theirs` has and `base` lacks. `base` must have just the writes that
// both sides include. There's no `handover` between snapshots, which others may have seen.
pub fn Cells.join(edit self, theirs: Cells, base: Cells, handover: Handover?) -> Report {
  claim @are_join_of(base, old self, theirs, handover)
  claim @add_up(base, old self, theirs)
  claim is_report_of(result, base, old self, theirs)

  changes = base.by_name.changes(theirs.by_name)
  report = @report_on(changes)
  for done, change in changes {
    invariant every name: Text {
      if times_listed(changes[..done], name) > 0 {
        is_joined(@at(name), base.at(name), (old self).at(name), theirs.at(name), handover)
      } else {
        identical(@at(name), (old self).at(name))
      }
    }

    prove times_listed(changes[..done], change.key) == 0
    @by_name.update(
      change.key,
      (edit held) => join_variable(edit held, change.after, change.before, handover),
    )
  }

  report
}

// A variable that their side hasn't written is left exactly as it was.
pub spec fn Cells.are_join_of(
  self,
  base: Cells,
  mine: Cells,
  theirs: Cells,
  handover: Handover?,
) -> Bool {
  opaque
  every name: Text {
    if base.by_name.shows_change(theirs.by_name, name) {
      is_joined(@at(name), base.at(name), mine.at(name), theirs.at(name), handover)
    } else {
      identical(@at(name), mine.at(name))
    }
  }
}

// Each counter has gained what their side has added since the ancestor.
pub spec fn Cells.add_up(self, base: Cells, mine: Cells, theirs: Cells) -> Bool {
  every name: Text {
    if mine.can_count(name, base, theirs) {
      @total(name) == mine.total(name) + theirs.total(name) - base.total(name)
    }
  }
}

// The variable is a counter here, or else neither this side nor its ancestor has written it. And if
// their side's total has changed, no collision of fingerprints hides that.
pub spec fn Cells.can_count(self, name: Text, base: Cells, theirs: Cells) -> Bool {
  is_counter = if @at(name) is some(cell) {
    cell.declaration.policy is :counter and not cell.is_keyed()
  } else {
    base.at(name) is none
  }

  is_counter
    and (base.total(name) == theirs.total(name) or base.by_name.shows_change(theirs.by_name, name))
}

// Like `join` between snapshots, but calls no merge function. A custom variable or key gains the
// other side's writes, and may lose its value.
pub fn Cells.join_without_merging(edit self, theirs: Cells, base: Cells) {
  for change in base.by_name.changes(theirs.by_name) {
    @by_name.update(change.key, (edit held) => {
      if edit held is some(cell) and cell.is_custom() {
        place = Place { name: change.key }
        cell.writes = cell.writes.plus(theirs.writes(place).minus(base.writes(place)))
        if edit cell.content is :keyed(my_keys) {
          my_keys.join(theirs.keys_of(place.name), base.keys_of(place.name), none, none)
        } else {
          cell.content = :unmerged
        }
      } else {
        join_variable(edit held, change.after, change.before, none)
      }
    })
  }
}

// A side has no cell if it has never written the variable.
fn join_variable(edit mine: Cell?, theirs: read Cell?, base: read Cell?, handover: Handover?) {
  claim is_joined(mine, base, old mine, theirs, handover)

  their_cell = theirs else panic("a revision has every variable that its ancestor has")
  edit cell = mine else {
    mine = their_cell
    return
  }

  cell.join(their_cell, base else Cell.unwritten(their_cell.declaration), handover)
}

spec fn is_joined(
  joined: Cell?,
  base: Cell?,
  mine: Cell?,
  theirs: Cell?,
  handover: Handover?,
) -> Bool {
  opaque
  cell = joined else return false
  their_cell = theirs else return false
  my_cell = mine else return identical(cell, their_cell)
  cell.is_join_of(base else Cell.unwritten(their_cell.declaration), my_cell, their_cell, handover)
}

fn Cell.join(edit self, theirs: Cell, base: Cell, handover: Handover?) {
  claim @is_join_of(base, old self, theirs, handover)

  @declaration.check_same_as(theirs.declaration.value)
  match @declaration.policy {
    _ if @is_keyed() => {
      custom = @declaration.policy.custom_part()
      @content.as_keys().join(theirs.content.as_keys(), base.content.as_keys(), custom, handover)
    }
    :counter => @content =
      :total(joined_total(base.content.as_total(), @content.as_total(), theirs.content.as_total()))
    :list(_) => @content.as_items().join(theirs.content.as_items(), base.content.as_items())
    :set(_) => {
      @content.as_members().join(theirs.content.as_members(), base.content.as_members(), handover)
    }
    :custom(_, custom) => @content = joined_value(custom, base, self, theirs)
  }

  proof fingerprints.parts_may_wrap(@writes.number(), theirs.writes.number() - base.writes.number())
  @writes = @writes.plus(theirs.writes.minus(base.writes))
}

fn joined_total(base: i128, mine: i128, theirs: i128) -> i128 { mine + (theirs - base) }

spec fn Cell.is_join_of(self, base: Cell, mine: Cell, theirs: Cell, handover: Handover?) -> Bool {
  opaque
  if @writes.number()
      != wrapped(mine.writes.number() + theirs.writes.number() - base.writes.number()) {
    return false
  }

  if not identical(@declaration, mine.declaration) { return false }

  if @is_keyed() {
    return (@content, base.content, mine.content, theirs.content)
        is (:keyed(joined), :keyed(start), :keyed(my_keys), :keyed(their_keys))
      and joined.are_join_of(
        start,
        my_keys,
        their_keys,
        @declaration.policy.custom_part(),
        handover,
      )
  }

  if @declaration.policy is :custom(_, custom) {
    return is_joined_value(@content, custom, base, mine, theirs)
  }

  match (@content, base.content, mine.content, theirs.content) {
    (:total(joined), :total(start), :total(my_total), :total(their_total)) =>
      joined == start + (my_total - start) + (their_total - start)
    (:items(joined), :items(start), :items(my_items), :items(their_items)) =>
      joined.is_join_of(start, my_items, their_items)
    (:members(joined), :members(start), :members(my_set), :members(their_set)) =>
      joined.is_join_of(start, my_set, their_set, handover)
    else => false
  }
}

// Unless both sides have written, one side's value is taken as it is, whatever the merge does.
spec fn is_joined_value(
  joined: Content,
  custom: Custom,
  base: Cell,
  mine: Cell,
  theirs: Cell,
) -> Bool {
  if mine.writes == base.writes { return identical(joined, theirs.content) }
  if theirs.writes == base.writes { return identical(joined, mine.content) }
  (joined, base.content, mine.content, theirs.content)
      is (:encoded(merged), :encoded(start), :encoded(my_value), :encoded(their_value))
    and merged.value == custom.merge(start.value, my_value.value, their_value.value)
}

fn joined_value(custom: Custom, base: Cell, mine: Cell, theirs: Cell) -> Content {
  claim is_joined_value(result, custom, base, mine, theirs)

  if not mine.has_writes_since(base) { return theirs.content }
  if not theirs.has_writes_since(base) { return mine.content }
  merged_value(custom, base, mine, theirs)
}

// This is the only place where a plain variable's merge function is called.
fn merged_value(custom: Custom, base: Cell, mine: Cell, theirs: Cell) -> Content {
  proved require mine.writes != base.writes and theirs.writes != base.writes

  :encoded(
    Frozen.of(custom.merge(base.content.bytes(), mine.content.bytes(), theirs.content.bytes()))
  )
}

fn Cell.has_writes_since(self, base: Cell) -> Bool { @writes != base.writes }
