// Says which variables and keys a join brought writes to.

part of cells

// The variables that a join brought writes to, each in order of name. Those in `merged` were
// written on both sides since the common ancestor, and those in `adopted` only by the revision that
// was joined.
pub data Report { merged: List<Text> = [], adopted: List<Text> = [] }

// Each variable that their side wrote is named once: as merged if this side wrote it too, and
// otherwise as adopted. No other variable is named.
pub spec fn is_report_of(report: Report, base: Cells, mine: Cells, theirs: Cells) -> Bool {
  opaque
  report.merged.is_sorted() and report.adopted.is_sorted() and every name: Text {
    they_wrote = base.by_name.shows_change(theirs.by_name, name)
    i_wrote = mine.at(name)?.writes != base.at(name)?.writes
    report.merged.count_of(name) == Int(they_wrote and i_wrote)
      and report.adopted.count_of(name) == Int(they_wrote and not i_wrote)
  }
}

fn Cells.report_on(self, changes: [Change<Text, Cell>]) -> Report {
  claim result.merged.is_sorted() and result.adopted.is_sorted()
  claim every name: Text {
    result.merged.count_of(name) + result.adopted.count_of(name) == times_listed(changes, name)
  }

  claim every change in changes {
    if @at(change.key)?.writes != change.before?.writes {
      result.merged.has(change.key)
    } else {
      result.adopted.has(change.key)
    }
  }

  var report = Report {}
  for done, change in changes {
    invariant every seen in changes[..done] {
      if @at(seen.key)?.writes != seen.before?.writes {
        report.merged.has(seen.key)
      } else {
        report.adopted.has(seen.key)
      }
    }

    if @by_name.get(change.key)?.writes != change.before?.writes {
      report.merged.push(change.key)
    } else {
      report.adopted.push(change.key)
    }
  }

  report.merged.sort()
  report.adopted.sort()
  report
}

// The keys that both sides of a join wrote, for each variable that the joined side wrote.
pub type Overlaps { by_name: Map<Text, Overlap> }

type Overlap { declaration: Frozen<Declaration>, keys: List<EncodedKey> }

// Compares the two sides of a join from this ancestor.
pub fn Cells.overlaps(self, mine: Cells, theirs: Cells) -> Overlaps {
  var by_name = Map<Text, Overlap>()
  for Change { key: name, after, .. } in @by_name.changes(theirs.by_name) {
    cell = after else panic("a revision has every variable that its ancestor has")
    var overlap = Overlap { declaration: cell.declaration, keys: [] }
    if cell.is_keyed() and mine.content(cell.declaration.value) is some(content) {
      overlap.keys = @keys_of(name).written_by_both(content.as_keys(), cell.content.as_keys())
    }

    by_name[name] = overlap
  }

  Overlaps { by_name }
}

// Returns the variable's keys in order of their bytes.
pub fn Overlaps.keys_of(self, declaration: Declaration) -> List<EncodedKey> {
  overlap = @by_name.get(declaration.name) else return []
  overlap.declaration.check_same_as(declaration)
  keys.in_order(overlap.keys)
}
