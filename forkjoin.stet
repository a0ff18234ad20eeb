// Gives parallel tasks private revisions of typed variables, and rejoins them by each variable's
// merge policy.

pub module

part variables

import ./core/cells { Cells, Content, Declaration }
import ./core/fingerprints { Source }

// One task's private view of every variable.
pub unique type Revision { cells: Cells, source: Source }

// Starts a revision in which no variable has been written.
pub fn Revision.new() -> Revision uses Random.bytes {
  Revision { cells: Cells.new(), source: Source.new() }
}

fn Revision.write(edit self, declaration: Declaration, change: nonblocking fn(edit Content)) {
  @cells.write(declaration, @source.next(), change)
}
