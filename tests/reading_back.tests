// Whatever a write or a join stores has to be readable. What wouldn't be is refused there and then.

import forkjoin { ListVariable, Revision }
import json { Tree }
import runtime
import sim
import tasks

fn nested_lists(levels: Size) -> Tree {
  var document: Tree = :list([])
  for _ in 1..levels { document = :list([document]) }
  document
}

fn is_refused(write: concurrent fn()) -> Bool {
  sim.allow_panics(1)
  tasks.isolated(() => write()) catch _ {
    expect runtime.last_stop() is some(stop) and stop.message.contains("couldn't be read back")
    return true
  }

  false
}

const documents = ListVariable<Tree>.new("documents")

test "a document of 100 nested lists is read back, and the append of a deeper one is refused" {
  var root = Revision.new()
  documents.append(edit root, :null)
  documents.append(edit root, nested_lists(100))
  expect documents.get(root) == [:null, nested_lists(100)]

  expect is_refused(() => {
    var revision = Revision.new()
    documents.append(edit revision, nested_lists(101))
  })
}
