// The contents of a set.
//
// Each element keeps the ids of the adds that put it there, and a removal undoes just the adds that
// it has seen. So an add is never lost to a removal that was made without knowing of it.

import ./fingerprints { Fingerprint }
import ./trie { Fingerprinted, Hashed, Trie }

type Element { bytes: List<u8> }

Element is Hashed {
  fn hash(self) -> u64 { trie.hash_bytes(@bytes) }
}

// An element that has no adds left is taken out of the set.
type Adds { ids: List<Fingerprint> }

Adds is Fingerprinted {
  fn fingerprint(self) -> Fingerprint { fingerprints.sum(@ids) }
}

pub type Members { by_element: Trie<Element, Adds> }

pub fn Members.new() -> Members { Members { by_element: Trie.new() } }

pub fn Members.size(self) -> Int { @by_element.size() }

pub fn Members.has(self, element: [u8]) -> Bool { @by_element.has(Element { bytes: element }) }

// The new add replaces the earlier ones, since any removal that sees it will have seen those too.
pub fn Members.add(edit self, element: [u8], id: Fingerprint) {
  @by_element.put(Element { bytes: element }, Adds { ids: [id] })
}

pub fn Members.remove(edit self, element: [u8]) { @by_element.remove(Element { bytes: element }) }

// Returns the elements in order of their bytes, which doesn't depend on how the set was built.
pub fn Members.elements(self) -> List<List<u8>> {
  var elements = List<List<u8>>()
  @by_element.each((element, _) => elements.push(element.bytes))
  elements.sort()
  elements
}

// Makes the adds and removals that `theirs` has made since `base`.
pub fn Members.join(edit self, theirs: Members, base: Members) {
  base.by_element.each_change(theirs.by_element, (element, before, after) => {
    @by_element.update(element, (edit held) => {
      ids = surviving_adds(ids_of(before), ids_of(held), ids_of(after))
      held = if ids.is_empty() { none } else { Adds { ids } }
    })
  })
}

fn ids_of(adds: read Adds?) -> [Fingerprint] {
  if adds is some(found) { found.ids } else { [] }
}

fn surviving_adds(
  base: [Fingerprint],
  mine: [Fingerprint],
  theirs: [Fingerprint],
) -> List<Fingerprint> {
  // An add that's new on either side survives, and an older one does unless a side has undone it.
  claim every id: Fingerprint {
    result.has(id)
      == if base.has(id) { mine.has(id) and theirs.has(id) } else { mine.has(id) or theirs.has(id) }
  }

  mine.filter(id => theirs.has(id) or not base.has(id)) + theirs.filter(id => not base.has(id))
}
