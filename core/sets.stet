// The contents of a set.
//
// Each element keeps the ids of the adds that put it there, and a removal undoes just the adds that
// it has seen. So an add is never lost to a removal that was made without knowing of it.

import ./fingerprints { Fingerprint }
import ./trie { Change, Fingerprinted, Hashed, Trie }

type Element { bytes: List<u8> }

Element is Hashed {
  fn hash(self) -> u64 { trie.hash_bytes(@bytes) }
}

// A stretch is a revision's life from one of its forks to the next. While it lasts, no other
// revision has seen its adds.
type Add { id: Fingerprint, stretch: Fingerprint }

// Says that a join ends one stretch, and makes its adds part of another.
pub data Handover { ended: Fingerprint, current: Fingerprint }

// An element that has no adds left is taken out of the set.
type Member { adds: List<Add> }

Member is Fingerprinted {
  fn fingerprint(self) -> Fingerprint { fingerprints.sum(@adds.map(add => add.id)) }
}

pub type Members { by_element: Trie<Element, Member> }

pub fn Members.new() -> Members { Members { by_element: Trie.new() } }

pub fn Members.size(self) -> Int { @by_element.size() }

pub fn Members.has(self, element: [u8]) -> Bool { @by_element.has(Element { bytes: element }) }

// The new add replaces the earlier ones, since any removal that sees it will have seen those too.
pub fn Members.add(edit self, element: [u8], id: Fingerprint, stretch: Fingerprint) {
  @by_element.put(Element { bytes: element }, Member { adds: [Add { id, stretch }] })
}

pub fn Members.remove(edit self, element: [u8]) { @by_element.remove(Element { bytes: element }) }

// Returns the elements in order of their bytes, which doesn't depend on how the set was built.
pub fn Members.elements(self) -> List<List<u8>> {
  var elements = @by_element.entries().map(entry => copy entry.key.bytes)
  elements.sort()
  elements
}

// Makes the adds and removals that `theirs` has made since `base`.
pub fn Members.join(edit self, theirs: Members, base: Members, handover: Handover?) {
  for Change { key: element, before, after } in base.by_element.changes(theirs.by_element) {
    @by_element.update(element, (edit held) => {
      var adds = surviving_adds(adds_of(before), adds_of(held), adds_of(after))
      if handover is some(stretches) { combine_unseen(edit adds, stretches) }
      held = if adds.is_empty() { none } else { Member { adds } }
    })
  }
}

fn adds_of(member: read Member?) -> [Add] {
  if member is some(found) { found.adds } else { [] }
}

fn surviving_adds(base: [Add], mine: [Add], theirs: [Add]) -> List<Add> {
  // An add that's new on either side survives, and an older one does unless a side has undone it.
  claim every add: Add {
    result.has(add)
      == if base.has(add) {
        mine.has(add) and theirs.has(add)
      } else {
        mine.has(add) or theirs.has(add)
      }
  }

  (in_base, in_theirs) = (Set.of(base), Set.of(theirs))
  kept = mine.filter(add => in_theirs.has(add) or not in_base.has(add))
  kept + theirs.filter(add => not in_base.has(add))
}

// Any removal will see all or none of the adds that no other revision has seen yet, so one of them
// can stand for the rest. Otherwise an element that many tasks add would slow each of their joins.
fn combine_unseen(edit adds: List<Add>, handover: Handover) {
  unseen = adds.first_where(add => handover.covers(add)) else return
  combined = Add { id: unseen.id, stretch: handover.current }
  adds.retain(add => not handover.covers(add))
  adds.push(combined)
}

fn Handover.covers(self, add: Add) -> Bool { add.stretch == @ended or add.stretch == @current }
