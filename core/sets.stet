// The contents of a set.
//
// Each element keeps the ids of the adds that put it there, and a removal undoes just the adds that
// it has seen. So an add is never lost to a removal that was made without knowing of it.

import ./fingerprints { Fingerprint }
import ./trie { Change, Fingerprinted, Hashed, Trie }

type Element { bytes: List<u8> }

Element is Hashed {
  fn hash(self) -> u64 { trie.hash_bytes(@bytes) }
}

// A stretch is a revision's life from one of its forks to the next. While it lasts, no other
// revision has seen its adds.
type Add { id: Fingerprint, stretch: Fingerprint }

// Says that a join ends one stretch, and makes its adds part of another. `lane` is the joining
// revision's, for core/tallies.stet. If the joined revision `was_alone`, nobody else has seen the
// adds of its earlier stretches either.
pub data Handover { ended: Fingerprint, current: Fingerprint, lane: Fingerprint, was_alone: Bool }

// An element that has no adds left is taken out of the set.
type Member { adds: List<Add> }

Member is Fingerprinted {
  fn fingerprint(self) -> Fingerprint { fingerprints.sum(@adds.map(add => add.id)) }
}

pub type Members { by_element: Trie<Element, Member> }

spec fn Members.adds(self, element: Element) -> [Add] {
  if @by_element.at(element) is some(member) { member.adds } else { [] }
}

spec fn Members.holds(self, element: Element) -> Bool { @by_element.at(element) is not none }

pub fn Members.new() -> Members { Members { by_element: Trie.new() } }

pub fn Members.size(self) -> Int { @by_element.size() }

pub fn Members.has(self, element: [u8]) -> Bool { @by_element.has(Element { bytes: element }) }

// The new add replaces the earlier ones, since any removal that sees it will have seen those too.
pub fn Members.add(edit self, element: [u8], id: Fingerprint, stretch: Fingerprint) {
  claim every other: Element {
    @adds(other)
      == if other.bytes == element { [Add { id, stretch }] } else { (old self).adds(other) }
  }

  @by_element.put(Element { bytes: element }, Member { adds: [Add { id, stretch }] })
}

pub fn Members.remove(edit self, element: [u8]) {
  claim every other: Element {
    if other.bytes == element { not @holds(other) } else { @adds(other) == (old self).adds(other) }
  }

  @by_element.remove(Element { bytes: element })
}

// Returns the elements in order of their bytes, which doesn't depend on how the set was built.
pub fn Members.elements(self) -> List<List<u8>> {
  var elements = @by_element.entries().map(entry => copy entry.key.bytes)
  elements.sort()
  elements
}

// Makes the adds and removals that `theirs` has made since `base`.
pub fn Members.join(edit self, theirs: Members, base: Members, handover: Handover?) {
  claim @is_join_of(base, old self, theirs, handover)

  changes = base.by_element.changes(theirs.by_element)
  for done, change in changes {
    invariant every element: Element {
      if trie.times_listed(changes[..done], element) > 0 {
        @has_joined(element, base, old self, theirs, handover)
      } else {
        identical(@by_element.at(element), (old self).by_element.at(element))
      }
    }

    @by_element.update(change.key, (edit held) => {
      adds = joined_adds(adds_of(change.before), adds_of(held), adds_of(change.after), handover)
      held = if adds.is_empty() { none } else { Member { adds } }
    })
  }
}

pub spec fn Members.is_join_of(
  self,
  base: Members,
  mine: Members,
  theirs: Members,
  handover: Handover?,
) -> Bool {
  opaque
  every element: Element {
    if base.by_element.shows_change(theirs.by_element, element) {
      @has_joined(element, base, mine, theirs, handover)
    } else {
      identical(@by_element.at(element), mine.by_element.at(element))
    }
  }
}

spec fn Members.has_joined(
  self,
  element: Element,
  base: Members,
  mine: Members,
  theirs: Members,
  handover: Handover?,
) -> Bool {
  @holds(element) == (@adds(element).size > 0)
    and are_joined(
      @adds(element),
      base.adds(element),
      mine.adds(element),
      theirs.adds(element),
      handover,
    )
}

// The element stays just if one of its adds survives. Every survivor that another revision may have
// seen is kept, and one of the unseen survivors stands for the rest.
spec fn are_joined(
  adds: [Add],
  base: [Add],
  mine: [Add],
  theirs: [Add],
  handover: Handover?,
) -> Bool {
  opaque
  (adds.size > 0) == any add: Add { survives(add, base, mine, theirs) }
    and every add: Add {
      is_unseen(add, handover) or adds.has(add) == survives(add, base, mine, theirs)
    }
    and adds.count(add => is_unseen(add, handover)) == Int(any add: Add {
      is_unseen(add, handover) and survives(add, base, mine, theirs)
    })
}

// An add that's new on either side survives, and an older one does unless a side has undone it.
spec fn survives(add: Add, base: [Add], mine: [Add], theirs: [Add]) -> Bool {
  if base.has(add) { mine.has(add) and theirs.has(add) } else { mine.has(add) or theirs.has(add) }
}

spec fn is_unseen(add: Add, handover: Handover?) -> Bool {
  handover is some(stretches)
    and (add.stretch == stretches.ended or add.stretch == stretches.current)
}

fn joined_adds(base: [Add], mine: [Add], theirs: [Add], handover: Handover?) -> List<Add> {
  claim are_joined(result, base, mine, theirs, handover)

  var adds = surviving_adds(base, mine, theirs)
  if handover is some(stretches) { combine_unseen(edit adds, stretches) }
  adds
}

fn adds_of(member: read Member?) -> [Add] {
  if member is some(found) { found.adds } else { [] }
}

fn surviving_adds(base: [Add], mine: [Add], theirs: [Add]) -> List<Add> {
  claim every add: Add { result.has(add) == survives(add, base, mine, theirs) }

  (in_base, in_theirs) = (Set.of(base), Set.of(theirs))
  kept = mine.filter(add => in_theirs.has(add) or not in_base.has(add))
  kept + theirs.filter(add => not in_base.has(add))
}

// Any removal will see all or none of the adds that no other revision has seen yet, so one of them
// can stand for the rest. Otherwise an element that many tasks add would slow each of their joins.
fn combine_unseen(edit adds: List<Add>, handover: Handover) {
  claim every add: Add {
    is_unseen(add, handover) or adds.has(add) == (old adds).has(add)
  }

  claim adds.count(add => is_unseen(add, handover))
    == Int((old adds).any(add => is_unseen(add, handover)))

  // The one that's left has the id of an unseen add, so no earlier removal can undo it.
  claim every add in adds {
    if is_unseen(add, handover) {
      add.stretch == handover.current
        and any was in old adds { is_unseen(was, handover) and was.id == add.id }
    }
  }

  unseen = adds.first_where(add => handover.covers(add)) else return
  combined = Add { id: unseen.id, stretch: handover.current }
  adds.retain(add => not handover.covers(add))
  adds.push(combined)
}

fn Handover.covers(self, add: Add) -> Bool { add.stretch == @ended or add.stretch == @current }
