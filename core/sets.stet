// The contents of a set.
//
// Each element keeps the ids of the adds that put it there, and a removal undoes just the adds that
// it has seen. So an add is never lost to a removal that was made without knowing of it.

import ./fingerprints { Fingerprint }
import ./handovers { Handover, Stamp }
import ./trie { Change, Fingerprinted, Hashed, Trie }

type Element { bytes: List<u8> }

Element is Hashed {
  fn hash(self) -> u64 { trie.hash_bytes(@bytes) }
}

type Add { id: Fingerprint, made: Stamp }

// An element that has no adds left is taken out of the set.
type Member { adds: List<Add> }

Member is Fingerprinted {
  fn fingerprint(self) -> Fingerprint { fingerprints.sum(@adds.map(add => add.id)) }
}

// The bounds on the adds' times can show that a set has none of an ancestor's. Removals leave
// `earliest` too low, so it's worked out again once joins have spent that long on removed elements.
pub type Members {
  by_element: Trie<Element, Member>,
  earliest: Int = Int.max_value(),
  latest: Int = 0,
  spent_on_removed: Int = 0,
}
  claim are_between(@by_element, @earliest, @latest)

spec fn are_between(by_element: Trie<Element, Member>, earliest: Int, latest: Int) -> Bool {
  opaque
  every element: Element {
    if by_element.at(element) is some(member) {
      every add in member.adds { earliest <= add.made.time <= latest }
    }
  }
}

spec fn Members.adds(self, element: Element) -> [Add] {
  if @by_element.at(element) is some(member) { member.adds } else { [] }
}

spec fn Members.holds(self, element: Element) -> Bool { @by_element.at(element) is not none }

pub fn Members.new() -> Members { Members { by_element: Trie.new() } }

pub fn Members.size(self) -> Int { @by_element.size() }

pub fn Members.has(self, element: [u8]) -> Bool { @by_element.has(Element { bytes: element }) }

// The new add replaces the earlier ones, since any removal that sees it will have seen those too.
pub fn Members.add(edit self, element: [u8], id: Fingerprint, now: Stamp) {
  claim every other: Element {
    added = Add { id, made: now }
    @adds(other) == if other.bytes == element { [added] } else { (old self).adds(other) }
  }

  @allow_for(now.time)
  @by_element.put(Element { bytes: element }, Member { adds: [Add { id, made: now }] })
}

fn Members.allow_for(edit self, time: Int) {
  @earliest = min(@earliest, time)
  @latest = max(@latest, time)
}

pub fn Members.remove(edit self, element: [u8]) {
  claim every other: Element {
    if other.bytes == element { not @holds(other) } else { @adds(other) == (old self).adds(other) }
  }

  @by_element.remove(Element { bytes: element })
}

// Returns the elements in order of their bytes, which doesn't depend on how the set was built.
pub fn Members.elements(self) -> List<List<u8>> {
  var elements = @by_element.entries().map(entry => copy entry.key.bytes)
  elements.sort()
  elements
}

// Makes the adds and removals that `theirs` has made since `base`. Every route gives the same set,
// and they differ only in which elements they visit.
pub fn Members.join(edit self, theirs: Members, base: Members, handover: Handover?) {
  claim @is_join_of(base, old self, theirs, handover)

  if not theirs.has_lost_most_of(base) {
    // This is the usual route, which visits just what their side has changed.
    @join_changes(theirs, base, handover)
  } else if @is_newer_than(base) {
    // Their removals have nothing to undo here, as when an earlier join brought the same ones.
    @join_elements(theirs.by_element.keys(), theirs, base, handover)
  } else {
    @join_many_removals(theirs, base, handover)
  }
}

// A side can remove a whole key in one write, and then its changes include each of the ancestor's
// elements. Visiting all that it has left is quicker once it has lost more than that, which is sure
// to be so if the ancestor is over twice its size.
fn Members.has_lost_most_of(self, base: Members) -> Bool { base.size() > 2 * @size() }

// If this is true, the set has none of the ancestor's adds.
fn Members.is_newer_than(self, base: Members) -> Bool { @earliest > base.latest }

// An element that their removals undo is both here and in the ancestor, so this looks for those in
// the smaller of the two.
fn Members.join_many_removals(edit self, theirs: Members, base: Members, handover: Handover?) {
  claim @is_join_of(base, old self, theirs, handover)

  @spent_on_removed += min(@size(), base.size())
  if @size() < base.size() {
    removed = @by_element.keys()
      .filter(held => base.by_element.has(held) and not theirs.by_element.has(held))
    @join_elements(theirs.by_element.keys() + removed, theirs, base, handover)
  } else {
    @join_changes(theirs, base, handover)
  }

  // The old adds may all be gone now, which would let later joins skip this route. Finding out
  // visits the whole set, so it waits until this route has cost as much.
  if @spent_on_removed >= @size() { @find_earliest() }
}

fn Members.join_changes(edit self, theirs: Members, base: Members, handover: Handover?) {
  claim @is_join_of(base, old self, theirs, handover)

  changes = base.by_element.changes(theirs.by_element)
  for done, change in changes {
    invariant every element: Element {
      if trie.times_listed(changes[..done], element) > 0 {
        @has_joined(element, base, old self, theirs, handover)
      } else {
        @has_kept(element, old self)
      }
    }

    @join_element(change.key, adds_of(change.after), adds_of(change.before), handover)
  }
}

// Joins just these elements. It leaves out only ones that a join has nothing to do for.
fn Members.join_elements(
  edit self,
  elements: [Element],
  theirs: Members,
  base: Members,
  handover: Handover?,
) {
  proved require every element: Element {
    elements.count_of(element) == 1
      or (elements.count_of(element) == 0 and @has_nothing_to_undo(element, base, theirs))
  }

  claim @is_join_of(base, old self, theirs, handover)

  for done, element in elements {
    invariant every other: Element {
      if elements[..done].count_of(other) > 0 and base.differs_at(other, theirs) {
        @has_joined(other, base, old self, theirs, handover)
      } else {
        @has_kept(other, old self)
      }
    }

    (before, after) = (base.by_element.get(element), theirs.by_element.get(element))
    if before?.fingerprint() != after?.fingerprint() {
      @join_element(element, adds_of(after), adds_of(before), handover)
    }
  }
}

fn Members.join_element(
  edit self,
  element: Element,
  theirs: [Add],
  base: [Add],
  handover: Handover?,
) {
  claim @holds(element) == (@adds(element).size > 0)
  claim are_joined(@adds(element), base, (old self).adds(element), theirs, handover)
  claim every other: Element { other == element or @has_kept(other, old self) }

  @allow_for_all(theirs, handover)
  @by_element.update(element, (edit held) => {
    adds = joined_adds(base, adds_of(held), theirs, handover)
    held = if adds.is_empty() { none } else { Member { adds } }
  })
}

fn Members.allow_for_all(edit self, theirs: [Add], handover: Handover?) {
  claim identical(@by_element, old @by_element)
    and @earliest <= old @earliest
    and @latest >= old @latest
  claim every add in theirs {
    is_unseen(add, handover) or @earliest <= add.made.time <= @latest
  }

  claim if handover?.now is some(now) { @earliest <= now.time <= @latest }

  if handover?.now is some(now) { @allow_for(now.time) }
  for add in theirs {
    if not add.is_covered_by(handover) { @allow_for(add.made.time) }
  }
}

fn Members.find_earliest(edit self) {
  claim identical(@by_element, old @by_element)

  var earliest = Int.max_value()
  entries = @by_element.entries()
  for done, entry in entries {
    invariant every seen in entries[..done] {
      every add in seen.item.adds { earliest <= add.made.time }
    }

    earliest = min(earliest, entry.item.adds.map(add => add.made.time).min() else earliest)
  }

  @earliest = earliest
  @spent_on_removed = 0
}

// Each element that their side has changed is joined, unless that would change none of its adds.
// Any other is left as it was.
pub spec fn Members.is_join_of(
  self,
  base: Members,
  mine: Members,
  theirs: Members,
  handover: Handover?,
) -> Bool {
  opaque
  every element: Element {
    is_joined =
      base.differs_at(element, theirs) and @has_joined(element, base, mine, theirs, handover)
    may_stay = not base.by_element.shows_change(theirs.by_element, element)
      or mine.has_nothing_to_undo(element, base, theirs)
    is_joined or (may_stay and @has_kept(element, mine))
  }
}

spec fn Members.has_kept(self, element: Element, before: Members) -> Bool {
  identical(@by_element.at(element), before.by_element.at(element))
}

spec fn Members.differs_at(self, element: Element, other: Members) -> Bool {
  @by_element.at(element)?.fingerprint() != other.by_element.at(element)?.fingerprint()
}

// Their side has no add to bring, and each of this side's survives.
spec fn Members.has_nothing_to_undo(
  self,
  element: Element,
  base: Members,
  theirs: Members,
) -> Bool {
  not theirs.holds(element) and every add in @adds(element) { not base.adds(element).has(add) }
}

spec fn Members.has_joined(
  self,
  element: Element,
  base: Members,
  mine: Members,
  theirs: Members,
  handover: Handover?,
) -> Bool {
  @holds(element) == (@adds(element).size > 0)
    and are_joined(
      @adds(element),
      base.adds(element),
      mine.adds(element),
      theirs.adds(element),
      handover,
    )
}

// The element stays just if one of its adds survives. Every survivor that another revision may have
// seen is kept, and one of the unseen survivors stands for the rest.
spec fn are_joined(
  adds: [Add],
  base: [Add],
  mine: [Add],
  theirs: [Add],
  handover: Handover?,
) -> Bool {
  opaque
  (adds.size > 0) == any add: Add { survives(add, base, mine, theirs) }
    and every add: Add {
      is_unseen(add, handover) or adds.has(add) == survives(add, base, mine, theirs)
    }
    and adds.count(add => is_unseen(add, handover)) == Int(any add: Add {
      is_unseen(add, handover) and survives(add, base, mine, theirs)
    })
}

// An add that's new on either side survives, and an older one does unless a side has undone it.
spec fn survives(add: Add, base: [Add], mine: [Add], theirs: [Add]) -> Bool {
  if base.has(add) { mine.has(add) and theirs.has(add) } else { mine.has(add) or theirs.has(add) }
}

spec fn is_unseen(add: Add, handover: Handover?) -> Bool {
  add.made.stretch == handover?.ended or add.made.stretch == handover?.now.stretch
}

fn joined_adds(base: [Add], mine: [Add], theirs: [Add], handover: Handover?) -> List<Add> {
  claim are_joined(result, base, mine, theirs, handover)
  claim every add in result {
    if is_unseen(add, handover) {
      add.made == handover?.now
    } else {
      mine.has(add) or theirs.has(add)
    }
  }

  var adds = surviving_adds(base, mine, theirs)
  combine_unseen(edit adds, handover)
  adds
}

fn adds_of(member: read Member?) -> [Add] {
  if member is some(found) { found.adds } else { [] }
}

fn surviving_adds(base: [Add], mine: [Add], theirs: [Add]) -> List<Add> {
  claim every add: Add { result.has(add) == survives(add, base, mine, theirs) }

  (in_base, in_theirs) = (Set.of(base), Set.of(theirs))
  kept = mine.filter(add => in_theirs.has(add) or not in_base.has(add))
  kept + theirs.filter(add => not in_base.has(add))
}

// Any removal will see all or none of the adds that no other revision has seen yet, so one of them
// can stand for the rest. Otherwise an element that many tasks add would slow each of their joins.
fn combine_unseen(edit adds: List<Add>, handover: Handover?) {
  claim every add: Add {
    is_unseen(add, handover) or adds.has(add) == (old adds).has(add)
  }

  claim adds.count(add => is_unseen(add, handover))
    == Int((old adds).any(add => is_unseen(add, handover)))

  // The one that's left has the id of an unseen add, so no earlier removal can undo it.
  claim every add in adds {
    if is_unseen(add, handover) {
      add.made == handover?.now
        and any was in old adds { is_unseen(was, handover) and was.id == add.id }
    }
  }

  now = handover?.now else return
  unseen = adds.first_where(add => add.is_covered_by(handover)) else return
  combined = Add { id: unseen.id, made: now }
  adds.retain(add => not add.is_covered_by(handover))
  adds.push(combined)
}

// Whether the add was made in either side's current stretch.
fn Add.is_covered_by(self, handover: Handover?) -> Bool {
  Handover { ended, now, .. } = handover else return false
  @made.stretch == ended or @made.stretch == now.stretch
}
