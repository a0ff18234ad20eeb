// What a trie's nodes mean, and what's always true of them.

part of trie

spec fn Subtrie.at(self, level: Int, key: K) -> V? {
  node = try @root
  node.at(level, key)
}

spec fn Node.at(self, level: Int, key: K) -> V? {
  if @children.is_empty() { return item_in(@slots, key) }
  child = try @children.get(branch_of(key, level))
  child.at(level + 1, key)
}

spec fn branch_of<K: Hashed>(key: K, level: Int) -> Int {
  opaque

  claim 0 <= result < fan_out

  if 0 <= level < levels { child_index(key.hash(), level) } else { 0 }
}

spec fn item_in<K: Hashed, V: Fingerprinted>(slots: [Slot<K, V>], key: K) -> V? {
  opaque
  at = try slots.find_where(slot => slot.entry.key == key)
  slots[at].entry.item
}

spec fn Subtrie.is_valid(self, level: Int) -> Bool {
  opaque
  0 <= level <= levels and if @root is some(node) { node.is_valid(level) and node.summary.size > 0 }
}

spec fn Node.is_valid(self, level: Int) -> Bool {
  opaque
  if @children.is_empty() {
    return level >= 0 and are_valid(@slots) and @summary.counts(@slots)
  }

  0 <= level < levels
    and @slots.is_empty()
    and @children.size == fan_out
    and @summary.size == @children.sum(child => child.size())
    and @summary.sum() == wrapped(@children.sum(child => child.sum()))
    and every at, child in @children {
      child.is_valid(level + 1) and every key: K {
        if child.at(level + 1, key) is not none { branch_of(key, level) == at }
      }
    }
}

spec fn Subtrie.summary(self) -> Summary { @root?.summary else Summary {} }
spec fn Subtrie.sum(self) -> Int { @summary().sum() }
spec fn Summary.sum(self) -> Int { @fingerprint.number() }

spec fn Summary.counts<K: Hashed, V: Fingerprinted>(self, slots: [Slot<K, V>]) -> Bool {
  @size == slots.size and @sum() == wrapped(sum_of(slots))
}

spec fn Summary.is_sum_of(self, one: Summary, other: Summary) -> Bool {
  @size == one.size + other.size and @sum() == wrapped(one.sum() + other.sum())
}

spec fn sum_of<K: Hashed, V: Fingerprinted>(slots: [Slot<K, V>]) -> Int {
  slots.sum(slot => slot.entry.item.fingerprint().number())
}

spec fn are_valid<K: Hashed, V: Fingerprinted>(slots: [Slot<K, V>]) -> Bool {
  opaque
  every at, slot in slots {
    slot.hash == slot.entry.key.hash()
      and every earlier in 0..at { slots[earlier].entry.key != slot.entry.key }
  }
}

// Only the key's value has changed, and that has added `growth` to the summary.
spec fn Subtrie.is_update_of(
  self,
  before: Subtrie<K, V>,
  level: Int,
  key: K,
  growth: Summary,
) -> Bool {
  opaque
  @is_valid(level)
    and @summary().is_sum_of(before.summary(), growth)
    and growth.size == Int(@at(level, key) is not none) - Int(before.at(level, key) is not none)
    and every other: K {
      other == key or identical(@at(level, other), before.at(level, other))
    }
}

spec fn Node.is_update_of(self, before: Node<K, V>, level: Int, key: K, growth: Summary) -> Bool {
  opaque
  @is_valid(level)
    and @summary.is_sum_of(before.summary, growth)
    and growth.size == Int(@at(level, key) is not none) - Int(before.at(level, key) is not none)
    and every other: K {
      other == key or identical(@at(level, other), before.at(level, other))
    }
}

spec fn are_update_of<K: Hashed, V: Fingerprinted>(
  slots: [Slot<K, V>],
  before: [Slot<K, V>],
  key: K,
  growth: Int,
) -> Bool {
  opaque
  are_valid(slots)
    and slots.size == before.size + growth
    and growth == Int(item_in(slots, key) is not none) - Int(item_in(before, key) is not none)
    and every other: K {
      other == key or identical(item_in(slots, other), item_in(before, other))
    }
}

proof fn leaf_is_updated<K: Hashed, V: Fingerprinted>(
  before: Node<K, V>,
  after: Node<K, V>,
  level: Int,
  key: K,
  growth: Summary,
) {
  require before.is_valid(level) and before.children.is_empty() and after.children.is_empty()
  require after.summary.is_sum_of(before.summary, growth)
  require are_update_of(after.slots, before.slots, key, growth.size)
  require growth.sum() == wrapped(sum_of(after.slots) - sum_of(before.slots))
  claim after.is_update_of(before, level, key, growth) and after.is_valid(level)

  parts_may_wrap(sum_of(before.slots), sum_of(after.slots) - sum_of(before.slots))
}

proof fn branch_is_updated<K: Hashed, V: Fingerprinted>(
  before: Node<K, V>,
  after: Node<K, V>,
  level: Int,
  key: K,
  growth: Summary,
) {
  at = branch_of(key, level)

  require before.is_valid(level)
    and before.children.size == fan_out
    and after.children.size == fan_out
  require after.summary.is_sum_of(before.summary, growth) and after.slots.is_empty()
  require identical(after.children, before.children.with_item_at(at, after.children[at]))
  require after.children[at].is_update_of(before.children[at], level + 1, key, growth)

  claim after.is_update_of(before, level, key, growth)
  claim identical(after.at(level, key), after.children[at].at(level + 1, key))

  total = before.children.sum(child => child.sum())
  share = before.children[at].sum()
  parts_may_wrap(total, growth.sum())
  parts_may_wrap(total - share, share + growth.sum())
  prove after.children.sum(child => child.sum()) == total - share + after.children[at].sum()
  prove after.summary.sum() == wrapped(after.children.sum(child => child.sum()))
  prove after.is_valid(level)
}

proof fn root_is_updated<K: Hashed, V: Fingerprinted>(
  before: Subtrie<K, V>,
  after: Subtrie<K, V>,
  old_root: Node<K, V>,
  new_root: Node<K, V>,
  level: Int,
  key: K,
  growth: Summary,
) {
  require before.is_valid(level) and new_root.is_update_of(old_root, level, key, growth)
  require if before.root is some(root) {
    identical(root.value, old_root)
  } else {
    old_root.is_leaf_of([])
  }

  require if after.root is some(root) {
    identical(root.value, new_root) and new_root.summary.size > 0
  } else {
    new_root.summary.size <= 0
  }

  claim after.is_update_of(before, level, key, growth)
  claim identical(after.at(level, key), new_root.at(level, key))

  size_counts_each_key(new_root, level)
}

proof fn size_counts_each_key<K: Hashed, V: Fingerprinted>(node: Node<K, V>, level: Int) {
  require node.is_valid(level)
  claim node.summary.size > 0 or (node.summary.size == 0 and node.summary.sum() == 0)
  claim every key: K {
    if node.at(level, key) is not none { node.summary.size > 0 }
  }

  prove every child in node.children { child.size() > 0 or child.root is none }
}

spec fn share_of<K: Hashed, V: Fingerprinted>(
  slots: [Slot<K, V>],
  level: Int,
  branch: Int,
) -> [Slot<K, V>] {
  slots.filter(slot => branch_of(slot.entry.key, level) == branch)
}

spec fn Node.is_leaf_of(self, slots: [Slot<K, V>]) -> Bool {
  @children.is_empty() and identical(@slots, slots) and @summary.counts(slots)
}

spec fn Subtrie.is_leaf_of(self, slots: [Slot<K, V>]) -> Bool {
  if @root is some(node) { node.is_leaf_of(slots) and slots.size > 0 } else { slots.size == 0 }
}

spec fn are_shares<K: Hashed, V: Fingerprinted>(
  leaves: [Node<K, V>],
  slots: [Slot<K, V>],
  level: Int,
) -> Bool {
  opaque
  leaves.size == fan_out
    and every at, leaf in leaves { leaf.is_leaf_of(share_of(slots, level, at)) }
}

proof fn share_is_valid<K: Hashed, V: Fingerprinted>(slots: [Slot<K, V>], level: Int, branch: Int) {
  share = share_of(slots, level, branch)

  require are_valid(slots)

  claim are_valid(share)
  claim every key: K {
    identical(
      item_in(share, key),
      if branch_of(key, level) == branch { item_in(slots, key) } else { none },
    )
  }
}

proof fn shares_add_up<K: Hashed, V: Fingerprinted>(
  slots: [Slot<K, V>],
  level: Int,
  children: [Subtrie<K, V>],
) {
  require every at, child in children { child.summary().counts(share_of(slots, level, at)) }
  claim children.sum(child => child.size())
    == slots.count(slot => branch_of(slot.entry.key, level) < children.size)
  claim wrapped(children.sum(child => child.sum()))
    == wrapped(sum_of(shares_below(slots, level, children.size)))

  if children.size > 0 {
    shares_add_up(slots, level, children[..children.size - 1])
    last = children.size - 1
    one_more_share(slots, level, last)
    parts_may_wrap(children[..last].sum(child => child.sum()), children[last].sum())
    parts_may_wrap(sum_of(shares_below(slots, level, last)), sum_of(share_of(slots, level, last)))
  }
}

spec fn shares_below<K: Hashed, V: Fingerprinted>(
  slots: [Slot<K, V>],
  level: Int,
  branch: Int,
) -> [Slot<K, V>] {
  slots.filter(slot => branch_of(slot.entry.key, level) < branch)
}

proof fn one_more_share<K: Hashed, V: Fingerprinted>(slots: [Slot<K, V>], level: Int, branch: Int) {
  claim sum_of(shares_below(slots, level, branch + 1))
    == sum_of(shares_below(slots, level, branch)) + sum_of(share_of(slots, level, branch))
}

proof fn leaf_is_divided<K: Hashed, V: Fingerprinted>(
  leaf: Node<K, V>,
  branch: Node<K, V>,
  level: Int,
) {
  require leaf.is_valid(level) and leaf.children.is_empty() and level < levels
  require branch.summary == leaf.summary
    and branch.slots.is_empty()
    and branch.children.size == fan_out
  require every at, child in branch.children { child.is_leaf_of(share_of(leaf.slots, level, at)) }
  claim branch.is_valid(level)
  claim every key: K { identical(branch.at(level, key), leaf.at(level, key)) }

  shares_add_up(leaf.slots, level, branch.children)
  prove every at, child in branch.children {
    child.is_valid(level + 1) and every key: K {
      identical(
        child.at(level + 1, key),
        if branch_of(key, level) == at { item_in(leaf.slots, key) } else { none },
      )
    }
  } by {
    share_is_valid(leaf.slots, level, at)
  }
}

spec fn grew_from<T: Exact>(items: [T], before: [T]) -> Bool {
  items.size >= before.size and every at in 0..before.size { identical(items[at], before[at]) }
}

spec fn Subtrie.holds(self, level: Int, entry: Found<K, V>) -> Bool {
  entry.hash == entry.key.hash() and identical(@at(level, entry.key), entry.item)
}

spec fn Subtrie.has_change(self, level: Int, later: Subtrie<K, V>, change: Change<K, V>) -> Bool {
  change.is_between(@at(level, change.key), later.at(level, change.key))
}

spec fn Comparison.finds(self, key: K, here: V?) -> Bool {
  there = @other.at(@level, key)
  here is not none and if @is_other_later { differ(here, there) } else { there is none }
}

spec fn Comparison.gives(self, change: Change<K, V>, here: V?) -> Bool {
  there = @other.at(@level, change.key)
  here is not none
    and if @is_other_later {
      change.is_between(here, there)
    } else {
      change.is_between(there, here)
    }
}

spec fn Subtrie.shows_change(self, level: Int, later: Subtrie<K, V>, key: K) -> Bool {
  differ(@at(level, key), later.at(level, key)) and not @looks_the_same(level, later, key)
}

// Whether the two have the same summary anywhere on their way to the key.
spec fn Subtrie.looks_the_same(self, level: Int, other: Subtrie<K, V>, key: K) -> Bool {
  if @root?.summary == other.root?.summary { return true }
  node = @root else return false
  child = node.children.get(branch_of(key, level)) else return false
  beside = other.root?.children.get(branch_of(key, level)) else return false
  child.looks_the_same(level + 1, beside, key)
}

proof fn slots_are_entries<K: Hashed, V: Fingerprinted>(slots: [Slot<K, V>]) {
  require are_valid(slots)
  claim every slot in slots {
    slot.hash == slot.entry.key.hash()
      and identical(item_in(slots, slot.entry.key), slot.entry.item)
  }

  claim every key: K {
    slots.count(slot => slot.entry.key == key) == Int(item_in(slots, key) is not none)
  }
}

proof fn child_has_its_share<K: Hashed, V: Fingerprinted>(
  parent: Subtrie<K, V>,
  child: Subtrie<K, V>,
  level: Int,
  branch: Int,
) {
  require parent.is_valid(level) and identical(parent.root?.children.get(branch), child)
  claim child.is_valid(level + 1)
  claim every key: K {
    identical(
      child.at(level + 1, key),
      if branch_of(key, level) == branch { parent.at(level, key) } else { none },
    )
  }
}
