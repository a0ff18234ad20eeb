import ./fingerprints { Source }

// A key that chooses its own hash, so that tests reach long paths and full collisions.
data Probe { number: u8, spread: Spread }
type Spread = wide | late | colliding

Probe is Hashed {
  fn hash(self) -> u64 {
    match @spread {
      :wide => u64(@number)
      :late => u64(@number) << 56
      :colliding => 7
    }
  }
}

// A step acts on a run of keys, so that a few steps fill and empty whole branches.
data Run { first: u8, count: u8, spread: Spread }
type Step = put(Run) | remove(Run) | keep_copy

fn Run.keys(self) -> List<Probe> {
  List.filled_by(Int(@count) % 40, at => Probe { number: u8.wrap(at + @first), spread: @spread })
}

type Pair { trie: Trie<Probe, Fingerprint>, plain: Map<Probe, Fingerprint> }

fn Pair.expect_agreement(self) {
  var visited = Map<Probe, Fingerprint>()
  for entry in @trie.entries() { expect visited.put(entry.key, entry.item) is none }
  expect visited == @plain and @trie.size() == @plain.size
  expect @plain.all((key, value) => @trie.get(key) == value)
}

fn Pair.expect_changes(self, later: Pair) {
  var changed = Set<Probe>()
  for Change { key, before, after } in @trie.changes(later.trie) {
    expect changed.add(key)
    expect before == @plain.get(key) and after == later.plain.get(key)
  }

  keys = @plain.keys() + later.plain.keys()
  expect changed == Set.of(keys.filter(key => @plain.get(key) != later.plain.get(key)))
}

// Searching the copies one after another finds each value that any of them has for a key of this.
fn Pair.expect_search(self, copies: [Pair]) {
  var searched = Searched<Probe, Fingerprint>.new()
  var found = Set<Fingerprint>()
  var expected = Set<Fingerprint>()
  for other in copies {
    other.trie.search(@trie, edit searched, (key, value) => {
      expect other.plain.get(key) == value
      found.add(value)
    })

    for key, value in other.plain {
      if @plain.has(key) { expected.add(value) }
    }

    expect found == expected
  }
}

test "a trie and its earlier copies agree with plain maps" (steps: List<Step>) {
  var source = Source.new(), pair = Pair { trie: Trie.new(), plain: Map() }, copies = [pair].list()
  for step in steps {
    match step {
      :put(run) => for key in run.keys() {
        value = source.next()
        pair.trie.put(key, value)
        pair.plain[key] = value
      }
      :remove(run) => for key in run.keys() {
        pair.trie.remove(key)
        _ = pair.plain.swap_remove(key)
        expect not pair.trie.has(key)
      }
      :keep_copy => copies.push(pair)
    }
  }

  pair.expect_agreement()
  for earlier in copies {
    earlier.expect_agreement()
    earlier.expect_changes(pair)
    pair.expect_changes(earlier)
  }

  for wanted in [pair, copies[copies.size / 2]] { wanted.expect_search(copies + [pair]) }
}

test "a search reaches the keys below a branch that has only one child" {
  var source = Source.new(), trie = Trie<Probe, Fingerprint>.new()
  for key in Run { first: 0, count: 20, spread: :late }.keys() { trie.put(key, source.next()) }

  var searched = Searched<Probe, Fingerprint>.new(), found = 0
  trie.search(trie, edit searched, (_, _) => { found += 1 })
  expect found == 20
}

test "tries that were built in different orders have no differences" {
  var source = Source.new(), forward = Trie<Text, Fingerprint>.new(), backward = copy forward
  values = List.filled_by(500, _ => source.next())
  for at, value in values { forward.put("{at}", value) }
  for at, value in reverse values { backward.put("{at}", value) }
  expect forward.top.root?.summary == backward.top.root?.summary

  for at in 0..500 { forward.remove("{at}") }
  expect forward.top.root is none and backward.size() == 500
}

test "a search for changes gives up only if there are too many" {
  var source = Source.new(), empty = Trie<Text, Fingerprint>.new(), full = copy empty
  for at in 0..100 { full.put("{at}", source.next()) }
  expect empty.changes_up_to(full, 100)?.size == 100 and empty.changes_up_to(full, 99) is none
}
