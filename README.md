# forkjoin

A Stet package that gives each parallel task a private revision of your variables, and then joins
the revisions by each variable's merge policy. Tasks share nothing that can change, so they need no
locks, and the result doesn't depend on which of them finished first.

## Getting started
Run `stet add PATH/TO/THIS/FOLDER local/forkjoin` in your project. Then put `may use Random`,
indented, below the package's entry in package.stet. `Revision.new` uses that to tell its revisions
from all others.

```stet
import local/forkjoin { Counter, CustomVariable, ListVariable, Revision, SetVariable }

const total = Counter.new("total")
const customers = SetVariable<Text>.new("customers")
const log = ListVariable<Text>.new("log")
const largest = CustomVariable<Int>.new("largest", 0, keep_larger)

fn keep_larger(_base: Int, mine: Int, theirs: Int) -> Int { max(mine, theirs) }

fn main() {
  orders = [("Ann", 30), ("Bo", 75), ("Ann", 20)]
  var day = Revision.new()

  var forks = day.fork_many(orders.size)
  forks.parallel_each((at, edit fork) => {
    (customer, amount) = orders[at]
    total.add(edit fork, amount)
    customers.add(edit fork, customer)
    log.append(edit fork, "{customer} paid {amount}")
    largest.set(edit fork, amount)
  })

  reports = day.join_all(forks)
  Console.print("{total.get(day)} from {customers.size(day)}, at most {largest.get(day)}")
  Console.print(log.get(day).join(", "))
  Console.print("the last join merged {reports[2].merged.join(", ")}")
}
```
```
125 from 2, at most 75
Ann paid 30, Bo paid 75, Ann paid 20
the last join merged customers, largest, log, total
```
If your tasks wait for files or the network, use `tasks.each(edit forks, …)` in place of
`parallel_each`. In demo/main.stet, tasks fork tasks of their own.

**Join in an order that you choose,** as `join_all` does, and not as tasks finish. That order
decides the order of a list's items, and which side a custom merge sees as `mine`.

## Variables
| Kind | Writes | Reads | When both sides of a join wrote it |
|-|-|-|-|
| `Counter` | `add` | `get` | Both sides' amounts are added. `get` fails with `Overflow` if the total isn't an Int. |
| `SetVariable<T>` | `add`, `remove` | `get`, `has`, `size` | Both sides' changes are made. An add wins over a removal that hadn't seen it. |
| `ListVariable<T>` | `append` | `get`, `size` | The other side's new items go after this side's. |
| `CustomVariable<T>` | `set`, `update` | `get` | Your `merge(base, mine, theirs)` decides. `base` is the value at the common ancestor. |

A variable is known by its name, so you can also declare one as you go, as in
`Counter.new("hits/{page}")`. Using one name with two kinds, shapes of type, initial values or merge
functions is a panic, and each use checks for that. Initial Sets or Maps that differ only in order
count as two values. The one exception is two merge functions that both carry a NaN: they can't be
told apart, so there's no panic, and the joining side's runs.

Values are stored as bytes, so a type of your own needs a line such as `Order is Bytes`. Code that
writes one that contains itself or skips a field is refused when you build. A `json.Tree` is the
exception, and can be stored if it's **at most 100 levels deep** and under 1 GiB.

**A write or a join panics if it would store something that can't be read back,** such as a deeper
document, or a value that its type's own `from_stand_in` or `read` refuses. That covers items,
elements, keys, custom values and a merge's answer, but not an initial value. The panic names the
variable, in a test or a `--dev` build: Stet keeps values out of other builds' panics. So check a
stranger's document first, by `document.is_within(json.max_size, 100)`, or store a `json.RawJson`,
which may be of any depth.

## Keyed variables
To group by something, such as a total for each customer, use a kind's keyed form. Each key has that
kind's reads, writes and merge policy, as if it were a variable of its own.

```stet
import local/forkjoin { KeyedCounter, KeyedSet, Revision }

const count = KeyedCounter<Text>.new("count")
const pages = KeyedSet<Text, Int>.new("pages")

fn main() {
  book = ["to be or not", "to be"]
  var index = Revision.new()

  var forks = index.fork_many(book.size)
  forks.parallel_each((at, edit fork) => {
    for word in book[at].words() {
      count.add(edit fork, word, 1)
      pages.add(edit fork, word, at + 1)
    }
  })

  reports = index.join_all_with_keys(forks)
  count.remove_key(edit index, "or")
  for (word, total) in count.entries(index) {
    Console.print("{word}: {total}, on pages {pages.get(index, word).keys()}")
  }

  Console.print("both tasks wrote {count.merged_keys(reports[1]).join(", ")}")
}
```
```
be: 2, on pages [1, 2]
to: 2, on pages [1, 2]
not: 1, on pages [1]
both tasks wrote be, to
```

| Kind | An absent key reads as | A key is present while | `remove_key` |
|-|-|-|-|
| `KeyedCounter<K>` | 0 | any amount under it, even 0, hasn't been undone | leaves the sum of the amounts that no removal has undone |
| `KeyedSet<K, T>` | empty | it has an element | leaves the elements with an add that no removal has undone |
| `KeyedList<K, T>` | empty | it has an item | isn't there, since lists only grow |
| `KeyedCustom<K, T>` | the initial value | any value that it was given hasn't been undone | see below |

A key can be of any type that a set can hold, and comes after the revision in each call. Every kind
also has `has_key`, `key_count`, `keys` and `entries`, which pairs each present key with its value.
Keys are listed in an order that depends only on what they are. Using the name for a plain variable
too, or with another type of key, is a panic.

**A removal undoes just the writes to that key which its revision had seen.** So if two tasks each
remove a total of 5 while a third adds 1, the joins leave 1. A removal counts as a write, even to an
absent key. A removed key still takes memory until you call `forget_absent_keys`, which is described
under Costs of keys.

A custom key's merge runs only if both sides wrote the key, both have it, and the join leaves it
present. Its `base` is the ancestor's value, or the initial value if the key was absent there. If
just one side has the key, that side's value is kept whole.

**Keep totals in a `KeyedCounter`, and not in a custom key that gets removed.** The merge can't tell
that a side removed the key. With one that returns `mine + theirs - base`, two tasks that each
remove a key holding 5 and then add 1 leave **−3**, where a keyed counter has 2. And if one removes
it while the other adds 1, they leave 6, where a keyed counter has 1.

A report names a keyed variable once, and as merged if both sides wrote any of its keys, even
different ones. To get the keys that both wrote, join by `join_with_keys` or `join_all_with_keys`,
and pass the report to the variable's `merged_keys`.

## Revisions
| Call | What it does |
|-|-|
| `Revision.new()` | Starts a revision in which nothing has been written. |
| `fork()`, `fork_many(count)` | Makes revisions that start with this one's values. |
| `join(other)`, `join_all(others)` | Brings in the writes that this revision lacks, and uses `other` up. The `Report` names the variables that were `merged`, since both sides wrote them, and those that were `adopted` from `other` alone. |
| `join_with_keys(other)`, `join_all_with_keys(others)` | The same, but returns a `KeyedReport`, which also has the keys that both sides wrote. |
| `abandon(other)` | Discards `other` and its writes. Its forks can still be joined. Dropping it has the same results, but may leave snapshots behind (see Costs). |
| `ancestry_size()`, `shorten()` | Counts the snapshots that are kept for later joins, and drops the dead ones now. `join` and `abandon` also do that from time to time. |

Any revision can join or abandon any other, such as its grandchild, its sibling or its parent. To
take a task's changes so far and let it carry on, write `main.join(worker.fork())`. A change counts
once, however many joins carry it.

## Costs
A fork copies no values. Revisions share their storage, and each holds only the parts that it has
written. A join takes time for what the other side changed, and not for the size of the state.
Forking, one write and joining took about 2 µs in a small revision, and a task that wrote five
variables took about 25 µs in one with 100,000 of them. For a fixed number of workers, progress
reports take time roughly in proportion to their number: 64,000 from two workers took about 1 s. So
do reports from many tasks, in whatever order they report and are joined: 16,000 took under 1 s.
With 64,000 that reported to a monitor, a custom variable took little longer than a counter. The
lists below give the exceptions to all of this, and the scripts in test/ time large patterns.

Peers can join each other's forks without a hub. Such a join also takes time for the recent writes
that both sides have. For a fixed number of peers, time and memory grow roughly in proportion to the
rounds. Sixteen that all swap forks at once took 3 s and 130 MB for 40 rounds, with a counter, a set
and a list. Thirty-two that each join a fork of one random peer took 1 s and 30 MB, with a counter.

Once every other revision has been joined or abandoned, by whichever revision and in whatever order,
the one that's left keeps no snapshots. A task that stays alive doesn't keep the snapshots of work
that began after it was forked, unless it takes part. It does start with those that its parent had,
and keeps them until it hears back.

Each read, write and join of a custom variable compares its declaration, which includes the initial
value and any arguments that its merge carries. So keep those small: with a map of 10,000 entries,
10,000 writes took 0.8 s. A merge can read a large constant at no such cost. Each `get`, `set` and
`update` also takes time for the whole value: adding 20,000 entries to a `Map` one by one took 7 s,
and 80,000 took 85 s. A keyed variable doesn't have that cost.

To be sure that it can be read back, a write reads its value once if the type has a stand-in, is
written as text or has a reader of its own. A `json.Tree` only has its depth measured, which made
appending a document of 11 KB take half as long again. Other types need no check.

**Abandon a revision that you don't want, and don't just drop it.** A dropped revision can't be
known to be gone, so its snapshot may be kept for good. That goes for a helper that its task drops,
too: whoever joins or abandons the task takes over that cost. So have a task join or abandon its
helpers, or hand them to a revision that will.

While revisions are alive, these patterns cost more:
- A worker whose forks are joined elsewhere keeps a snapshot for each, until it hears back by
  `worker.join(main.fork())`.
- Two revisions that swap forks at the same moment keep two snapshots for each swap, until one joins
  the other. If they take turns, as in `a.join(b.fork())` and then `b.join(a.fork())`, they don't.
  Among many peers, each keeps a snapshot for most of the forks that any of them has made.
- So does a hub that answers its workers before it joins their reports, as one with queues may.
  With eight workers, 4,000 rounds took 21 s and 1 GB. If it joins the reports first, they take 2 s
  and 1 MB.
- Joining n tasks that each added the same element to a set and then forked takes time in n², and
  the element keeps each add until it's added again or removed. It took 0.6 s for 10,000. Batches
  with roots of their own count as such tasks, even if they run one after another.
- So does abandoning n forks of one worker, if news of that worker also reaches one revision by a
  second route. It took 2 s for 4,000. It doesn't happen if the forks are joined.
- So does bringing n new forks of an out-of-date revision up to date, since each has to take in
  every write and snapshot that its parent lacks. It took 1 s for 2,000. Have the parent catch up.
- So does handing a job from task to task, if each is a new fork that joins the one before it and
  reports. If they report to a monitor, memory is in n² too: 4,000 took 82 s and 2.1 GB. If they
  report to their parent before they join, 4,000 took 28 s. If they join first and then report to
  their parent, 200,000 take 2 s.
- So do n tasks that write a custom variable or key, if their reports reach one revision by two
  routes, such as directly and through a boss. It took 2 s for 4,000, and 84 s for 32,000, where a
  counter took 7 s.
- Peers that keep writing the same custom variable have to merge its values at many ancestors. Forty
  rounds took 14 s and 380 MB for the 16 above, and 16 s and 240 MB for the 32. Eighty took 34 s and
  790 MB, and 44 s and 630 MB. That was for an Int, and each merged value is kept, so a large one
  takes more. Have them report to one hub, and catch up with it afterward.
- Peers that abandon some of each other's forks are slower too. With a quarter abandoned, the 16
  took 28 s and 170 MB for 40 rounds.

### Costs of keys
A key's reads and writes, and a join, take time for the keys that they touch, apart from combining
lanes (see below), which adds a little to each write on average. Sixty-four tasks counted a million
words, drawn from 50,000, in 2 s, where a counter for each word and a set of the words took 4 s.
Progress reports and peers keep their pace as they do with plain variables, though peers that keep
writing one custom key take up to twice as long.

A counter's key with one lane (see below) takes about 350 bytes. **A removed key's value is freed**
once no snapshot has it. **The key itself is kept until you forget it,** with a fingerprint of its
writes, so that a later join can tell who wrote it. For a short key that's about 170 bytes, even if
it was never present. It doesn't slow a listing.

**To free that, call `owed.forget_absent_keys(edit revision)`** on a keyed counter, set or custom
variable. It forgets the keys that have been written and are now absent, including a set's key whose
last element was removed, and returns how many it forgot. A forgotten key is as though it had never
been written, and you can use it again. Its variable still counts as written. The call isn't a write
and runs no merge, and it returns 0 if the variable has never been written. A job that billed,
removed and forgot a million orders, a thousand at a time, stayed at 2 MB.

**It keeps a key that another revision may have seen,** and doesn't count it. Joining the two needs
that key's record, or a removal could be lost or a merge run needlessly. So:
- Once every other revision has been joined or abandoned, it forgets every absent key. The end of a
  batch is the best time to call it.
- Until then, it keeps each key that had been written by the time of a fork in this revision's past,
  unless it has heard back from both sides of that fork. So an idle task holds on to the keys from
  before it was forked, and to no later ones. A revision that's dropped holds on to them for good.
  With one dropped in each batch, nothing was forgotten, and 1,000 batches took 926 MB.
- A job that always has a recent fork alive may never get to forget a key that was written before
  one of those forks, since each new fork sees its removal. A pipeline of eight tasks that forgot
  after every eighth join freed only 125,000 keys of a million. Let all of its tasks end now and
  then.
- If workers stay alive and report their keys, it frees none of those, even if they catch up, and
  only slows the job. 400 batches of 1,000 keys took 92 s and 389 MB, against 4 s without the call.

The call's time doesn't depend on how many keys are present: forgetting 10,000 keys one by one,
among 100,000, took 0.1 s. It takes time for the absent keys, and while other revisions are alive,
for the snapshots too, which it may shorten. So these take time in n²:
- Calling it after each of n joins, while the other tasks are alive. It took 0.8 s for 4,000. One
  call that forgot 4,000 keys, while 4,000 tasks that had reported were alive, took 0.4 s.
- Calling it after removing each of n keys that it has to keep, since it tries those again. It took
  0.5 s for 4,000. With 100,000 such keys, each call took 80 ms.
- Calling it before each of n reports, in a worker that joins helpers and never hears back. It took
  57 s for 16,000, against 0.4 s without the call.

To undo just what a removal had seen, a counter's or custom variable's key keeps its writes in
*lanes*, of about 200 bytes each, until it's removed. A task that writes and is then joined leaves
none of its own. One that writes and then forks, to report or to start a helper, leaves one under
each key that it wrote, and later tasks reuse that lane. So a key may keep a lane for each such task
that was alive at once, and a join takes time for each lane that it brings or undoes. If a key has
over 16 lanes, a join or an abandoning now and then combines those that no other revision has seen.
So it may take some rounds for memory to level off, but repeating a round of tasks doesn't keep it
growing if any of these holds:
- Each round ends with just one revision left, whatever its tasks did, and even if they began as
  roots of their own.
- The tasks don't fork once they have written or joined.
- The tasks are forked from the root, and every fork is joined by the revision that made it.
- The tasks are forked from the root and report to it, it then joins them, and they have no helpers.
  They may catch up with it too.
- Each batch begins as a root of its own, and has joined or abandoned all of its forks by the time
  that it's joined.

Any other round that leaves only idle tasks beside the root adds no lanes for good. But it may leave
a few hundred bytes, however many keys it wrote, which removing and forgetting them doesn't free.
For example, a million rounds in which a task's helper reported to the root, and the root joined
both, took about 140 MB. That's freed once the root is the only revision left. Otherwise each round
may add lanes. Tasks that report leave some for good if, between rounds, the root sends a fork to an
observer that stays alive.

Removing a set's key is one write, however many elements it had. The first join to bring that
removal takes time for those, and later joins of tasks that removed them too don't: 2,000 tasks that
each replaced 100,000 elements took 0.2 s. But if the joining side still has an element that was
added before some task's fork, or reported by a task that was forked earlier, that task's join also
goes through the joining side's elements or the ancestor's, whichever are fewer.

Two patterns take time in n², since each join has many lanes to go through:
- After n tasks have each written a key and reported, n tasks that saw those writes each remove it,
  write it and report. It took 2.5 s for 4,000. Having the first n tasks remove it is as slow, if
  each was forked after the one before it had reported.
- Each of a chain of n revisions writes a key and forks the next, and they're joined youngest first.
  It took 7 s for 4,000. With a plain counter that's n² too, and took 0.8 s.

## What's proved, and what's tested
The compiler checks that forking, joining and your merge functions use no clock, random numbers or
other port, and that a revision isn't used after it's been joined or abandoned. test/refusals.sh
tries such merges and uses, and the types that are refused.

A join first finds the two sides' common ancestor, and then merges each variable against it. Parts
of both steps are proved, but **that a whole run gives the right result is only tested.**

The proofs share these gaps, which are only tested:
- **Noticing a change.** Each fork and write gets a random 128-bit number, and a join compares sums
  of those to see what has changed. The proofs cover the changes that it notices. They don't show
  that each number is new, or that every change alters a sum. Like a program that uses UUIDs, the
  package relies on those numbers not colliding.
- **Storing and reading.** Only a plain counter's `add` and `get` are proved. For other variables,
  it isn't proved that a call makes the write that it names, or that values and keys come back as
  they were stored. Nor is any read, size or listing, or `merged_keys`.
- **Many revisions at once.** The proofs are about one fork or one join. They don't cover
  `fork_many`, `join_all` or `join_all_with_keys`, or the order in which those join.

**Merging against the ancestor that was found:**

| | Proved | Only tested |
|-|-|-|
| Any variable | One that the other side hasn't written is left exactly as it was, except that a keyed one's lanes may be combined. | |
| The report | It names each variable that the other side wrote, once, and no other. That's under `merged` if this side wrote it too, and otherwise under `adopted`. Both are sorted. | |
| Counters | Each change is counted once, if the ancestor has just the changes that both sides have. | |
| Sets | An add made since the ancestor survives, and an older one does unless a side undid it. An element stays just if one of its adds survives. To save memory, a join combines some of an element's adds into one, which loses no element. | That it combines only adds that no other revision has seen, so that later removals undo the right ones. |
| Lists | This side's items stay as they were. The other side's new ones all come after them, in their order. | That an append after a join goes last. |
| Custom values | If one side wrote, its value is kept as it is. If both did, the value is the merge's answer for the ancestor's value, mine and theirs. The code that calls your merge runs only if both sides wrote, even when ancestors are merged. | That nothing else calls your merge, and that it gets the three values in that order. |
| Any key | A write or a removal changes no other key, and a removal leaves its key absent. A join leaves alone each key that the other side hasn't written, apart from combining its lanes. That changes no key's total, value, presence or record of writes. | Whether a key that the other side wrote is present after the join. That the lanes which get combined are ones that no other revision has seen, so that later removals undo the right amounts. |
| A list's or set's keys | If the key is present after a join, its items or elements were joined as a plain list's or set's are. | That a key stays present while it has an item or an element. |
| A counter's keys | An add raises the key's total by its amount. The rule for joining one lane (see Costs of keys) keeps each amount that either side has seen and neither has undone, once, if it's given correct records of that lane. | **A key's total after a join.** Nothing proves that a join applies that rule to every lane, or with correct records. So it's only tested that no amount is lost, counted twice or undone twice. |
| Custom keys | If the key is present after a join, its value is one side's or the merge's answer, by the rule under Keyed variables. The code that calls your merge runs only if both sides wrote the key, the other side has it, and the join leaves it present. | That the join finds your merge, and gives it the three values in order. That it doesn't run when this side lacks the key, and that nothing else calls it. |

**Forgetting** is proved to leave every present key and every other variable as it was, and not to
change whether its variable counts as written. The count that it returns is the number of absent
keys that it dropped. It's only tested that it drops the keys that it should, that this frees their
memory, and that no later join needs them.

**Finding the ancestor is proved in steps:**
- A fork starts with its parent's values and leaves them alone. Both sides record the fork, and keep
  a snapshot of those values.
- After any forks, joins and abandonings, a join finds exactly the latest common ancestors. Between
  them, those have just the writes that both sides have. This assumes that both revisions still have
  those ancestors, and that their records of past forks, including those in snapshots, are right.
- With one such ancestor, the join uses its snapshot. With none, it uses an empty one.
- Abandoning and shortening change no variable, except that abandoning may combine lanes as a join
  does. They never make a revision think that it has writes that it lacks. They may drop the
  snapshots of its past, but don't alter them.
- Shortening keeps each fork until this revision has heard from both of its sides. Its rule for the
  rest is enough to keep this revision's latest common ancestors with every other that's alive.

**That those steps fit together is only tested.** So the rules that a change counts once, and that
abandoning and shortening change no later result, still rest on tests for these:
- that the records and snapshots are still right after any number of joins and abandonings
- merging several latest common ancestors into one, and keeping the older snapshots and the links
  between forks which that needs
- that shortening's search follows its rule, and that abandoning drops no snapshot that's needed

It's also only tested that dead snapshots do get dropped, and so is everything under Costs.

| Test | What it does |
|-|-|
| tests/against_model.tests | Compares random tangles of forks and joins with a plain model that keeps all history, for plain and keyed variables, and for forgetting. One of its merges panics if it's called needlessly, or with the wrong ancestor. |
| core/ancestry.tests, tests/leftovers.tests | Compare shortening with a plain version of its rule, check the links between forks, and count the snapshots that random rounds leave. |
| tests/sweeping.tests | Compares long runs, in which lanes get combined, with a model of one keyed counter. |
| tests/reading_back.tests | Stores documents near the limit, and types that refuse some of their own values, by every kind of write and merge. |
| tests/rounds.tests | Repeats random rounds of tasks, and counts the bytes that they leave. |
| tests/tasks.tests | Runs tasks that finish in random orders. |
| tests/costs.tests | Counts the steps of forks and joins in states that are large in five different ways, among many keys, and after a large set's key is removed. |
| test/large.stet, test/pace.stet, test/crowds.stet | Run 50,000 tasks on real threads, other large patterns, random teams of workers with one boss or several, and crowds of tasks that report. They fail if time grows far faster than the work, and their .tests files put tighter limits on steps. |
| test/keyed.stet, test/memory.stet | Time large runs with keys, and check that rounds of many kinds of task, and of forgotten keys, don't make memory grow. |
| test/peers.stet | Limits the time and memory of 16 and 32 peers. Its .tests file counts the steps of random networks of peers. |

Four things are checked as the program runs, and panic: that a name is declared in only one way,
that what's stored can be read back, that a join doesn't bring a list's items a second time, and
that it doesn't leave two starts of one lane. It's only tested that the values which skip the second
check don't need it.

The proofs cover calls that return, for the types that this project uses. If a claim of your own
depends on this package, your prover repeats some of them for your types, which took about 40 s the
first time.
