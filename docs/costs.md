# Costs
This page says what the package costs in time and memory, and lists the patterns that cost more. All
of it is measured or tested, and none of it is proved. The scripts in test/ time large patterns.

A revision keeps a *snapshot* of the variables at each past fork that a later join may need as its
common ancestor. A task *reports* to a revision when that one joins a fork of the task. It *catches
up*, or *hears back*, when it joins a fork of that revision.

## Forks and joins
A fork copies no values. Revisions share their storage, and each holds only the parts that it has
written. A join takes time for what the other side changed, and not for the size of the state.
Forking, one write and joining took about 2 µs in a small revision, and a task that wrote five
variables took about 25 µs in one with 100,000 of them. For a fixed number of workers, progress
reports take time roughly in proportion to their number: 64,000 from two workers took about 1 s.
Reports from many tasks are also in proportion to their number, in whatever order they report and
are joined: 16,000 took under 1 s. With 64,000 that reported to a monitor, a custom variable took
little longer than a counter. The lists below give the exceptions to all of this.

Peers can join each other's forks without a hub. Such a join also takes time for the recent writes
that both sides have. For a fixed number of peers, time and memory grow roughly in proportion to the
rounds. Sixteen that all swap forks at once took 3 s and 130 MB for 40 rounds, with a counter, a set
and a list. Thirty-two that each join a fork of one random peer took 1 s and 30 MB, with a counter.

## Snapshots
Once every other revision has been joined or abandoned, by whichever revision and in whatever order,
the one that's left keeps no snapshots. A task that stays alive doesn't keep the snapshots of work
that began after it was forked, unless it takes part. It does start with those that its parent had,
and keeps them until it hears back.

**Abandon a revision that you don't want, and don't just drop it.** A dropped revision can't be
known to be gone, so its snapshot may be kept for good. That goes for a helper that its task drops,
too: whoever joins or abandons the task takes over that cost. So have a task join or abandon its
helpers, or hand them to a revision that will.

## Custom values, and checking what is stored
Each read, write and join of a custom variable compares its declaration, which includes the initial
value and any arguments that its merge carries. So keep those small: with a map of 10,000 entries,
10,000 writes took 0.8 s. A merge can read a large constant at no such cost. Each `get`, `set` and
`update` also takes time for the whole value: adding 20,000 entries to a `Map` one by one took 7 s,
and 80,000 took 85 s. A keyed variable doesn't have that cost.

To be sure that it can be read back, a write reads its value once if the type has a stand-in, is
written as text or has a reader of its own. A `json.Tree` only has its depth measured, which made
appending a document of 11 KB take half as long again. Other types need no check.

## Patterns that cost more
These patterns keep extra snapshots while their revisions are alive:
- A worker whose forks are joined elsewhere keeps a snapshot for each, until it hears back by
  `worker.join(main.fork())`.
- Two revisions that swap forks at the same moment keep two snapshots for each swap, until one joins
  the other. If they take turns, as in `a.join(b.fork())` and then `b.join(a.fork())`, they don't.
  Among many peers, each keeps a snapshot for most of the forks that any of them has made.
- A hub that answers its workers before it joins their reports, as one with queues may, keeps a
  snapshot for most of their forks. With eight workers, 4,000 rounds took 21 s and 1 GB. If it joins
  the reports first, they take 2 s and 1 MB.

Some patterns get slower as they grow:
- Joining n tasks that each added the same element to a set and then forked takes time in n², and
  the element keeps each add until it's added again or removed. It took 0.6 s for 10,000. Batches
  with roots of their own count as such tasks, even if they run one after another.
- Abandoning n forks of one worker takes time in n², if news of that worker also reaches one
  revision by a second route. It took 2 s for 4,000. It doesn't happen if the forks are joined.
- Bringing n new forks of an out-of-date revision up to date takes time in n², since each has to
  take in every write and snapshot that its parent lacks. It took 1 s for 2,000. Have the parent
  catch up.
- Handing a job along n tasks takes time in n², if each is a new fork that joins the one before it
  and reports. If they report to a monitor, memory is in n² too: 4,000 took 82 s and 2.1 GB. If they
  report to their parent before they join, 4,000 took 28 s. If they join first and then report to
  their parent, 200,000 take 2 s.
- Reports from n tasks that write a custom variable or key take time in n², if they reach one
  revision by two routes, such as directly and through a boss. It took 2 s for 4,000, and 84 s for
  32,000, where a counter took 7 s.

These patterns slow peers down:
- Peers that keep writing the same custom variable have to merge its values at many ancestors. Forty
  rounds took 14 s and 380 MB for 16 peers that all swap forks, and 16 s and 240 MB for 32 that each
  join a fork of one random peer. Eighty took 34 s and 790 MB, and 44 s and 630 MB. That was for an
  Int, and each merged value is kept, so a large one takes more. Have them report to one hub, and
  catch up with it afterward.
- Peers that abandon some of each other's forks are slower. With a quarter abandoned, 16 that all
  swap forks took 28 s and 170 MB for 40 rounds.

## Keys
To undo just what a removal had seen, a counter's or custom variable's key keeps its writes in
*lanes* until it's removed. A lane is a running total that only one revision at a time adds to, and
it takes about 200 bytes.

A key's reads and writes, and a join, take time for the keys that they touch, apart from combining
lanes, which adds a little to each write on average. Sixty-four tasks counted a million words, drawn
from 50,000, in 2 s, where a counter for each word and a set of the words took 4 s. Progress reports
and peers keep their pace as they do with plain variables, though peers that keep writing one custom
key take up to twice as long.

A counter's key with one lane takes about 350 bytes. **A removed key's value is freed** once no
snapshot has it. **The key itself is kept until you forget it,** with a fingerprint of its writes,
so that a later join can tell who wrote it. For a short key that's about 170 bytes, even if it was
never present. It doesn't slow a listing.

### How many lanes a key keeps
A task that writes and is then joined leaves no lane of its own. One that writes and then forks, to
report or to start a helper, leaves one under each key that it wrote, and later tasks reuse that
lane. So a key may keep a lane for each such task that was alive at once, and a join takes time for
each lane that it brings or undoes. If a key has over 16 lanes, a join or an abandoning now and then
combines those that no other revision has seen. So it may take some rounds for memory to level off,
but repeating a round of tasks doesn't keep it growing if any of these holds:
- Each round ends with just one revision left, whatever its tasks did, and even if they began as
  roots of their own.
- The tasks don't fork once they have written or joined.
- The tasks are forked from the root, and every fork is joined by the revision that made it.
- The tasks are forked from the root and report to it, it then joins them, and they have no helpers.
  They may catch up with it too.
- Each batch begins as a root of its own, and has joined or abandoned all of its forks by the time
  that it's joined.

Any other round that leaves only idle tasks beside the root adds no lanes for good. But it may leave
a few hundred bytes, however many keys it wrote, which removing and forgetting them doesn't free.
For example, a million rounds in which a task's helper reported to the root, and the root joined
both, took about 140 MB. That's freed once the root is the only revision left. Otherwise each round
may add lanes. Tasks that report leave some for good if, between rounds, the root sends a fork to an
observer that stays alive.

Two patterns take time in n², since each join has many lanes to go through:
- After n tasks have each written a key and reported, n tasks that saw those writes each remove it,
  write it and report. It took 2.5 s for 4,000. Having the first n tasks remove it is as slow, if
  each was forked after the one before it had reported.
- Each of a chain of n revisions writes a key and forks the next, and they're joined youngest first.
  It took 7 s for 4,000. With a plain counter that's n² too, and took 0.8 s.

### Removing a set's key
Removing a set's key is one write, however many elements it had. The first join to bring that
removal takes time for those, and later joins of tasks that removed them too don't: 2,000 tasks that
each replaced 100,000 elements took 0.2 s. But if the joining side still has an element that was
added before some task's fork, or reported by a task that was forked earlier, that task's join also
goes through the joining side's elements or the ancestor's, whichever are fewer.

### Forgetting
[Keyed variables](keys.md#forgetting-absent-keys) says which keys `forget_absent_keys` frees, and
which jobs it can't help.

The call's time doesn't depend on how many keys are present: forgetting 10,000 keys one by one,
among 100,000, took 0.1 s. It takes time for the absent keys, and while other revisions are alive,
for the snapshots too, which it may shorten. That makes these patterns take time in n²:
- The call is made after each of n joins, while the other tasks are alive. It took 0.8 s for 4,000.
  One call that forgot 4,000 keys, while 4,000 tasks that had reported were alive, took 0.4 s.
- The call is made after removing each of n keys that it has to keep, so it tries those again. It
  took 0.5 s for 4,000. With 100,000 such keys, each call took 80 ms.
- The call is made before each of n reports, in a worker that joins helpers and never hears back. It
  took 57 s for 16,000, against 0.4 s without the call.
