# What's proved, and what's tested
This page gives the details behind the summary in [README.md](../README.md). It uses two words that
[Costs](costs.md) explains. A *snapshot* holds the variables as they were at a fork, and a *lane*
holds some of the writes to a counter's or custom variable's key.

The compiler checks that forking, joining and your merge functions use no clock, random numbers or
other port, and that a revision isn't used after it's been joined or abandoned. test/refusals.sh
tries such merges and uses, and the types that are refused.

A join first finds the two sides' common ancestor, and then merges each variable against it. Parts
of both steps are proved, but **that a whole run gives the right result is only tested.**

## Gaps in all of the proofs
The proofs share these gaps, which are only tested:
- **Noticing a change.** Each fork and write gets a random 128-bit number, and a join compares sums
  of those to see what has changed. The proofs cover the changes that it notices. They don't show
  that each number is new, or that every change alters a sum. Like a program that uses UUIDs, the
  package relies on those numbers not colliding.
- **Storing and reading.** Only a plain counter's `add` and `get` are proved. For other variables,
  it isn't proved that a call makes the write that it names, or that values and keys come back as
  they were stored. Nor is any read, size or listing, or `merged_keys`.
- **Many revisions at once.** The proofs are about one fork or one join. They don't cover
  `fork_many`, `join_all` or `join_all_with_keys`, or the order in which those join.

## Merging against the ancestor that was found
| | Proved | Only tested |
|-|-|-|
| Any variable | One that the other side hasn't written is left exactly as it was, except that a keyed one's lanes may be combined. | |
| The report | It names each variable that the other side wrote, once, and no other. That's under `merged` if this side wrote it too, and otherwise under `adopted`. Both are sorted. | |
| Counters | Each change is counted once, if the ancestor has just the changes that both sides have. | |
| Sets | An add made since the ancestor survives, and an older one does unless a side undid it. An element stays just if one of its adds survives. To save memory, a join combines some of an element's adds into one, which loses no element. | That it combines only adds that no other revision has seen, so that later removals undo the right ones. |
| Lists | This side's items stay as they were. The other side's new ones all come after them, in their order. | That an append after a join goes last. |
| Custom values | If one side wrote, its value is kept as it is. If both did, the value is the merge's answer for the ancestor's value, mine and theirs. The code that calls your merge runs only if both sides wrote, even when ancestors are merged. | That nothing else calls your merge, and that it gets the three values in that order. |
| Any key | A write or a removal changes no other key, and a removal leaves its key absent. A join leaves alone each key that the other side hasn't written, apart from combining its lanes. That changes no key's total, value, presence or record of writes. | Whether a key that the other side wrote is present after the join. That the lanes which get combined are ones that no other revision has seen, so that later removals undo the right amounts. |
| A list's or set's keys | If the key is present after a join, its items or elements were joined as a plain list's or set's are. | That a key stays present while it has an item or an element. |
| A counter's keys | An add raises the key's total by its amount. The rule for joining one lane keeps each amount that either side has seen and neither has undone, once, if it's given correct records of that lane. | **A key's total after a join.** Nothing proves that a join applies that rule to every lane, or with correct records. So it's only tested that no amount is lost, counted twice or undone twice. |
| Custom keys | If the key is present after a join, its value is one side's or the merge's answer, by the rule in [Keyed variables](keys.md#custom-keys). The code that calls your merge runs only if both sides wrote the key, the other side has it, and the join leaves it present. | That the join finds your merge, and gives it the three values in order. That it doesn't run when this side lacks the key, and that nothing else calls it. |

**Forgetting** is proved to leave every present key and every other variable as it was, and not to
change whether its variable counts as written. The count that it returns is the number of absent
keys that it dropped. It's only tested that it drops the keys that it should, that this frees their
memory, and that no later join needs them.

## Finding the ancestor
This is proved in steps:
- A fork starts with its parent's values and leaves them alone. Both sides record the fork, and keep
  a snapshot of those values.
- After any forks, joins and abandonings, a join finds exactly the latest common ancestors. Between
  them, those have just the writes that both sides have. This assumes that both revisions still have
  those ancestors, and that their records of past forks, including those in snapshots, are right.
- With one such ancestor, the join uses its snapshot. With none, it uses an empty one.
- Abandoning and shortening change no variable, except that abandoning may combine lanes as a join
  does. They never make a revision think that it has writes that it lacks. They may drop the
  snapshots of its past, but don't alter them.
- Shortening keeps each fork until this revision has heard from both of its sides. Its rule for the
  rest is enough to keep this revision's latest common ancestors with every other that's alive.

**That those steps fit together is only tested.** So the rules that a change counts once, and that
abandoning and shortening change no later result, still rest on tests for these:
- that the records and snapshots are still right after any number of joins and abandonings
- merging several latest common ancestors into one, and keeping the older snapshots and the links
  between forks which that needs
- that shortening's search follows its rule, and that abandoning drops no snapshot that's needed

It's also only tested that dead snapshots do get dropped, and so is everything in [Costs](costs.md).
[Tests](tests.md) says what the tests do.

## Checks as the program runs
Four things are checked as the program runs, and panic: that a name is declared in only one way,
that what's stored can be read back, that a join doesn't bring a list's items a second time, and
that it doesn't leave two starts of one lane. It's only tested that the values which skip the second
check don't need it.

## Relying on the proofs
The proofs cover calls that return, for the types that this project uses. If a claim of your own
depends on this package, your prover repeats some of them for your types, which took about 40 s the
first time.
