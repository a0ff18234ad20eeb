# Keyed variables
To group by something, such as a total for each customer, use a kind's keyed form. Each key has that
kind's reads, writes and merge policy, as if it were a variable of its own.

```stet
import local/forkjoin { KeyedCounter, KeyedSet, Revision }

const count = KeyedCounter<Text>.new("count")
const pages = KeyedSet<Text, Int>.new("pages")

fn main() {
  book = ["to be or not", "to be"]
  var index = Revision.new()

  var forks = index.fork_many(book.size)
  forks.parallel_each((at, edit fork) => {
    for word in book[at].words() {
      count.add(edit fork, word, 1)
      pages.add(edit fork, word, at + 1)
    }
  })

  reports = index.join_all_with_keys(forks)
  count.remove_key(edit index, "or")
  for (word, total) in count.entries(index) {
    Console.print("{word}: {total}, on pages {pages.get(index, word).keys()}")
  }

  Console.print("both tasks wrote {count.merged_keys(reports[1]).join(", ")}")
}
```
```
be: 2, on pages [1, 2]
to: 2, on pages [1, 2]
not: 1, on pages [1]
both tasks wrote be, to
```

## The four kinds
| Kind | An absent key reads as | A key is present while | `remove_key` |
|-|-|-|-|
| `KeyedCounter<K>` | 0 | any amount under it, even 0, hasn't been undone | leaves the sum of the amounts that no removal has undone |
| `KeyedSet<K, T>` | empty | it has an element | leaves the elements with an add that no removal has undone |
| `KeyedList<K, T>` | empty | it has an item | isn't there, since lists only grow |
| `KeyedCustom<K, T>` | the initial value | any value that it was given hasn't been undone | see below |

A key can be of any type that a set can hold, and comes after the revision in each call. Every kind
also has `has_key`, `key_count`, `keys` and `entries`, which pairs each present key with its value.
Keys are listed in an order that depends only on what they are. Using the name for a plain variable
too, or with another type of key, is a panic.

## Removing a key
**A removal undoes just the writes to that key which its revision had seen.** So if two tasks each
remove a total of 5 while a third adds 1, the joins leave 1. A removal counts as a write, even to an
absent key. A removed key still takes memory until you call `forget_absent_keys`, which is described
below.

## Custom keys
A custom key's merge runs only if both sides wrote the key, both have it, and the join leaves it
present. Its `base` is the ancestor's value, or the initial value if the key was absent there. If
just one side has the key, that side's value is kept whole.

**Keep totals in a `KeyedCounter`, and not in a custom key that gets removed.** The merge can't tell
that a side removed the key. With one that returns `mine + theirs - base`, two tasks that each
remove a key holding 5 and then add 1 leave **−3**, where a keyed counter has 2. And if one removes
it while the other adds 1, they leave 6, where a keyed counter has 1.

## Reports
A report names a keyed variable once, and as merged if both sides wrote any of its keys, even
different ones. To get the keys that both wrote, join by `join_with_keys` or `join_all_with_keys`,
and pass the report to the variable's `merged_keys`.

## Forgetting absent keys
**To free the memory of removed keys, call `owed.forget_absent_keys(edit revision)`**, where `owed`
is a keyed counter, set or custom variable. It forgets the keys that have been written and are now
absent, including a set's key whose last element was removed, and returns how many it forgot. A
forgotten key is as though it had never been written, and you can use it again. Its variable still
counts as written. The call isn't a write and runs no merge, and it returns 0 if the variable has
never been written. A job that billed, removed and forgot a million orders, a thousand at a time,
stayed at 2 MB.

Forgetting can change what a later join gives a custom key. If a revision's only writes to the key
have been forgotten, the join doesn't count them, and may keep the other side's value where it would
have run the merge.

**The call keeps a key that another revision may have seen,** and doesn't count it. Joining the two
needs that key's record, or a removal could be lost or a merge run needlessly. This has some
consequences:
- Once every other revision has been joined or abandoned, it forgets every absent key. The end of a
  batch is the best time to call it.
- Until then, it keeps each key that had been written by the time of a fork in this revision's past,
  unless it has heard back from both sides of that fork. So an idle task holds on to the keys from
  before it was forked, and to no later ones. A revision that's dropped holds on to them for good.
  With one dropped in each batch, nothing was forgotten, and 1,000 batches took 926 MB.
- A job that always has a recent fork alive may never get to forget a key that was written before
  one of those forks, since each new fork sees its removal. A pipeline of eight tasks that forgot
  after every eighth join freed only 125,000 keys of a million. Let all of its tasks end now and
  then.
- If workers stay alive and report their keys, it frees none of those, even if they catch up, and
  only slows the job. 400 batches of 1,000 keys took 92 s and 389 MB, against 4 s without the call.

[Costs](costs.md#forgetting) says how long the call takes.
