# forkjoin

This Stet package gives each parallel task a private revision of your variables, and then joins the
revisions by each variable's merge policy. Tasks share nothing that can change, so they need no
locks, and the result doesn't depend on which of them finished first.

Use it when several tasks contribute to the same totals, sets or logs, and you want the same answer
on every run. You *fork* a revision for each task, which copies no values. The task reads and writes
its own revision, and then you *join* that back into yours.

## Getting started
Run `stet add PATH/TO/THIS/FOLDER local/forkjoin` in your project. Then put `may use Random`,
indented, below the package's entry in package.stet. `Revision.new` uses that to tell its revisions
from all others.

This program handles three orders in parallel. Save it as src/main.stet, and run it with
`stet run src/main.stet`.

```stet
import local/forkjoin { Counter, CustomVariable, ListVariable, Revision, SetVariable }

const total = Counter.new("total")
const customers = SetVariable<Text>.new("customers")
const log = ListVariable<Text>.new("log")
const largest = CustomVariable<Int>.new("largest", 0, keep_larger)

fn keep_larger(_base: Int, mine: Int, theirs: Int) -> Int { max(mine, theirs) }

fn main() {
  orders = [("Ann", 30), ("Bo", 75), ("Ann", 20)]
  var day = Revision.new()

  var forks = day.fork_many(orders.size)
  forks.parallel_each((at, edit fork) => {
    (customer, amount) = orders[at]
    total.add(edit fork, amount)
    customers.add(edit fork, customer)
    log.append(edit fork, "{customer} paid {amount}")
    largest.set(edit fork, amount)
  })

  reports = day.join_all(forks)
  Console.print("{total.get(day)} from {customers.size(day)}, at most {largest.get(day)}")
  Console.print(log.get(day).join(", "))
  Console.print("the last join merged {reports[2].merged.join(", ")}")
}
```
It prints:
```
125 from 2, at most 75
Ann paid 30, Bo paid 75, Ann paid 20
the last join merged customers, largest, log, total
```
If your tasks wait for files or the network, use `tasks.each(edit forks, …)` in place of
`parallel_each`. In demo/main.stet, tasks fork tasks of their own.

**Join in an order that you choose,** as `join_all` does, and not as tasks finish. That order
decides the order of a list's items, and which side a custom merge sees as `mine`.

## Variables
| Kind | Writes | Reads | When both sides of a join wrote it |
|-|-|-|-|
| `Counter` | `add` | `get` | Both sides' amounts are added. `get` fails with `Overflow` if the total isn't an Int. |
| `SetVariable<T>` | `add`, `remove` | `get`, `has`, `size` | Both sides' changes are made. An add wins over a removal that hadn't seen it. |
| `ListVariable<T>` | `append` | `get`, `size` | The other side's new items go after this side's. |
| `CustomVariable<T>` | `set`, `update` | `get` | Your `merge(base, mine, theirs)` decides. `base` is the value at the common ancestor. |

A variable is known by its name, and using one name in two different ways is a panic. Values are
stored as bytes, so a type of your own needs a line such as `Order is Bytes`. A write or a join
panics if it would store something that can't be read back, such as a `json.Tree` that's over 100
levels deep. [Declaring and storing variables](docs/variables.md) gives these limits in full.

To group by something, such as a total for each customer, use `KeyedCounter`, `KeyedSet`,
`KeyedList` or `KeyedCustom`. Each key acts as a variable of its own. Keep totals in a
`KeyedCounter`, since a custom merge can't tell that a key was removed. A removed key takes memory
until you forget it. [Keyed variables](docs/keys.md) has an example, and covers both points.

## Revisions
| Call | What it does |
|-|-|
| `Revision.new()` | Starts a revision in which nothing has been written. |
| `fork()`, `fork_many(count)` | Makes revisions that start with this one's values. |
| `join(other)`, `join_all(others)` | Brings in the writes that this revision lacks, and uses `other` up. The `Report` names the variables that were `merged`, since both sides wrote them, and those that were `adopted` from `other` alone. |
| `join_with_keys(other)`, `join_all_with_keys(others)` | The same, but returns a `KeyedReport`, which also has the keys that both sides wrote. |
| `abandon(other)` | Discards `other` and its writes. Its forks can still be joined. Dropping it has the same results, but may waste memory (see Costs). |
| `ancestry_size()`, `shorten()` | Counts the past states that are kept for later joins, and *shortens* that record by dropping the dead ones now. `join` and `abandon` also do that from time to time. |

Any revision can join or abandon any other, such as its grandchild, its sibling or its parent. To
take a task's changes so far and let it carry on, write `main.join(worker.fork())`. A change counts
once, however many joins carry it. To print a report, print its `merged` and `adopted` fields.

## Costs
A join takes time for what the other side changed, and not for the size of the state. Forking, one
write and joining took about 2 µs in a small revision.

A revision keeps a *snapshot* of the variables at each fork that a later join may need. Once every
other revision has been joined or abandoned, the one that's left keeps none. So **abandon a revision
that you don't want, and don't just drop it,** or its snapshot may be kept for good.

Each read and write of a custom variable takes time for its whole value, so keep a large map in a
keyed variable. Some patterns take far more time or memory than their work suggests. Read
[Costs](docs/costs.md) before you have peers join each other's forks, send reports by several routes
or keep workers alive for a long job.

## What's proved, and what's tested
The compiler checks that forking, joining and your merge functions use no clock, random numbers or
other port, and that a revision isn't used after it's been joined or abandoned.

A join first finds the two sides' common ancestor, and then merges each variable against it. Parts
of both steps are proved, but **that a whole run gives the right result is only tested.**

These things are proved of a single join, for the changes that it notices:
- It finds exactly the latest common ancestors, if both sides still have those, and their records of
  past forks are right.
- It counts each change to a plain counter once, if the ancestor has just the changes that both
  sides have.
- An add to a set survives if it was made since the ancestor, and an older one does unless a side
  undid it.
- The other side's new list items come after this side's, in their order.
- The code that calls a custom merge runs only if both sides wrote the variable or key.
- A variable or key that the other side hasn't written keeps its value, and the report names just
  the variables that the other side did write.

It's also proved that abandoning, shortening and forgetting leave every present value as it was.

These things are only tested, mostly by comparing random runs with a plain model:
- The records of past forks stay right, and several common ancestors are merged correctly.
- Abandoning and shortening change no later result.
- A keyed counter has the right totals after a join.
- Values come back as they were stored. That's proved only for a plain counter.
- A join notices every change. Like a program that uses UUIDs, it relies on random 128-bit numbers
  not colliding.
- Time and memory are as described under Costs.

[What's proved](docs/proofs.md) gives each proof's exact reach, and [Tests](docs/tests.md) says what
the tests do. To change the package, start with [AGENTS.md](AGENTS.md) and [NOTES.md](NOTES.md).
