# forkjoin

A Stet package that gives each parallel task a private revision of your variables, and then joins
the revisions by each variable's merge policy. Tasks share nothing that can change, so they need no
locks, and the result doesn't depend on which of them finished first.

## Getting started
Run `stet add PATH/TO/THIS/FOLDER local/forkjoin` in your project. Then put `may use Random`,
indented, below the package's entry in package.stet. `Revision.new` uses that to tell its revisions
from all others.

```stet
import local/forkjoin { Counter, CustomVariable, ListVariable, Revision, SetVariable }

const total = Counter.new("total")
const customers = SetVariable<Text>.new("customers")
const log = ListVariable<Text>.new("log")
const largest = CustomVariable<Int>.new("largest", 0, keep_larger)

fn keep_larger(_base: Int, mine: Int, theirs: Int) -> Int { max(mine, theirs) }

fn main() {
  orders = [("Ann", 30), ("Bo", 75), ("Ann", 20)]
  var day = Revision.new()

  var forks = day.fork_many(orders.size)
  forks.parallel_each((at, edit fork) => {
    (customer, amount) = orders[at]
    total.add(edit fork, amount)
    customers.add(edit fork, customer)
    log.append(edit fork, "{customer} paid {amount}")
    largest.set(edit fork, amount)
  })

  reports = day.join_all(forks)
  Console.print("{total.get(day)} from {customers.size(day)}, at most {largest.get(day)}")
  Console.print(log.get(day).join(", "))
  Console.print("the last join merged {reports[2].merged.join(", ")}")
}
```
```
125 from 2, at most 75
Ann paid 30, Bo paid 75, Ann paid 20
the last join merged customers, largest, log, total
```
If your tasks wait for files or the network, use `tasks.each(edit forks, …)` in place of
`parallel_each`. In demo/main.stet, tasks fork tasks of their own.

**Join in an order that you choose,** as `join_all` does, and not as tasks finish. That order decides
the order of a list's items, and which side a custom merge sees as `mine`.

## Variables
| Kind | Writes | Reads | When both sides of a join wrote it |
|-|-|-|-|
| `Counter` | `add` | `get` | Both sides' amounts are added. `get` fails with `Overflow` if the total isn't an Int. |
| `SetVariable<T>` | `add`, `remove` | `get`, `has`, `size` | Both sides' changes are made. An add wins over a removal that hadn't seen it. |
| `ListVariable<T>` | `append` | `get`, `size` | The other side's new items go after this side's. |
| `CustomVariable<T>` | `set`, `update` | `get` | Your `merge(base, mine, theirs)` decides. `base` is the value at the common ancestor. |

A variable is known by its name, so you can also declare one as you go, as in
`Counter.new("hits/{page}")`. Using one name with two kinds, shapes of type, initial values or merge
functions is a panic.

Values are stored as bytes, so a type of your own needs a line such as `Order is Bytes`. One that
contains itself or skips a field is refused when you build.

## Revisions
| Call | What it does |
|-|-|
| `Revision.new()` | Starts a revision in which nothing has been written. |
| `fork()`, `fork_many(count)` | Makes revisions that start with this one's values. |
| `join(other)`, `join_all(others)` | Brings in the writes that this revision lacks, and uses `other` up. The `Report` names the variables that were `merged`, since both sides wrote them, and those that were `adopted` from `other` alone. |
| `abandon(other)` | Discards `other` and its writes. Its forks can still be joined. Dropping it has the same results, but may leave snapshots behind (see Costs). |
| `ancestry_size()`, `shorten()` | Counts the snapshots that are kept for later joins, and drops the dead ones now. `join` and `abandon` also do that from time to time. |

Any revision can join or abandon any other, such as its grandchild, its sibling or its parent. To
take a task's changes so far and let it carry on, write `main.join(worker.fork())`. A change counts
once, however many joins carry it.

## Costs
A fork copies no values. Revisions share their storage, and each holds only the parts that it has
written. A join takes time for what the other side changed, and not for the size of the state.
Forking, one write and joining took under 1 µs in a small revision, and a task that wrote five
variables took about 25 µs in one with 100,000 of them. For a fixed number of workers, progress
reports take time roughly in proportion to their number: 64,000 from two workers took about 1 s.
test/large.stet and test/pace.stet time large patterns.

Once every other revision has been joined or abandoned, by whichever revision and in whatever order,
the one that's left keeps no snapshots. A task that stays alive doesn't keep the snapshots of work
that it took no part in.

**Abandon a revision that you don't want, and don't just drop it.** A dropped revision can't be known
to be gone, so its snapshot may be kept for good. That goes for a helper that its task drops, too:
whoever joins or abandons the task takes over that cost. So have a task join or abandon its helpers,
or hand them to a revision that will.

While revisions are alive, four patterns cost more:
- A worker whose forks are joined elsewhere keeps a snapshot for each, until it hears back by
  `worker.join(main.fork())`.
- Two revisions that swap forks at the same moment keep two snapshots for each swap, until one joins
  the other. If they take turns, as in `a.join(b.fork())` and then `b.join(a.fork())`, they don't.
- Joining n tasks' forks takes time in n², unless those tasks have been joined first. It took 4 s
  for 10,000.
- So does joining n tasks that each added the same element to a set and then forked. It took 0.6 s
  for 10,000.

## What's proved, and what's tested
The compiler checks that forking, joining and your merge functions use no clock, random numbers or
other port, and that a revision isn't used after it's been joined.

These steps of a join are proved, given the right common ancestor:
- A counter's formula counts each change that either side has exactly once.
- Of the adds of a set's element, a new one survives, and an older one does unless a side undid it.
- A custom variable that the joining side hasn't written takes the other side's value as it is.

All else is only tested. That includes finding the ancestor, telling which side wrote a variable,
when a custom merge runs, lists, reports, abandoning and shortening. The main test compares random
tangles of forks and joins with a plain model that keeps all history (tests/model.tests). Others
repeat random rounds of joins and abandonings and count the snapshots that are left, time the reports
of random teams of workers, run tasks that finish in random orders, and run 50,000 tasks on real
threads.

Forks and writes are told apart by random 128-bit numbers, so the package also relies on those not
colliding, as a program does with UUIDs.
