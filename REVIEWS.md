# Reviews

## 2027-01-08, at d67f3d0
I found no wrong value, lost write or panic. There are three bugs in memory and time.

**What I tried**, through callers that aren't committed:
- 294,000 random runs of 80 to 2,000 steps, against a new model. They had up to 30 revisions and 150
  keys, with unrelated roots, abandoning, shortening and forgetting. Counters, sets, lists, reports,
  `merged_keys` and the counts of forgotten keys all agreed. A custom key that gets removed was
  checked only for its presence, and for holding a value that was written to it.
- Odd types: empty records and arrays, and optional keys and items. Floats and Sets as keys, and
  nested optionals, are refused when you build. Both of README.md's samples print what it says.
- Time and memory as rounds grow, for batches, pipelines, pools of workers, relays and peers, with
  and without forgetting, and for random rounds that README.md says don't grow.

The times are rough, since some of the runs shared the machine.

### Bugs, worst first
In 1 and 2, `add_all` adds 1 under each of the keys 0 to 99 of a `KeyedCounter<Int>`. The totals
come out right in all three.

**1. Memory grows with each round if reporting tasks also catch up with the root.**
```stet
var root = Revision.new()
idle = root.fork()
for _ in 0..rounds {
  var tasks = root.fork_many(3)
  for edit task in tasks { add_all(edit task); root.join(task.fork()) }
  while tasks.size > 0 {
    root.join(tasks.remove(0))
    for edit task in tasks { task.join(root.fork()) }
  }
}
```
- Right: memory stays level. README.md says so if "the tasks report to the root, which then joins
  them, and they have no helpers", and so does rule 18. README.md itself advises catching up.
- Seen: 10 MB after 200 rounds, and 97 MB after 2,000. With eight tasks, 33 MB and 273 MB. Without
  the line that catches up, both stay within 2 MB.

**2. Memory grows with each round if a batch starts from a root of its own.**
```stet
var root = Revision.new()
for _ in 0..rounds {
  var batch = Revision.new()
  add_all(edit batch)
  var helper = batch.fork()
  add_all(edit helper)
  batch.join(helper)
  root.join(batch)
}
```
- Right: memory stays level. NOTES.md allows joining two roots, and this meets two of README.md's
  conditions: "each round ends with just one revision left, whatever its tasks did", and "every fork
  in the round is joined by the revision that made it".
- Seen: 19 MB after 1,000 rounds, and 195 MB after 10,000, with no snapshots kept. With
  `batch = root.fork()`, it stays at 1 MB.

**3. Joining tasks that each replace a large set's key takes minutes.** The root adds 100,000
elements under one key of a `KeyedSet<Int, Int>`, and forks 2,000 tasks. Each calls `remove_key` on
that key, and then adds one element of its own under it. The root calls `join_all`.
- Right: a second or so. Each task made two writes to one key, and after the first join the root has
  none of the old elements. Rule 17 says that a join takes time for the keys that it touches, and
  README.md's slow patterns don't include this one.
- Seen: 172 s, and 9 s for 100 tasks. If the root removes the key and the tasks only add, it ends
  with the same 2,000 elements in 0.2 s.

### Known gaps, for the owner to decide
README.md or NOTES.md names each of these, but they could hurt the job in TICKET.md. Below, a batch
is case 6's: eight tasks add under 1,000 new keys in all, which the root then removes and forgets.
- **With workers that stay alive, forgetting frees nothing and slows the job down.** If eight
  long-lived workers report each batch by `root.join(worker.fork())`, every call returns 0. 400
  batches took 92 s and 389 MB, against 4 s and 353 MB without the call. It's still 0 if the workers
  catch up after each batch and forget too. This is the open question in NOTES.md.
- **A pipeline frees only some keys.** With eight tasks always running, and the keys removed and
  forgotten after every eighth join, it forgot 125,000 of a million, in 11 s and 155 MB. Doing that
  after every join forgot each key that it removed.
- **Each call pays for the keys that it has to keep.** Fill 100,000 keys, fork an idle task, and
  remove them. Adding, removing and forgetting one new key then takes 80 ms each time, so case 7's
  10,000 would take 13 minutes.
- **So does a worker for its snapshots.** One that joins a helper, removes its key, forgets and
  reports, 16,000 times without hearing back, took 57 s, against 0.4 s without forgetting.
- **Memory can grow though every key is forgotten.** Beside an idle task, a task adds under a new
  key and forks a helper, which adds under it and reports to the root. The root joins both, removes
  the key and forgets, which returns 1. That took 13 MB after 100,000 orders and 107 MB after a
  million, with no key left. A plain counter stays at 1 MB. README.md lets such rounds add lanes,
  but says that a key keeps those only until it's removed.
- **One dropped fork in each batch stops all forgetting,** if it's made before the keys are removed.
  Every call returned 0, and 1,000 batches took 926 MB.

## 2027-01-08, a second look, at d4f1318
I found no wrong value or lost write. There are two more bugs in time, and one panic on rare input.
The code hasn't changed since the review above, so its bugs still stand.

**What I tried**, through callers that aren't committed:
- The exact values of custom variables and of custom keys that get removed, which the review above
  left out. 176,000 random runs agreed with a new model, by a merge whose answer depends on its
  base, its order and each merge of ancestors. They had up to 300 steps and about 14 revisions, with
  unrelated roots, abandoning, dropping, shortening and forgetting.
- Eighteen types as items and custom values, and fifteen of them as keys and elements too, such as
  Decimals, Moments, i128s, long texts and records with defaults. Totals that leave an Int's range
  and come back. One name with two types whose bytes look alike, which panics as it should.
- Time as the work grows, for about 40 patterns with up to nine kinds of write, and for 700 random
  rounds with late or reordered reports and with workers that get replaced.
- A million custom keys and 125,000 keys of a set, written on real threads and then forgotten in
  batches. Memory stayed level.

The times are rough, since some of the runs shared the machine.

### Bugs, worst first
In 1 and 2, `add_one` adds 1 by `update` to a `CustomVariable<Int>` whose merge returns
`mine + theirs - base`. The totals come out right. A `KeyedCustom`'s key is about as slow.

**1. One join takes time in n², after n tasks that write a custom variable have reported to a
monitor.**
```stet
var root = Revision.new()
var monitor = root.fork(), tasks = root.fork_many(n)
for edit task in tasks { add_one(edit task); monitor.join(task.fork()); add_one(edit task) }
root.join_all(tasks)
add_one(edit monitor)
root.join(monitor)
```
- Right: a few seconds for 64,000 tasks. Rule 13 says that reports take time in proportion to the
  tasks. README.md's exception for custom variables is for peers that keep writing one, and here no
  task ever joins anything.
- Seen: 7 s for 16,000 tasks, 30 s for 32,000 and 93 s for 64,000, of which all but 3 s was the
  last line. With a `Counter`, 64,000 took 4 s in all.

**2. Reports of a custom variable take time in n² if they reach the root by two routes.**
```stet
var root = Revision.new()
var boss = root.fork(), tasks = root.fork_many(n)
for edit task in tasks {
  add_one(edit task); boss.join(task.fork())
  add_one(edit task); root.join(task.fork())
  add_one(edit boss); root.join(boss.fork())
}
root.join_all(tasks)
root.join(boss)
```
- Right: time in proportion to the tasks, by rule 13. README.md's exception for a second route is
  only for forks that are abandoned.
- Seen: 2 s for 4,000 tasks, 27 s for 16,000 and 84 s for 32,000. With a `Counter`, 32,000 took 7 s.

**3. One deep `json.Tree` is accepted, and then its whole list can't be read.**
```stet
var root = Revision.new()
docs = ListVariable<json.Tree>.new("docs")
inner = json.Tree.read_json("[".repeat(100) + "]".repeat(100)) else panic("this parses")
docs.append(edit root, :null)
docs.append(edit root, :list([inner]))
_ = docs.get(root)
```
- Right: both items, or a refusal before anything is stored. A Tree contains itself, and README.md
  says that code that writes such a type "is refused when you build". The input is rare, but a
  program that wraps a stranger's document in one more level can be given it.
- Seen: it builds, both appends return, and `size` is 2. Then `get` panics with "a variable's type
  must read what it wrote". A list only grows, so its other items are out of reach too. With 99 in
  place of 100, it works.

### Known gaps, for the owner to decide
README.md or NOTES.md names or implies each of these, but they could hurt a user.
- **A custom key can undo a write twice, or not at all.** With the merge above, the root adds 5
  under a key. Two tasks each remove it and add 1, and the joins leave **−3**, where a keyed counter
  has 2. If the root removes it while one task adds 1, the join leaves **6**, where a keyed counter
  has 1. Both follow README.md's rule for custom keys, and NOTES.md warns of the 6. But rule 15 says
  that no write is undone twice, and the merge can't tell that a side removed the key.
- **A hub that answers before it joins the reports keeps every snapshot.** Each round, eight
  workers add to a counter, fork a report and join `root.fork()`, and then the root joins the
  reports. 4,000 rounds took 21 s and 1 GB. If the root joins the reports first, they take 2 s and
  1 MB. README.md warns of swapping forks at the same moment, but that's how a hub with queues runs.
- **Handing a job from task to task can take memory in n², as well as time.** Each new fork of an
  idle root joins the task before it, adds to a counter, and reports to a monitor. That took 16 s
  and 576 MB for 2,000 tasks, and 82 s and 2.1 GB for 4,000. For forks of an out-of-date revision,
  README.md gives only the time, as 1 s for 2,000.
- **That's slow even if the root has every write.** If each new fork adds, reports to the root, and
  only then joins the task before it, 4,000 took 28 s. If it joins first, 200,000 take 2 s.
- **Each `update` takes time for the whole custom value.** Adding entries to a `Map` one by one took
  7 s for 20,000, and 85 s for 80,000. README.md says that values are stored as bytes, but under
  Costs it warns only of a large initial value.
