# Reviews

## 2027-01-08, at d67f3d0
I found no wrong value, lost write or panic. There are three bugs in memory and time.

**What I tried**, through callers that aren't committed:
- 294,000 random runs of 80 to 2,000 steps, against a new model. They had up to 30 revisions and 150
  keys, with unrelated roots, abandoning, shortening and forgetting. Counters, sets, lists, reports,
  `merged_keys` and the counts of forgotten keys all agreed. A custom key that gets removed was
  checked only for its presence, and for holding a value that was written to it.
- Odd types: empty records and arrays, and optional keys and items. Floats and Sets as keys, and
  nested optionals, are refused when you build. Both of README.md's samples print what it says.
- Time and memory as rounds grow, for batches, pipelines, pools of workers, relays and peers, with
  and without forgetting, and for random rounds that README.md says don't grow.

The times are rough, since some of the runs shared the machine.

### Bugs, worst first
In 1 and 2, `add_all` adds 1 under each of the keys 0 to 99 of a `KeyedCounter<Int>`. The totals
come out right in all three.

**1. Memory grows with each round if reporting tasks also catch up with the root.**
```stet
var root = Revision.new()
idle = root.fork()
for _ in 0..rounds {
  var tasks = root.fork_many(3)
  for edit task in tasks { add_all(edit task); root.join(task.fork()) }
  while tasks.size > 0 {
    root.join(tasks.remove(0))
    for edit task in tasks { task.join(root.fork()) }
  }
}
```
- Right: memory stays level. README.md says so if "the tasks report to the root, which then joins
  them, and they have no helpers", and so does rule 18. README.md itself advises catching up.
- Seen: 10 MB after 200 rounds, and 97 MB after 2,000. With eight tasks, 33 MB and 273 MB. Without
  the line that catches up, both stay within 2 MB.

**2. Memory grows with each round if a batch starts from a root of its own.**
```stet
var root = Revision.new()
for _ in 0..rounds {
  var batch = Revision.new()
  add_all(edit batch)
  var helper = batch.fork()
  add_all(edit helper)
  batch.join(helper)
  root.join(batch)
}
```
- Right: memory stays level. NOTES.md allows joining two roots, and this meets two of README.md's
  conditions: "each round ends with just one revision left, whatever its tasks did", and "every fork
  in the round is joined by the revision that made it".
- Seen: 19 MB after 1,000 rounds, and 195 MB after 10,000, with no snapshots kept. With
  `batch = root.fork()`, it stays at 1 MB.

**3. Joining tasks that each replace a large set's key takes minutes.** The root adds 100,000
elements under one key of a `KeyedSet<Int, Int>`, and forks 2,000 tasks. Each calls `remove_key` on
that key, and then adds one element of its own under it. The root calls `join_all`.
- Right: a second or so. Each task made two writes to one key, and after the first join the root has
  none of the old elements. Rule 17 says that a join takes time for the keys that it touches, and
  README.md's slow patterns don't include this one.
- Seen: 172 s, and 9 s for 100 tasks. If the root removes the key and the tasks only add, it ends
  with the same 2,000 elements in 0.2 s.

### Known gaps, for the owner to decide
README.md or NOTES.md names each of these, but they could hurt the job in TICKET.md. Below, a batch
is case 6's: eight tasks add under 1,000 new keys in all, which the root then removes and forgets.
- **With workers that stay alive, forgetting frees nothing and slows the job down.** If eight
  long-lived workers report each batch by `root.join(worker.fork())`, every call returns 0. 400
  batches took 92 s and 389 MB, against 4 s and 353 MB without the call. It's still 0 if the workers
  catch up after each batch and forget too. This is the open question in NOTES.md.
- **A pipeline frees only some keys.** With eight tasks always running, and the keys removed and
  forgotten after every eighth join, it forgot 125,000 of a million, in 11 s and 155 MB. Doing that
  after every join forgot each key that it removed.
- **Each call pays for the keys that it has to keep.** Fill 100,000 keys, fork an idle task, and
  remove them. Adding, removing and forgetting one new key then takes 80 ms each time, so case 7's
  10,000 would take 13 minutes.
- **So does a worker for its snapshots.** One that joins a helper, removes its key, forgets and
  reports, 16,000 times without hearing back, took 57 s, against 0.4 s without forgetting.
- **Memory can grow though every key is forgotten.** Beside an idle task, a task adds under a new
  key and forks a helper, which adds under it and reports to the root. The root joins both, removes
  the key and forgets, which returns 1. That took 13 MB after 100,000 orders and 107 MB after a
  million, with no key left. A plain counter stays at 1 MB. README.md lets such rounds add lanes,
  but says that a key keeps those only until it's removed.
- **One dropped fork in each batch stops all forgetting,** if it's made before the keys are removed.
  Every call returned 0, and 1,000 batches took 926 MB.
