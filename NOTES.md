# Notes

## Open questions about the spec
- Is a panic enough for a value that can't be read back? The ticket asks for a message that names
  the variable, but Stet shows a panic's values only in tests and `--dev` builds. A failure could
  name it in any build, but every program that writes or joins would have to handle or declare it.

## Rules that must always hold
1. Nobody sees my writes until they fork from me or join me, and I see nobody else's until then.
2. The same edits, forks and joins give the same result, whichever task finishes first.
3. No change is lost in a join, and none is counted twice, however many joins carry it.
4. My merge function runs only when both sides wrote the variable, and it's given the value at their
   latest common ancestor.
5. A revision that I abandon changes no result, and its forks can be joined at any later time.
6. Ancestry that no join could need doesn't pile up, whether its revisions were joined or abandoned,
   and shortening it changes no result. When every other revision has been joined or abandoned, the
   one that's left keeps no snapshots, without being asked to shorten.
7. A join's report names exactly the variables that both sides wrote. A keyed variable is named
   once, and as merged if both sides wrote any of its keys, even different ones.
8. The order of a revision's joins is part of "the pattern of forks and joins". It decides the order
   of a list's items, and which side a custom merge gets as `mine`.
9. An add to a set wins over a removal that hadn't seen it. A removal only undoes the adds that its
   revision had seen.
10. Several latest common ancestors are merged into one, in the order that the joining revision
    learned of them. That may run a custom merge on those ancestors, if both wrote the variable, and
    both sides of the join have written it since.
11. For a fixed number of workers, progress reports take time roughly in proportion to their number,
    by however many routes their news arrives. That goes for a root that abandons some of them too,
    unless their news also takes a second route.
12. For a fixed number of peers that join each other's forks, a long run's time and memory grow
    roughly in proportion to its rounds, whether they write counters, sets or lists.
13. Progress reports from many tasks take time roughly in proportion to the number of tasks, in
    whatever order they report and are joined, and whichever kind of variable they write. README.md
    lists the exceptions to rules 6, 11 to 13 and 17, under Costs.
14. Each key of a keyed variable follows these rules as if it were a variable of its own. Writing or
    removing one key never changes another key's value, or runs its merge.
15. Removing a key undoes just the writes to it that the revision had seen. No write to a key is
    lost unless a removal had seen it, and none is counted twice or undone twice, however many joins
    and removals reach it. That covers which writes stand, and not what a custom merge works out.
16. If a join leaves a custom key absent, no merge runs for it. Nor does one if just one side has
    the key, and that side's value is kept whole. Where the key was absent at the ancestor, the
    merge's base is the initial value.
17. A key's reads and writes, and a join, take time for the keys that they touch, however many
    others there are. Progress reports and peers keep their pace as they do with plain variables.
    Once a removal of a set's key has been joined, later ones don't pay again for its elements.
18. Repeated rounds of tasks that add under the same counter keys and are joined don't make memory
    grow, whether the tasks are forks or new roots, and even if they report and catch up. A removed
    key's value is freed once no snapshot needs it. README.md lists what does grow, under Costs.
19. Programs without keyed variables need no change, and give the same results as quickly.
20. Forgetting a variable's absent keys leaves every present key, and every other variable, as it
    was. It isn't a write, and runs no merge. Its time doesn't depend on how many keys are present.
21. A forgotten key is as though it had never been written, but its variable still counts as
    written. Nothing is forgotten unless I ask, and programs that don't ask give the same results as
    quickly.
22. Forgetting keeps each key that another living revision has seen one of this revision's writes
    to. The one revision that's left forgets every absent key.
23. Whatever a write or a join has stored can be read back. One that would store anything else
    panics instead, and names the variable.

## Other rules
- A write counts as one even if it leaves the value as it was, as adding 0 does. So does removing a
  key that's absent, or an element that a key doesn't have.
- A set's or list's key is present while it holds something. A counter's or custom variable's key is
  present while any amount or value written to it, even 0, hasn't been undone.
- Forgetting covers any key that has been written and is absent, even one that was never present.
  It checks the variable's declaration, even if there's nothing to forget.
- A custom key's value is kept whole, so it may still show a write that a removal has undone.
- A join isn't a write. If both sides have merged the same writes of a custom variable, in different
  orders, the joining side keeps its value and the merge doesn't run.
- Revisions from two calls of `Revision.new` can be joined. Their ancestor is the initial values.
- A counter's total is kept exactly while it's outside an Int's range, so a join never fails on it.
  A keyed counter's `entries` fails with `Overflow` if any key's total is outside that range.
- Removing a key, or an element under it, stores the key. So it's refused if the key can't be read.
- If the closure of a custom variable's `update` fails, nothing is written.
- A set's elements and a variable's keys are returned in an order that depends only on what they
  are. It isn't their sorted order.
- An abandoned revision's earlier forks keep the writes that it had made by then.
- A revision hears that another has ended by forking from, joining or abandoning one that has heard.
  Until then it keeps that one's snapshot.
- While an abandoned revision's forks are alive, whoever abandoned it keeps a note of each. A note
  holds no values, and `ancestry_size` doesn't count it.
