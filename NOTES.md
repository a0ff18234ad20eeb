# Notes

## Open questions about the spec
There are none.

## Rules that must always hold
1. Nobody sees my writes until they fork from me or join me, and I see nobody else's until then.
2. The same edits, forks and joins give the same result, whichever task finishes first. The order of
   a revision's joins is part of that pattern. It decides the order of a list's items, and which
   side a custom merge gets as `mine`.
3. No change is lost in a join, and none is counted twice, however many joins carry it.
4. Removing a set's element or a key undoes just the writes to it that the revision had seen, so an
   add wins over a removal that hadn't seen it. No write is undone twice, however many joins and
   removals reach it. That covers which writes stand, and not what a custom merge works out.
5. My merge function runs only when both sides wrote the variable, and it's given the value at their
   latest common ancestor. Several such ancestors are merged into one, in the order that the joining
   revision learned of them. That may run my merge on those ancestors, if both wrote the variable,
   and both sides of the join have written it since.
6. Each key of a keyed variable follows these rules as if it were a variable of its own. Writing or
   removing one key never changes another key's value, or runs its merge.
7. If a join leaves a custom key absent, no merge runs for it. Nor does one if just one side has the
   key, and that side's value is kept whole. Where the key was absent at the ancestor, the merge's
   base is the initial value.
8. A join's report names exactly the variables that both sides wrote. A keyed variable is named
   once, and as merged if both sides wrote any of its keys, even different ones.
9. A revision that I abandon changes no result, and its forks can be joined at any later time.
10. A key is forgotten only when I ask, and is then as though it had never been written, though its
    variable still counts as written. Forgetting isn't a write, runs no merge, and leaves every
    present key and every other variable as it was. It keeps each key that another living revision
    has seen one of this revision's writes to, and the one revision that's left forgets every absent
    key. Its time doesn't depend on how many keys are present.
11. Whatever a write or a join has stored can be read back. One that would store anything else
    panics instead. The panic shows the variable's name only in tests and `--dev` builds.

docs/costs.md lists the exceptions to the next three rules.

12. Ancestry that no join could need doesn't pile up, whether its revisions were joined or
    abandoned, and shortening it changes no result. When every other revision has been joined or
    abandoned, the one that's left keeps no snapshots, without being asked to shorten.
13. A run takes time roughly in proportion to its work, with plain variables or keyed ones:
    - A fixed number of workers take time for their progress reports, by however many routes their
      news arrives. That goes for a root that abandons some of the reports too, unless their news
      also takes a second route.
    - Many tasks that report take time for their number, in whatever order they report and are
      joined, and whichever kind of variable they write.
    - A fixed number of peers that join each other's forks take time, and memory, for their rounds,
      whether they write counters, sets or lists.
    - A key's reads and writes, and a join, take time for the keys that they touch, however many
      others there are. Once a removal of a set's key has been joined, later ones don't pay again
      for its elements.
14. Repeated rounds of tasks that add under the same counter keys and are joined don't make memory
    grow, whether the tasks are forks or new roots, and even if they report and catch up. A removed
    key's value is freed once no snapshot needs it.

## Other rules
These are the ones that SPEC.md, README.md and its pages in docs/ don't give.
- A write counts as one even if it leaves the value as it was, as adding 0 does. So does removing an
  element that a key doesn't have.
- If the closure of a custom variable's `update` fails, nothing is written.
- A join isn't a write. If both sides have merged the same writes of a custom variable, in different
  orders, the joining side keeps its value and the merge doesn't run.
- Revisions from two calls of `Revision.new` can be joined. Their ancestor is the initial values.
- A counter's total is kept exactly while it's outside an Int's range, so a join never fails on it.
  A keyed counter's `entries` fails with `Overflow` if any key's total is outside that range.
- A set's elements are returned in an order that depends only on what they are, as a variable's keys
  are. It isn't their sorted order.
- Removing a key, or an element under it, stores the key. So it's refused if the key can't be read.
- Forgetting covers a key that was removed without ever being present. It checks the variable's
  declaration, even if there's nothing to forget.
- An abandoned revision's earlier forks keep the writes that it had made by then.
- A revision hears that another has ended by forking from, joining or abandoning one that has heard.
  Until then it keeps that one's snapshot.
- While an abandoned revision's forks are alive, whoever abandoned it keeps a note of each. A note
  holds no values, and `ancestry_size` doesn't count it.
