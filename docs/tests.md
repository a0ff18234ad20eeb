# Tests
`stet test` runs the tests, and `stet test --scripts` runs the scripts too.

## Where a test belongs
- **tests/ is for ordinary tests,** which use the package as a caller would. Most new tests go here.
- **test/ is for scripts,** which Stet looks for under that name. A script is a real program, so
  write one only for what a test can't see: real time, the process's memory, or what the compiler
  says. A .tests file beside a script counts the steps of smaller runs of the same work.
- **A .tests file in core/** checks what the package's calls don't show.

## Shared helpers
Look in these before you write a helper. A script can import only the .stet files.

| File | What it has |
|-|-|
| tests/merges.stet | It has merge functions, such as `add_both` and `spell_out`. |
| tests/counting.tests | It has a counter, and `fork_and_add`. |
| tests/panics.tests | It has `expect_panic`. |
| tests/work.tests | It counts steps, and `expect_steady_pace` limits those of a larger run. |
| tests/model.tests | It has the plain model, which must call nothing of the package. |
| test/workloads.stet | It has the work that several scripts run, such as `report_once_each`. |
| test/timing.stet | It compares real times, and gives each comparison three tries. |

## The main tests
| Test | What it does |
|-|-|
| tests/against_model.tests | Compares random tangles of forks and joins with a plain model that keeps all history, for plain and keyed variables, and for forgetting. One of its merges panics if it's called needlessly, or with the wrong ancestor. |
| core/ancestry.tests, tests/leftovers.tests | Compare shortening with a plain version of its rule, check the links between forks, and count the snapshots that random rounds leave. |
| tests/sweeping.tests | Compares long runs, in which lanes get combined, with a model of one keyed counter. |
| tests/reading_back.tests | Stores documents near the limit, and types that refuse some of their own values, by every kind of write and merge. |
| tests/rounds.tests | Repeats random rounds of tasks, and counts the bytes that they leave. |
| tests/tasks.tests | Runs tasks that finish in random orders. |
| tests/costs.tests | Counts the steps of forks and joins in states that are large in five different ways, among many keys, and after a large set's key is removed. |
| test/large.stet, test/pace.stet, test/crowds.stet | Run 50,000 tasks on real threads, other large patterns, random teams of workers with one boss or several, and crowds of tasks that report. They fail if time grows far faster than the work, and their .tests files put tighter limits on steps. |
| test/keyed.stet, test/memory.stet | Time large runs with keys, and check that rounds of many kinds of task, and of forgotten keys, don't make memory grow. |
| test/peers.stet | Limits the time and memory of 16 and 32 peers. Its .tests file counts the steps of random networks of peers. |
| test/refusals.sh | Checks that the compiler refuses each misuse that these pages say it does. |
| test/examples.sh | Runs the examples in README.md and docs/keys.md, and compares what they print. |
