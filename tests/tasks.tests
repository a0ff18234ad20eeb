import forkjoin { Counter, CustomVariable, ListVariable, Revision, SetVariable }
import tasks
import ./merges { spell_out }

const total = Counter.new("total")
const pending = SetVariable<Int>.new("pending")
const log = ListVariable<Int>.new("log")
const last = CustomVariable<Text>.new("last", "-", spell_out)

fn do_job(edit revision: Revision, job: Int, pause: u8) {
  total.add(edit revision, 1)
  _ = tasks.sleep(Duration.from_ms(pause))

  // No other job's write shows here, however many have finished.
  expect total.get(revision) == 1 and pending.size(revision) == 6
  pending.remove(edit revision, job)
  log.append(edit revision, job)
  last.set(edit revision, "{job}")
}

test "the result is the same whichever tasks finish first" (pauses: [u8; 6]) {
  var root = Revision.new()
  for job in 0..6 { pending.add(edit root, job) }

  var teams = root.fork_many(2)
  tasks.each(edit teams, (team, edit leader) => {
    var members = leader.fork_many(3)
    tasks.each(edit members, (at, edit member) => {
      job = 3 * team + at
      do_job(edit member, job, pauses[job])
    })

    leader.join_all(members)
  })

  reports = root.join_all(teams)
  expect reports.map(report => report.merged.size) == [0, 4]
  expect total.get(root) == 6 and pending.size(root) == 0 and log.get(root) == [0, 1, 2, 3, 4, 5]
  expect last.get(root) == "(-:(-:(-:0+1)+2)+(-:(-:3+4)+5))"
}

test "forking for no tasks changes nothing" {
  var root = Revision.new()
  expect root.join_all(root.fork_many(0)) == [] and root.ancestry_size() == 0
}
