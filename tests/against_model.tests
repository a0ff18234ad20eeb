// Runs the same steps on the package and on the model, and compares every revision after each.

import forkjoin {
  Counter, CustomVariable, KeyedCounter, KeyedCustom, KeyedList, KeyedReport, KeyedSet,
  ListVariable, Report, Revision, SetVariable,
}
import random
import ./model { Color, History, KeyWrite, Name, Past, Removable, Write }
import ./merges { add_both }

// A step's numbers choose among the revisions that are alive.
type Step =
  | write(u8, Write)
  | fork(u8)
  | join(u8, u8)
  | join_a_fork(u8, u8)
  | swap_forks(u8, u8)
  | drop(u8)
  | abandon(u8, u8)
  | shorten(u8)
  | forget(u8, Removable)
  | start_unrelated

type Twin { real: Revision, past: Past }
type World { history: History, twins: List<Twin>, has_dropped_one: Bool = false }

fn counter(name: Name) -> Counter { Counter.new("counter {name}") }
fn list(name: Name) -> ListVariable<u8> { ListVariable<u8>.new("list {name}") }
fn set(name: Name) -> SetVariable<Color> { SetVariable<Color>.new("set {name}") }

// Each value lists the writes behind it. So this can tell for itself that a call was needless, or
// was given the wrong ancestor, even if its answer is thrown away.
fn countersign(base: Set<Int>, mine: Set<Int>, theirs: Set<Int>) -> Set<Int> {
  if mine.has_all(theirs) or theirs.has_all(mine) { panic("a merge runs only if both sides wrote") }
  if base != mine.intersection(theirs) { panic("an ancestor has just the writes that both have") }
  mine.union(theirs)
}

const signatures = CustomVariable<Set<Int>>.new("signatures", Set(), countersign)
const tally = CustomVariable<Int>.new("tally", 0, add_both)
const scrambled = CustomVariable<Int>.new("scrambled", 0, model.scramble)

const keyed_counter = KeyedCounter<Name>.new("keyed counter")
const keyed_list = KeyedList<Name, u8>.new("keyed list")
const keyed_set = KeyedSet<Name, Color>.new("keyed set")
const keyed_values = KeyedCustom<Name, Int>.new("keyed values", model.initial_value, model.scramble)
const keyed_signatures = KeyedCustom<Name, Set<Int>>.new("keyed signatures", Set(), countersign)

fn World.pick(self, choice: u8) -> Int { Int(choice) % @twins.size }

fn World.write(edit self, choice: u8, write: Write) {
  edit twin = @twins[@pick(choice)]
  event = @history.events.size
  @history.write(edit twin.past, write)
  match write {
    :add(name, amount) => counter(name).add(edit twin.real, amount)
    :append(name, item) => list(name).append(edit twin.real, item)
    :insert(name, color) => set(name).add(edit twin.real, color)
    :remove(name, color) => set(name).remove(edit twin.real, color)
    :tally(amount) => tally.update(edit twin.real, (edit total) => { total += amount })
    :assign(value) => scrambled.set(edit twin.real, value)
    :sign => signatures.update(edit twin.real, (edit signed) => signed.extend([event]))
    :under_key(key, act) => write_key(edit twin.real, key, act, event)
  }
}

fn write_key(edit real: Revision, key: Name, write: KeyWrite, event: Int) {
  match write {
    :add(amount) => keyed_counter.add(edit real, key, amount)
    :remove_total => keyed_counter.remove_key(edit real, key)
    :append(item) => keyed_list.append(edit real, key, item)
    :insert(color) => keyed_set.add(edit real, key, color)
    :remove(color) => keyed_set.remove(edit real, key, color)
    :remove_set => keyed_set.remove_key(edit real, key)
    :assign(value) => keyed_values.set(edit real, key, value)
    :remove_value => keyed_values.remove_key(edit real, key)
    :sign => keyed_signatures.update(edit real, key, (edit signed) => signed.extend([event]))
  }
}

fn World.fork(edit self, choice: u8) -> Twin {
  edit twin = @twins[@pick(choice)]
  Twin { real: twin.real.fork(), past: @history.fork(edit twin.past) }
}

fn World.join(edit self, choice: u8, take other: Twin) {
  edit twin = @twins[@pick(choice)]
  Twin { real, past } = take other
  mine = @history.written_apart(twin.past, past)
  theirs = @history.written_apart(past, twin.past)

  // The two calls take turns, so that each is compared with the model.
  report = if @history.events.size % 2 == 0 {
    twin.real.join(real)
  } else {
    keyed = twin.real.join_with_keys(real)
    expect_merged_keys(keyed, @history, twin.past, past)
    Report { merged: keyed.merged, adopted: keyed.adopted }
  }

  expect report.merged == theirs.filter(name => mine.has(name))
  expect report.adopted == theirs.filter(name => not mine.has(name))
  @history.join(edit twin.past, past)
}

fn expect_merged_keys(report: KeyedReport, history: History, mine: Past, theirs: Past) {
  for (variable, keys) in [
    ("keyed counter", keyed_counter.merged_keys(report)),
    ("keyed list", keyed_list.merged_keys(report)),
    ("keyed set", keyed_set.merged_keys(report)),
    ("keyed values", keyed_values.merged_keys(report)),
    ("keyed signatures", keyed_signatures.merged_keys(report)),
  ] {
    both = history.keys_written_apart(mine, theirs, variable)
      .intersection(history.keys_written_apart(theirs, mine, variable))
    expect Set.of(keys) == both and keys.size == both.size
  }
}

fn World.forget(edit self, choice: u8, variable: Removable) {
  at = @pick(choice)
  edit twin = @twins[at]
  count = match variable {
    :counter => keyed_counter.forget_absent_keys(edit twin.real)
    :set => keyed_set.forget_absent_keys(edit twin.real)
    :values => keyed_values.forget_absent_keys(edit twin.real)
  }

  forgotten = @history.forget(twin.past, variable)
  expect count == forgotten.size

  // Whatever the revision had heard, no other really has one of those writes.
  for write in forgotten.flat_map(writes => writes) {
    expect @twins.count(other => other.past.events.has(write)) == 1
  }
}

// Takes a revision out of the world, unless it's the last.
fn World.remove(edit self, choice: u8) -> Twin? {
  if @twins.size > 1 { @twins.remove(@pick(choice)) } else { none }
}

fn World.step(edit self, step: Step) {
  match step {
    :write(who, write) => @write(who, write)
    :fork(who) => {
      child = @fork(who)
      @twins.push(child)
    }
    :join(who, whom) => if @remove(whom) is some(other) { @join(who, other) }
    :join_a_fork(who, whom) => {
      other = @fork(whom)
      @join(who, other)
    }
    :swap_forks(one, other) => {
      from_one = @fork(one)
      from_other = @fork(other)
      @join(one, from_other)
      @join(other, from_one)
    }
    :drop(who) => if @remove(who) is not none { @has_dropped_one = true }
    :abandon(who, whom) => if @remove(whom) is some(other) {
      edit twin = @twins[@pick(who)]
      twin.past.hear_from(other.past)
      twin.real.abandon(take other.real)
    }
    :shorten(who) => @twins[@pick(who)].real.shorten()
    :forget(who, variable) => @forget(who, variable)
    :start_unrelated => @twins.push(Twin { real: Revision.new(), past: Past {} })
  }
}

fn World.expect_agreement(self) {
  if @twins is [last] and not @has_dropped_one { expect last.real.ancestry_size() == 0 }
  for twin in @twins {
    expect tally.get(twin.real) == @history.tally(twin.past)
    expect scrambled.get(twin.real) == twin.past.scrambled
    expect signatures.get(twin.real) == @history.signatures(twin.past)
    for name in Name.all {
      expect counter(name).get(twin.real) == @history.counter(twin.past, name)

      items = @history.list(twin.past, name)
      expect list(name).get(twin.real) == items and list(name).size(twin.real) == items.size

      colors = @history.set(twin.past, name)
      expect set(name).get(twin.real) == colors and set(name).size(twin.real) == colors.size
      expect Color.all.all(color => set(name).has(twin.real, color) == colors.has(color))
    }

    twin.expect_same_keys(@history)
  }
}

fn Twin.expect_same_keys(self, history: History) {
  var totals = Map<Name, Int>(), lists = Map<Name, List<u8>>(), sets = Map<Name, Set<Color>>()
  for key in Name.all {
    if history.keyed_counter(@past, key) is some(total) { totals[key] = total }
    lists[key] = history.keyed_list(@past, key)
    sets[key] = history.keyed_set(@past, key)
    expect keyed_signatures.get(@real, key) == history.keyed_signatures(@past, key)
  }

  lists.retain((_, items) => not items.is_empty())
  sets.retain((_, colors) => not colors.is_empty())
  expect Map.of_pairs(keyed_counter.entries(@real)) == totals
  expect Map.of_pairs(keyed_list.entries(@real)) == lists
  expect Map.of_pairs(keyed_set.entries(@real)) == sets
  expect Map.of_pairs(keyed_values.entries(@real)) == @past.values
}

// Ends by joining all that's left, so that every revision's ancestry is put to use.
fn run(steps: [Step]) {
  var world = World { history: History {}, twins: [] }
  world.step(:start_unrelated)
  for step in steps {
    world.step(step)
    world.expect_agreement()
  }

  while world.twins.size > 1 {
    world.step(:join(0, 1))
    world.expect_agreement()
  }
}

test "any steps give the model's results" (steps: List<Step>) { run(steps) }

fn random_write(edit rng: random.Rng) -> Write {
  name = Name.all[rng.below(2)]
  color = Color.all[rng.below(2)]
  match rng.below(10) {
    0 => :add(name, i8(rng.below(200) - 100))
    1..=2 => :insert(name, color)
    3 => :remove(name, color)
    4 => :tally(i8(rng.below(200) - 100))
    5..=7 => :assign(u8(rng.below(256)))
    8 => :sign
    else => :append(name, u8(rng.below(256)))
  }
}

fn random_step(edit rng: random.Rng) -> Step {
  who = u8(rng.below(60))
  whom = u8(rng.below(60))
  match rng.below(26) {
    0..=7 => :write(who, random_write(edit rng))
    8..=10 => :fork(who)
    11 => :join(who, whom)
    12..=16 => :join_a_fork(who, whom)
    17..=18 => :swap_forks(who, whom)
    19..=21 => :shorten(who)
    22 => :fork(who)
    23..=24 => :abandon(who, whom)
    else => :drop(who)
  }
}

// Generated lists are mostly short. These are long enough for common ancestors to have several
// common ancestors of their own.
test "long tangles of forks and joins give the model's results" (seed: Int) {
  set_time_limit(120s)
  var rng = random.new(seed)
  run([Step.fork(0), :fork(0), :fork(1)].list() + List.filled_by(70, _ => random_step(edit rng)))
}

// Among all the other writes, adds and removals of one element seldom meet.
test "tangles that contend for one element give the model's results" (seed: Int) {
  set_time_limit(120s)
  var rng = random.new(seed), steps = List<Step>()
  for _ in 0..70 {
    step = random_step(edit rng)
    write: Write = if rng.below(2) == 0 { :insert(:a, :red) } else { :remove(:a, :red) }
    steps.push(if step is :write(who, _) { :write(who, write) } else { step })
  }

  run(steps)
}

// With few writes, many joins have news from one side or neither, and so do merges of ancestors.
test "no tangle calls a merge needlessly" (seed: Int) {
  set_time_limit(120s)
  var rng = random.new(seed), steps = List<Step>()
  rarity = 1 + rng.below(3)
  for _ in 0..70 {
    step = random_step(edit rng)
    match step {
      :write(who, _) => if rng.below(rarity) == 0 { steps.push(:write(who, :sign)) }
      else => steps.push(step)
    }
  }

  run(steps)
}

// A snapshot that was wrongly let go only shows if a join needs it later, so these abandon and
// shorten often. They drop no revision, so the one that's left must keep no ancestry.
test "tangles with many abandoned revisions give the model's results" (seed: Int) {
  set_time_limit(120s)
  var rng = random.new(seed), steps = List<Step>()
  for _ in 0..60 {
    (who, whom) = (u8(rng.below(60)), u8(rng.below(60)))
    step: Step = match rng.below(8) {
      0..=1 => :fork(who)
      2 => :abandon(who, whom)
      3 => :shorten(who)
      else => random_step(edit rng)
    }

    steps.push(if step is :drop(_) { :abandon(who, whom) } else { step })
  }

  run(steps)
}

// The writes that undo each other are drawn together, since among all the rest they'd seldom meet.
type Focus = counters | sets | values | everything

fn Focus.random_write(self, edit rng: random.Rng) -> KeyWrite {
  (number, color) = (rng.below(100), Color.all[rng.below(2)])
  choices: List<KeyWrite> = match self {
    :counters => [:add(i8(number)), :add(i8(-number)), :remove_total]
    :sets => [:insert(color), :insert(color), :remove(color), :remove_set]
    :values => [:assign(u8(number)), :assign(u8(number)), :assign(u8(number)), :remove_value]
    :everything => [:add(1), :append(u8(number)), :insert(color), :assign(u8(number)), :sign, :sign]
  }

  choices[rng.below(choices.size)]
}

fn run_keyed_tangle(focus: Focus, seed: Int) {
  var rng = random.new(seed), steps = [Step.fork(0), :fork(0)].list()
  for _ in 0..70 {
    step = random_step(edit rng)
    key: Name = if rng.below(4) == 0 { :b } else { :a }
    steps.push(
      if step is :write(who, _) {
        :write(who, :under_key(key, focus.random_write(edit rng)))
      } else {
        step
      }
    )
  }

  run(steps)
}

test "tangles that add under a counter's keys and remove them give the model's results" (
  seed: Int,
) {
  set_time_limit(120s)
  run_keyed_tangle(:counters, seed)
}

test "tangles that add to a set's keys and remove them give the model's results" (seed: Int) {
  set_time_limit(120s)
  run_keyed_tangle(:sets, seed)
}

test "tangles that set custom keys and remove them give the model's results" (seed: Int) {
  set_time_limit(120s)
  run_keyed_tangle(:values, seed)
}

test "tangles that write keys of every kind give the model's results" (seed: Int) {
  set_time_limit(120s)
  run_keyed_tangle(:everything, seed)
}

// Lanes change hands only as revisions that have added and forked come to an end. So here there are
// few revisions, which end often, and each adds as soon as it's forked.
test "tangles that keep reusing their lanes give the model's results" (seed: Int) {
  set_time_limit(120s)
  var rng = random.new(seed), steps = List<Step>(), alive = 1
  for _ in 0..40 {
    (who, whom) = (u8(rng.below(60)), u8(rng.below(60)))
    if alive < 2 + rng.below(4) {
      steps.push(:fork(who))
      steps.push(:write(u8(alive), :under_key(:a, :add(i8(rng.below(100))))))
      alive += 1
    } else if rng.below(4) == 0 {
      steps.push(:write(who, :under_key(:a, Focus.counters.random_write(edit rng))))
      steps.push(:join_a_fork(whom, who))
    } else {
      steps.push(if rng.below(3) == 0 { :abandon(who, whom) } else { :join(who, whom) })
      alive -= 1
    }
  }

  run(steps)
}

// Each round ends with one revision left, and not always the root, so its lanes are named again.
test "rounds of tangles under one key give the model's results" (seed: Int) {
  set_time_limit(120s)
  var rng = random.new(seed), steps = List<Step>()
  for _ in 0..4 {
    steps.extend([:fork(0), :fork(0)])
    for _ in 0..15 {
      step = random_step(edit rng)
      steps.push(match step {
        :write(who, _) | :drop(who) =>
          :write(who, :under_key(:a, Focus.counters.random_write(edit rng)))
        :shorten(_) => if rng.below(4) == 0 { :start_unrelated } else { step }
        else => step
      })
    }

    for _ in 0..6 {
      (who, whom) = (u8(rng.below(60)), u8(rng.below(60)))
      steps.push(if rng.below(4) == 0 { :abandon(who, whom) } else { :join(who, whom) })
    }
  }

  run(steps)
}

// A key can be forgotten only while no other revision has seen it. So here there are few revisions,
// which end often, and each tries to forget after most of its steps.
test "tangles that forget keys give the model's results" (seed: Int) {
  set_time_limit(120s)
  var rng = random.new(seed), steps = List<Step>()
  (focus, variable): (Focus, Removable) =
    each((:counters, :counter), (:sets, :set), (:values, :values))
  for _ in 0..50 {
    (who, whom) = (u8(rng.below(60)), u8(rng.below(60)))
    key = Name.all[rng.below(2)]
    steps.push(match rng.below(16) {
      0..=2 => :write(who, :under_key(key, focus.random_write(edit rng)))
      3..=4 => :write(who, :under_key(key, removal_from(variable)))
      5..=8 => :fork(who)
      9..=11 => :join(who, whom)
      12..=13 => :abandon(who, whom)
      14 => :join_a_fork(who, whom)
      else => :swap_forks(who, whom)
    })

    if rng.below(3) > 0 { steps.push(:forget(who, variable)) }
  }

  run(steps)
}

table removal_from(variable: Removable) -> KeyWrite {
  :counter => :remove_total
  :set     => :remove_set
  :values  => :remove_value
}
