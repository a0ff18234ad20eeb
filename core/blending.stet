// Merges several latest common ancestors into one, since none of them has all the shared writes.
//
// Merging two of them needs a common ancestor of its own, and so on, as far back as revisions have
// been joining each other's forks. Among many peers, hardly any two of those merges are the same.
// But only a custom variable's value depends on them, and it's worked out only if a join needs it.
//
// All else goes in a blend, which starts as one ancestor's snapshot, and gains the own writes of
// each fork that it lacks. A fork's own writes are those that it didn't inherit from its parents,
// so they take just one more blend for each fork, however many joins ask for them.
//
// Either kind of merge can go too deep for recursion, so those that are waiting are kept in a list.

part of ancestry

// Some snapshots, merged without their custom values. `sources` has `all_writes` of each.
type Blend { sources: Set<Fingerprint>, cells: Cells }

// Adds to a blend what was written between the ancestor `since` and a fork, or if that's none, the
// fork's own writes.
type BlendStep { fork: ForkId, since: ForkId? }

// How to merge the custom values at some forks, oldest first. Each fork after the first has an item
// of `bases`, which is its latest common ancestors with those before it. `merged` has the places
// that have been worked out so far.
type Recipe { forks: List<ForkId>, bases: List<List<ForkId>>, merged: Cells = Cells.new() }

Recipe is Fingerprinted {
  fn fingerprint(self) -> Fingerprint { fingerprints.sum(@forks) }
}

// Blends the latest common ancestors with `theirs`. Revisions that have several are likely to be
// peers, so this also works out what the next fork will inherit, once for all of them.
fn Ancestry.blend(edit self, forks: [ForkId], theirs: Ancestry) -> Snapshot {
  proved require @are_latest_common(theirs.trail, forks)

  start = @closest_to(theirs.trail, forks)
  cells = @blend_cells(start, forks)
  @origin.inherited = @joined_inheritance(theirs, cells)
  Snapshot { cells, trail: @base_trail(theirs, start, forks) }
}

// The ancestor that's most like a descendant usually has nearly all that the others do, so starting
// there leaves little to add. Two others may differ in all that they've ever done.
fn Ancestry.closest_to(self, descendant: Trail, forks: [ForkId]) -> ForkId {
  forks[descendant.find_closest(forks.map(fork => copy @checkpoint(fork).trail))]
}

// When peers swap forks, a round's joins have different ancestors with the same writes. So the
// latest blend is often the next one too.
fn Ancestry.blend_cells(edit self, start: ForkId, forks: [ForkId]) -> Cells {
  sources = Set.of(forks.map(fork => @cells_at(fork).all_writes()))
  if @latest_blend is some(latest) and latest.sources == sources { return latest.cells }

  steps = @steps_to_blend(start, forks)
  @work_out_bases(steps)
  cells = @take_steps(start, steps)
  @latest_blend = Frozen.of(Blend { sources, cells })
  cells
}

fn Ancestry.steps_to_blend(self, start: ForkId, forks: [ForkId]) -> List<BlendStep> {
  var steps = List<BlendStep>(), added = Set<ForkId>(), visited = Set<ForkId>()
  first = @checkpoint(start)
  for fork in reverse @oldest_first(forks) {
    walk = @walk_back([fork], edit visited, older => added.has(older) or first.includes(older))
    missing = @without_bypasses(walk.passed)
    if missing.is_empty() { continue }

    added.extend(missing)
    if @descendant_of_all(@without_bypasses(walk.reached)) is some(since) {
      steps.push(BlendStep { fork, since })
    } else {
      steps.extend(@oldest_first(missing).map(older => BlendStep { fork: older, since: none }))
    }
  }

  steps
}

fn Ancestry.without_bypasses(self, forks: [ForkId]) -> List<ForkId> {
  forks.filter(fork => not @bypasses.has(fork))
}

// Returns the fork that has all the others in its past, if one does.
fn Ancestry.descendant_of_all(self, forks: [ForkId]) -> ForkId? {
  newest = @checkpoint(try forks.max_by(fork => @checkpoint(fork).order))
  if forks.all(fork => newest.includes(fork)) { newest.fork } else { none }
}

fn Checkpoint.includes(self, fork: ForkId) -> Bool { fork == @fork or @trail.has(fork) }

fn Ancestry.take_steps(self, start: ForkId, steps: [BlendStep]) -> Cells {
  var cells = copy @cells_at(start)
  for step in steps {
    base = @known_base(step) else panic("each step's base is worked out first")
    cells.join_without_merging(@cells_at(step.fork), base)
  }

  cells
}

fn Ancestry.known_base(self, step: BlendStep) -> Cells? {
  if step.since is some(since) { return @cells_at(since) }
  @known_inheritance(@checkpoint(step.fork).origin)
}

// Returns none if the parents have yet to be blended, or one of them has been forgotten.
fn Ancestry.known_inheritance(self, origin: Origin) -> Cells? {
  if origin.parents.any(parent => @bypasses.has(parent)) { return none }
  match origin.parents.value {
    [] => Cells.new()
    [parent] => @cells_at(parent)
    else => origin.inherited
  }
}

fn Ancestry.work_out_bases(edit self, wanted: [BlendStep]) {
  var waiting = wanted.reversed()
  while waiting.pop() is some(step) {
    if @known_base(step) is not none { continue }

    var skipped = Set<ForkId>()
    var origin = @relinked(@checkpoint(step.fork).origin, @trail, edit skipped)
    if origin.parents.size > 1 {
      start = @closest_to(@checkpoint(step.fork).trail, origin.parents.value)
      steps = @steps_to_blend(start, origin.parents.value)
      if steps.any(earlier => @known_base(earlier) is none) {
        waiting.push(step)
        waiting.append(steps.reversed())
        continue
      }

      origin.inherited = @take_steps(start, steps)
    }

    @set_origin(step.fork, origin)
    @note_worked_out(step.fork)
  }
}

// The note changes with the fork's parents, since it has to be worked out again for those.
fn Ancestry.note_worked_out(edit self, fork: ForkId) {
  @origin.worked_out.put(fork, fork.plus(fingerprints.sum(@parents_of(fork))))
}

// Returns the forks whose inheritance `theirs` has found out since it was last heard from.
fn Ancestry.newly_worked_out(self, theirs: Ancestry) -> List<ForkId> {
  if theirs.origin.worked_out.is_same_as(@origin.worked_out) { return [] }

  shared =
    theirs.last_fork_on(@heard_trail(), theirs.origin) else return theirs.origin.worked_out.keys()
  @checkpoint(shared).origin.worked_out.changed_keys(theirs.origin.worked_out)
}

// These are passed on like any news, or each of many short-lived revisions might have to work out
// the whole history for itself.
fn Ancestry.take_inheritances(edit self, forks: [ForkId], theirs: Ancestry) {
  claim @is_relinking_of(old self)

  for fork in forks {
    if not (@trail.has(fork) and theirs.trail.has(fork)) { continue }

    origin = theirs.checkpoint(fork).origin
    if @known_inheritance(@checkpoint(fork).origin) is none and origin.is_on(@trail) {
      @set_origin(fork, origin)
    }

    @note_worked_out(fork)
  }
}

// What this revision's next fork will inherit once it has joined `theirs`, if that's quick to tell.
fn Ancestry.joined_inheritance(self, theirs: Ancestry, base: Cells) -> Cells? {
  var cells = try @known_inheritance(@origin)
  cells.join_without_merging(try theirs.known_inheritance(theirs.origin), base)
  cells
}

// Returns a base for joining the two trails. It differs from theirs wherever they have news, and
// has each fork in the shared past that just one side has forgotten.
fn Ancestry.base_trail(self, theirs: Ancestry, start: ForkId, forks: [ForkId]) -> Trail {
  if theirs.trail_without_news(@trail) is some(trail) { return trail }

  var trail = copy @checkpoint(start).trail
  for fork in @forgotten_by(theirs.trail, start, forks)
      + theirs.forgotten_by(@trail, start, forks) {
    trail.pass(fork, :both)
  }

  trail
}

// Leaves out each fork with a side that the other trail may not have passed. Returns none if the
// news may also be that a fork is forgotten, since the links don't say which.
fn Ancestry.trail_without_news(self, other: Trail) -> Trail? {
  var visited = Set<ForkId>()
  news = @walk_back(@origin.parents.value, edit visited, fork => other.has(fork))
  has_forgotten = @origin.has_forgotten
    or news.passed.any(fork => @bypasses.has(fork) or @checkpoint(fork).origin.has_forgotten)
  if has_forgotten { return none }

  var trail = copy @trail
  for fork in news.passed + news.reached { trail.forget(fork) }
  trail
}

// Returns what the other trail lacks of the past that `forks` have and `start` doesn't.
fn Ancestry.forgotten_by(self, other: Trail, start: ForkId, forks: [ForkId]) -> List<ForkId> {
  var visited = Set<ForkId>()
  first = @checkpoint(start)
  walk = @walk_back(forks, edit visited, fork => first.includes(fork))
  walk.passed.filter(fork => not other.has(fork))
}

// Merges the values of one custom variable or key at some forks, and returns cells that have just
// that one.
fn Ancestry.merge_custom(edit self, forks: [ForkId], place: Place) -> Cells {
  var waiting = [copy forks].list()
  while waiting.pop() is some(wanted) {
    if @known_custom(wanted, place) is not none { continue }

    id = fingerprints.sum(wanted)
    var recipe = copy @recipes.get(id) else @new_recipe(wanted)
    bases = recipe.bases.filter_map(base => @known_custom(base, place))
    if bases.size < recipe.bases.size {
      waiting.push(wanted)
      waiting.extend(recipe.bases)
    } else {
      var merged = @cells_at(wanted[0]).only(place)
      for at, base in bases {
        _ = merged.join(@cells_at(wanted[at + 1]).only(place), base, none)
      }

      recipe.merged.copy_place(place, merged)
    }

    @recipes.put(id, recipe)
  }

  @known_custom(forks, place) else panic("each merge that was waiting has been made")
}

fn Ancestry.new_recipe(self, forks: [ForkId]) -> Recipe {
  bases = trails.meeting_points_in_turn(forks.map(fork => copy @checkpoint(fork).trail))
  Recipe { forks, bases: bases.map(base => @oldest_first(base)) }
}

// Returns none if the place's values at the forks have yet to be merged. Forks that have the
// same writes of it need no merge, so nothing older than those is ever looked at.
fn Ancestry.known_custom(self, forks: [ForkId], place: Place) -> Cells? {
  if forks.is_empty() { return Cells.new() }

  oldest = @cells_at(forks[0])
  if forks.all(fork => @cells_at(fork).writes(place) == oldest.writes(place)) {
    return oldest.only(place)
  }

  recipe = try @recipes.get(fingerprints.sum(forks))
  if recipe.merged.writes(place) == fingerprints.zero { none } else { recipe.merged.only(place) }
}

fn Ancestry.drop_stale_recipes(edit self) {
  stale_recipes = @recipes.entries().filter(recipe => not @has_all(recipe.item.forks))
  for id in stale_recipes.map(recipe => copy recipe.key) { @recipes.remove(id) }
}

fn Ancestry.has_all(self, forks: [ForkId]) -> Bool { forks.all(fork => @checkpoints.has(fork)) }
