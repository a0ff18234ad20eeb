// Merges several latest common ancestors into one, since none of them has all the shared writes.
//
// Each such merge needs a common ancestor of its own, and so on, as far back as revisions have been
// joining each other's forks. That can be too deep for recursion, so the merges that are waiting
// for an ancestor are kept in a list.
//
// Only a custom variable's value depends on the order of those merges. All else goes in a blend,
// whose order is chosen for speed, and a custom value is worked out only if a join needs it.

part of ancestry

// The snapshots at the first `joined` of some forks, merged without their custom values.
type Blend { forks: List<ForkId>, joined: Int, snapshot: Snapshot }

Blend is Fingerprinted {
  fn fingerprint(self) -> Fingerprint { fingerprints.sum(@forks) }
}

// How to merge the custom values at some forks, oldest first. Each fork after the first has an item
// of `bases`, which is its latest common ancestors with those before it. `merged` has the variables
// that have been worked out so far.
type Recipe { forks: List<ForkId>, bases: List<List<ForkId>>, merged: Cells = Cells.new() }

Recipe is Fingerprinted {
  fn fingerprint(self) -> Fingerprint { fingerprints.sum(@forks) }
}

// Blends ancestors of `theirs`. The one that's most like it usually has nearly all that the others
// do, so starting there leaves little to add. Two others may differ in all that they've ever done.
fn Ancestry.blend(edit self, take forks: List<ForkId>, theirs: Trail) -> Snapshot {
  var waiting = List<Blend>(), wanted = forks, descendant = theirs
  loop {
    if @known_blend(wanted) is some(base) {
      var blend = waiting.pop() else return base
      blend.snapshot.blend_in(@next_snapshot(blend), base)
      blend.joined += 1
      if blend.joined == blend.forks.size {
        wanted = blend.forks
        @blends.put(fingerprints.sum(wanted), blend)
        continue
      }

      waiting.push(blend)
    } else {
      wanted.swap(0, descendant.find_closest(wanted.map(fork => copy @checkpoint(fork).trail)))
      waiting.push(Blend { forks: wanted, joined: 1, snapshot: @snapshot(wanted[0]) })
    }

    newest = waiting[waiting.size - 1]
    descendant = @next_snapshot(newest).trail
    wanted = @latest_common(newest.snapshot.trail, descendant)
  }
}

// Returns none if the forks' snapshots have yet to be blended.
fn Ancestry.known_blend(self, forks: [ForkId]) -> Snapshot? {
  match forks {
    [] => Snapshot.empty()
    [fork] => @snapshot(fork)
    else => @blends.get(fingerprints.sum(forks))?.snapshot
  }
}

fn Ancestry.next_snapshot(self, blend: Blend) -> Snapshot { @snapshot(blend.forks[blend.joined]) }

fn Snapshot.blend_in(edit self, theirs: Snapshot, base: Snapshot) {
  @cells.join_without_merging(theirs.cells, base.cells)
  _ = @trail.join(theirs.trail, [base.trail])
}

// Merges one custom variable's values at some forks, and returns cells that have just that one.
fn Ancestry.merge_custom(edit self, forks: [ForkId], name: Text) -> Cells {
  var waiting = [copy forks].list()
  while waiting.pop() is some(wanted) {
    if @known_custom(wanted, name) is not none { continue }

    id = fingerprints.sum(wanted)
    var recipe = copy @recipes.get(id) else @new_recipe(wanted)
    bases = recipe.bases.filter_map(base => @known_custom(base, name))
    if bases.size < recipe.bases.size {
      waiting.push(wanted)
      waiting.extend(recipe.bases)
    } else {
      var merged = @cells_at(wanted[0]).only(name)
      for at, base in bases {
        _ = merged.join(@cells_at(wanted[at + 1]).only(name), base, none)
      }

      recipe.merged.copy_variable(name, merged)
    }

    @recipes.put(id, recipe)
  }

  @known_custom(forks, name) else panic("each merge that was waiting has been made")
}

fn Ancestry.new_recipe(self, forks: [ForkId]) -> Recipe {
  bases = trails.meeting_points_in_turn(forks.map(fork => copy @checkpoint(fork).trail))
  Recipe { forks, bases: bases.map(base => @oldest_first(base)) }
}

// Returns none if the variable's values at the forks have yet to be merged. Forks that have the
// same writes of it need no merge, so nothing older than those is ever looked at.
fn Ancestry.known_custom(self, forks: [ForkId], name: Text) -> Cells? {
  if forks.is_empty() { return Cells.new() }

  oldest = @cells_at(forks[0])
  if forks.all(fork => @cells_at(fork).writes(name) == oldest.writes(name)) {
    return oldest.only(name)
  }

  recipe = try @recipes.get(fingerprints.sum(forks))
  if recipe.merged.writes(name) == fingerprints.zero { none } else { recipe.merged.only(name) }
}

fn Ancestry.drop_stale_merges(edit self) {
  stale_blends = @blends.entries().filter(blend => not @has_all(blend.item.forks))
  for id in stale_blends.map(blend => copy blend.key) { @blends.remove(id) }

  stale_recipes = @recipes.entries().filter(recipe => not @has_all(recipe.item.forks))
  for id in stale_recipes.map(recipe => copy recipe.key) { @recipes.remove(id) }
}

fn Ancestry.has_all(self, forks: [ForkId]) -> Bool { forks.all(fork => @checkpoints.has(fork)) }
