// Picks out single custom variables and keys, so that core/blending.stet can merge several
// ancestors' values for just those that a join needs.

part of cells

// A plain variable, or one key of a keyed one.
pub data Place { name: Text, key: EncodedKey? = none }

// Returns the places whose merges a join would give this ancestor's value to, in no particular
// order.
pub fn Cells.bases_of_merges(self, mine: Cells, theirs: Cells) -> List<Place> {
  var places = List<Place>()
  for change in @by_name.changes(theirs.by_name) {
    name = change.key
    cell = mine.by_name.get(name) else continue
    if not cell.is_custom() or cell.writes == change.before?.writes { continue }

    if cell.content is :keyed(my_keys) {
      // Their cell is read as a keyed one before the join itself has checked that.
      if change.after is some(their_cell) {
        cell.declaration.check_same_as(their_cell.declaration.value)
      }

      for key in @keys_of(name).bases_of_merges(my_keys, theirs.keys_of(name)) {
        places.push(Place { name, key })
      }
    } else {
      places.push(Place { name })
    }
  }

  places
}

// This is zero for a place that has never been written.
pub fn Cells.writes(self, place: Place) -> Fingerprint {
  cell = @by_name.get(place.name) else return fingerprints.zero
  if place.key is some(key) { cell.content.as_keys().writes(key) } else { cell.writes }
}

// Returns cells that have no other variable or key.
pub fn Cells.only(self, place: Place) -> Cells {
  var cells = Cells.new()
  cells.copy_place(place, self)
  cells
}

// Does nothing if `source` has never written the place.
pub fn Cells.copy_place(edit self, place: Place, source: Cells) {
  original = source.by_name.get(place.name) else return
  key = place.key else return @by_name.put(place.name, original)
  if source.writes(place) == fingerprints.zero { return }

  var cell = copy @by_name.get(place.name) else Cell.unwritten(original.declaration)
  cell.writes = cell.writes.plus(source.writes(place).minus(@writes(place)))
  cell.content.as_keys().copy_key(key, original.content.as_keys())
  @by_name.put(place.name, cell)
}
