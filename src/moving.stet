// Carries a reader from one edition of a story to another. Each edition has its own numbers for
// scenes, flags and pieces, so scenes and flags go by name, and pieces by their file's checksum.
// Nothing here waits or saves.
import bitset { BitSet }
import ./story { Place, Story }
import ./values { Checksum }

// Returns none if `to` has no such scene, or if there's a flag to carry and no name to go by.
pub fn place_in(to: Story, from: Story, place: Place) -> Place? {
  name = from.scenes[place.scene].name
  scene = try to.scenes.find_where(other => other.name == name)
  if place.flags.is_empty() { return Place { scene } }

  Place { scene, flags: renumber(place.flags, try from.flag_names, try to.flag_names) }
}

fn renumber(flags: BitSet, old_names: [Text], new_names: [Text]) -> BitSet {
  var set = Set<Text>(), renumbered = BitSet()
  for flag, name in old_names {
    if flags.has(flag) { set.add(name) }
  }

  for flag, name in new_names {
    if set.has(name) { renumbered.add(flag) }
  }

  renumbered
}

// ## Confirmations

// Confirmed pieces in a form that outlasts any edition: the indexes of each file's.
pub data Shelf { files: Map<Checksum, BitSet> = Map() }

// `confirmed` has the numbers that pieces have in this story.
pub fn Shelf.add_all(edit self, story: Story, confirmed: BitSet) {
  for asset in story.assets {
    for index in 0..asset.piece_count() {
      if confirmed.has(asset.first_piece + index) { @add(asset.checksum, index) }
    }
  }
}

// Takes off the pieces that this story uses, and returns their numbers in it.
pub fn Shelf.take_for(edit self, story: Story) -> BitSet {
  var confirmed = BitSet()
  for asset in story.assets {
    for index in 0..asset.piece_count() {
      if @remove(asset.checksum, index) { confirmed.add(asset.first_piece + index) }
    }
  }

  confirmed
}

pub fn Shelf.has_all(self, other: Shelf) -> Bool {
  other.files.all((file, indexes) => @files.get(file) is some(held) and held.has_all(indexes))
}

fn Shelf.add(edit self, file: Checksum, index: Size) {
  @files.get_or_insert(file, BitSet()).add(index)
}

// Returns whether the piece was there.
fn Shelf.remove(edit self, file: Checksum, index: Size) -> Bool {
  edit indexes = @files.get(file) else return false
  was_there = indexes.remove(index)
  if indexes.is_empty() { @files.swap_remove(file) }
  was_there
}
