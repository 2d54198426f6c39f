// Carries a reader from one edition of a story to another. Each edition has its own numbers for
// scenes, flags and pieces, so scenes and flags go by name, and pieces by their file's checksum.
// Nothing here waits or saves.
import bitset { BitSet }
import ./story { are_distinct, Asset, Place, Story }
import ./values { Checksum, piece_size }

// The scene has the same name, and a flag is set exactly if one of the same name was.
pub spec fn is_same_place(to: Story, landing: Place, from: Story, place: Place) -> Bool {
  new_names = to.flag_names else []
  to.scenes.get(landing.scene) is some(scene)
    and scene.name == from.scenes.get(place.scene)?.name
    and every flag: Size {
      landing.flags.has(flag)
        == (flag < new_names.size and is_set(new_names[flag], place.flags, from.flag_names else []))
    }
}

spec fn is_set(name: Str, flags: BitSet, names: [Text]) -> Bool {
  any flag in 0..names.size { flags.has(flag) and names[flag] == name }
}

pub spec fn has_place(to: Story, from: Story, place: Place) -> Bool {
  are_named = from.flag_names is not none and to.flag_names is not none
  (any scene in to.scenes { scene.name == from.scenes.get(place.scene)?.name })
    and (are_named or every flag: Size { not place.flags.has(flag) })
}

// Returns none if `to` has no such scene, or if there's a flag to carry and no name to go by.
pub fn place_in(to: Story, from: Story, place: Place) -> Place? {
  claim (result is not none) == has_place(to, from, place)
  claim if result is some(landing) { is_same_place(to, landing, from, place) }

  name = from.scenes[place.scene].name
  scene = try to.scenes.find_where(other => other.name == name)
  if place.flags.is_empty() { return Place { scene } }

  Place { scene, flags: renumber(place.flags, try from.flag_names, try to.flag_names) }
}

fn renumber(flags: BitSet, old_names: [Text], new_names: [Text]) -> BitSet {
  claim every flag: Size {
    result.has(flag) == (flag < new_names.size and is_set(new_names[flag], flags, old_names))
  }

  var set = Set<Text>(), renumbered = BitSet()
  for flag, name in old_names {
    invariant every other: Text { set.has(other) == is_set(other, flags, old_names[..flag]) }

    if flags.has(flag) { set.add(name) }
  }

  for flag, name in new_names {
    invariant every other: Size {
      renumbered.has(other) == (other < flag and set.has(new_names[other]))
    }

    if set.has(name) { renumbered.add(flag) }
  }

  renumbered
}

// ## Confirmations

// Confirmed pieces in a form that outlasts any edition: the indexes of each file's.
pub data Shelf { files: Map<Checksum, BitSet> = Map() }

// A piece, as every edition knows it.
pub data Contents { file: Checksum, index: Size }

pub spec fn Shelf.has(self, piece: Contents) -> Bool {
  @files.get(piece.file) is some(indexes) and indexes.has(piece.index)
}

pub spec fn is_piece_of(asset: Asset, piece: Contents) -> Bool {
  asset.checksum == piece.file and piece.index * piece_size < asset.size
}

spec fn is_confirmed_as(asset: Asset, confirmed: BitSet, piece: Contents) -> Bool {
  is_piece_of(asset, piece) and confirmed.has(asset.first_piece + piece.index)
}

pub spec fn is_confirmed(story: Story, confirmed: BitSet, piece: Contents) -> Bool {
  any asset in story.assets { is_confirmed_as(asset, confirmed, piece) }
}

// `confirmed` has the numbers that pieces have in this story.
pub fn Shelf.add_all(edit self, story: Story, confirmed: BitSet) {
  claim every piece: Contents {
    @has(piece) == ((old self).has(piece) or is_confirmed(story, confirmed, piece))
  }

  for asset in story.assets { @add_asset(asset, confirmed) }
}

fn Shelf.add_asset(edit self, asset: Asset, confirmed: BitSet) {
  claim every piece: Contents {
    @has(piece) == ((old self).has(piece) or is_confirmed_as(asset, confirmed, piece))
  }

  for index in 0..asset.piece_count() {
    invariant every piece: Contents {
      @has(piece)
        == ((old self).has(piece)
          or (piece.index < index and is_confirmed_as(asset, confirmed, piece)))
    }

    if confirmed.has(asset.first_piece + index) {
      @files.get_or_insert(asset.checksum, BitSet()).add(index)
    }
  }
}

// Takes off the pieces that this story uses, and returns their numbers in it.
pub fn Shelf.take_for(edit self, story: Story) -> BitSet {
  claim every piece: Contents {
    @has(piece)
      == ((old self).has(piece) and not any asset in story.assets { is_piece_of(asset, piece) })
  }

  claim if are_distinct(story.assets) {
    every asset in story.assets { (old self).agrees_with(result, asset) }
  }

  var confirmed = BitSet()
  for done, asset in story.assets {
    invariant every file: Checksum {
      identical(@files.get(file), (old @files).get(file))
        or any at in 0..done { story.assets[at].checksum == file }
    }

    invariant if are_distinct(story.assets) {
      every number: Int {
        confirmed.has(number)
          == any at in 0..done { (old self).has_number(story.assets[at], number) }
      }
    }

    @take_asset(asset, edit confirmed)
  }

  confirmed
}

spec fn Shelf.agrees_with(self, confirmed: BitSet, asset: Asset) -> Bool {
  every piece: Contents {
    if is_piece_of(asset, piece) {
      confirmed.has(asset.first_piece + piece.index) == @has(piece)
    }
  }
}

spec fn Shelf.has_number(self, asset: Asset, number: Int) -> Bool {
  index = number - asset.first_piece
  0 <= index * piece_size < asset.size
    and @files.get(asset.checksum) is some(held)
    and held.has(index)
}

fn Shelf.take_asset(edit self, asset: Asset, edit confirmed: BitSet) {
  claim every piece: Contents {
    @has(piece) == ((old self).has(piece) and not is_piece_of(asset, piece))
  }

  claim every file: Checksum {
    file == asset.checksum or identical(@files.get(file), (old @files).get(file))
  }

  claim every number: Int {
    confirmed.has(number) == ((old confirmed).has(number) or (old self).has_number(asset, number))
  }

  var indexes = @files.swap_remove(asset.checksum) else return
  spec before = indexes
  for index in 0..asset.piece_count() {
    invariant every other: Int { indexes.has(other) == (before.has(other) and other >= index) }
    invariant every number: Int {
      confirmed.has(number)
        == ((old confirmed).has(number)
          or (0 <= number - asset.first_piece < index and before.has(number - asset.first_piece)))
    }

    if indexes.remove(index) { confirmed.add(asset.first_piece + index) }
  }

  // Only two files of different sizes with one checksum could leave any.
  if not indexes.is_empty() { @files[asset.checksum] = indexes }
}

pub fn Shelf.has_all(self, other: Shelf) -> Bool {
  other.files.all((file, indexes) => @files.get(file) is some(held) and held.has_all(indexes))
}
