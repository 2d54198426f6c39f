// Carries a reader from one edition of a story to another. Each edition has its own numbers for
// scenes and flags, so those go by name. Nothing here waits or saves.
import bitset { BitSet }
import ./story { Place, Story }

// Returns none if `to` has no such scene, or if there's a flag to carry and no name to go by.
pub fn place_in(to: Story, from: Story, place: Place) -> Place? {
  name = from.scenes[place.scene].name
  scene = try to.scenes.find_where(other => other.name == name)
  if place.flags.is_empty() { return Place { scene } }

  Place { scene, flags: renumber(place.flags, try from.flag_names, try to.flag_names) }
}

fn renumber(flags: BitSet, old_names: [Text], new_names: [Text]) -> BitSet {
  var set = Set<Text>(), renumbered = BitSet()
  for flag, name in old_names {
    if flags.has(flag) { set.add(name) }
  }

  for flag, name in new_names {
    if set.has(name) { renumbered.add(flag) }
  }

  renumbered
}
