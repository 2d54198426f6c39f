import json
import ./manuscript

// Each scene's one choice sets these flags.
fn story_with(scenes: [Text], flags: [Text]) -> Story {
  choice = `{"label": "", "to": "hall", "sets": ` + json.encode(copy flags) + "}"
  written = scenes.map(name => "\{\"name\": \"{name}\", \"choices\": [{choice}]}")
  manuscript.compile(`{"title": "T", "scenes": [` + written.join(",") + "]}", Map())
}

fn without_names(story: Story) -> Story { Story { ..story, flag_names: none } }

test "a scene and its flags are found by name, whatever their numbers" {
  first = story_with(["hall", "attic"], ["key", "lamp", "map"])
  second = story_with(["porch", "well", "hall"], ["rope", "map", "key"])
  moved = place_in(second, first, Place { flags: BitSet.of([0, 1]) }) else panic("no place")
  expect moved.scene == 2 and moved.flags.list() == [2]
  expect place_in(second, first, Place { scene: 1 }) is none
}

test "an edition that has no flags drops them all" {
  moved = place_in(story_with(["hall"], []), story_with(["hall"], ["key"]), Place {
    flags: BitSet.of([0]),
  })

  expect moved is some(place) and place.flags.is_empty()
}

test "only a reader with no flag set can leave or enter an edition that didn't record their names" {
  named = story_with(["hall"], ["key"])
  unnamed = without_names(named)
  (from, to) = each((named, unnamed), (unnamed, named), (unnamed, unnamed))
  var place = Place { flags: BitSet.of([0]) }
  expect place_in(to, from, place) is none

  place.flags.remove(0)
  expect place_in(to, from, place) == Place {}
}
