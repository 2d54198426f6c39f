import json
import ./manuscript
import ./testing/samples

// Each scene's one choice sets these flags.
fn story_with(scenes: [Text], flags: [Text]) -> Story {
  choice = `{"label": "", "to": "hall", "sets": ` + json.encode(copy flags) + "}"
  written = scenes.map(name => "\{\"name\": \"{name}\", \"choices\": [{choice}]}")
  manuscript.compile(`{"title": "T", "scenes": [` + written.join(",") + "]}", Map())
}

fn without_names(story: Story) -> Story { Story { ..story, flag_names: none } }

test "a scene and its flags are found by name, whatever their numbers" {
  first = story_with(["hall", "attic"], ["key", "lamp", "map"])
  second = story_with(["porch", "well", "hall"], ["rope", "map", "key"])
  moved = place_in(second, first, Place { flags: BitSet.of([0, 1]) }) else panic("no place")
  expect moved.scene == 2 and moved.flags.list() == [2]
  expect place_in(second, first, Place { scene: 1 }) is none
}

test "an edition that has no flags drops them all" {
  moved = place_in(story_with(["hall"], []), story_with(["hall"], ["key"]), Place {
    flags: BitSet.of([0]),
  })

  expect moved is some(place) and place.flags.is_empty()
}

test "only a reader with no flag set can leave or enter an edition that didn't record their names" {
  named = story_with(["hall"], ["key"])
  unnamed = without_names(named)
  (from, to) = each((named, unnamed), (unnamed, named), (unnamed, unnamed))
  var place = Place { flags: BitSet.of([0]) }
  expect place_in(to, from, place) is none

  place.flags.remove(0)
  expect place_in(to, from, place) == Place {}
}

// Each file is three pieces.
fn story_using(files: [Str]) -> Story {
  listed = json.encode(files.map(file => "{file}"))
  text = `{"title": "T", "scenes": [{"name": "hall", "files": ` + listed + "}]}"
  manuscript.compile(text, samples.sources(files, 3 << 16))
}

test "confirmations follow their files, and wait on the shelf while an edition doesn't use them" {
  (first, second) = (story_using(["a", "b"]), story_using(["c", "d", "a"]))
  var shelf = Shelf {}
  shelf.add_all(first, BitSet.of([0, 2, 4]))
  whole = copy shelf
  expect shelf.take_for(second).list() == [6, 8]
  expect shelf.files.size == 1 and whole.has_all(shelf) and not shelf.has_all(whole)

  shelf.add_all(second, BitSet.of([6, 7, 8]))
  expect shelf.take_for(first).list() == [0, 1, 2, 4]
  expect shelf.files.is_empty()
}
