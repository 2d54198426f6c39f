import ./manuscript
import ./testing/samples

fn guessed(story: Story, place: Place = Place {}, picks: Picks = Picks {}) -> Text {
  guesses(story, place, _ => picks).map(asset => story.assets[asset].file).join(" ")
}

fn story_of(scenes: [Str]) -> Story {
  text = `{"title": "T", "scenes": [` + scenes.join(",") + "]}"
  manuscript.compile(text, samples.sources(["a", "b", "c"], 1))
}

test "the vault is guessed only when the key is near enough" {
  manor = samples.manor_story()
  expect guessed(manor) == "hall.png music.ogg garden.png cellar.png"
  expect guessed(Story { ..manor, lookahead: 3 })
    == "hall.png music.ogg garden.png cellar.png vault.png"
  expect guessed(Story { ..manor, lookahead: 0 }) == "hall.png"
}

test "with the key, the cellar is ruled out" {
  expect guessed(samples.manor_story(), Place { flags: BitSet.of([0]) })
    == "hall.png music.ogg garden.png vault.png"
}

test "what readers really choose comes to outweigh the author's weights" {
  manor = samples.manor_story()
  var picks = Picks {}
  picks.counts[1] = 4
  expect guessed(manor, picks: picks) == "hall.png music.ogg garden.png cellar.png"
  picks.counts[1] = 6
  expect guessed(manor, picks: picks) == "hall.png music.ogg cellar.png garden.png"
}

test "a likely file two choices away goes before an unlikely one next door" {
  branches = story_of([
    `{"name": "start", "choices": [{"label": "", "to": "a"}, {"label": "", "to": "b", "weight": 3}]}`,
    `{"name": "a", "files": ["a"]}`,
    `{"name": "b", "files": ["b"], "choices": [{"label": "", "to": "c"}]}`,
    `{"name": "c", "files": ["c"]}`,
  ])
  expect scores(branches, Place {}, _ => Picks {}) == [0.125, 0.375, 0.1875]
  expect guessed(branches) == "b c a"
}

test "a file counts once on a route, however often the route comes back to it" {
  circle = story_of([
    `{"name": "start", "choices": [{"label": "", "to": "a"}, {"label": "", "to": "b"}]}`,
    `{"name": "a", "files": ["a", "a"], "choices": [{"label": "", "to": "a"}]}`,
    `{"name": "b", "files": ["b"]}`,
  ])
  expect scores(circle, Place {}, _ => Picks {}) == [0.25, 0.25]
}

test "guesses that tie go in the manuscript's order, however their chances are rounded" {
  // As floats, a tenth and two tenths add up to more than three tenths.
  tie = story_of([
    `{"name": "start", "choices": [{"label": "", "to": "a", "weight": 3}, {"label": "", "to": "b"},`
      + `{"label": "", "to": "b", "weight": 2}, {"label": "", "to": "c", "weight": 4}]}`,
    `{"name": "a", "files": ["a"]}`,
    `{"name": "b", "files": ["b"]}`,
    `{"name": "c", "files": ["c"]}`,
  ])
  expect guessed(tie) == "c a b"
}
