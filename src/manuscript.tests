import ./testing/samples

fn with_scenes(scenes: Str) -> Text { `{"title": "T", "scenes": [` + scenes + "]}" }

fn mistake_in(scenes: Str, sources: Map<Text, Source> = Map()) -> Text {
  _ = compile(with_scenes(scenes), sources) catch mistake { return mistake.message }
  "none"
}

test "the key opens the vault once" {
  manor = samples.manor_story()
  [unlock, go_down, _] = manor.scenes[0].choices else panic("the hall has three choices")
  start = story.Place {}
  expect not unlock.is_open(start.flags) and go_down.is_open(start.flags)

  back = manor.scenes[go_down.to].choices[0].destination(start.flags)
  expect back.scene == 0 and unlock.is_open(back.flags) and not go_down.is_open(back.flags)

  inside = unlock.destination(back.flags)
  expect manor.scenes[inside.scene].name == "vault" and not unlock.is_open(inside.flags)
}

test "files with the same contents are one asset, and no two assets share a piece's number" {
  var sources = samples.sources(["a", "b"], 65_537)
  sources["copy"] = Source { ..sources["a"], file: "copy" }
  scenes = `{"name": "x", "files": ["a"]}, {"name": "y", "files": ["copy", "b", "a"]}`
  compiled = compile(with_scenes(scenes), sources)
  expect compiled.scenes[1].files.map(file => file.asset) == [0, 1, 0]
  expect compiled.assets.map(asset => (asset.first_piece, asset.piece_count())) == [(0, 2), (2, 2)]
}

test "an author is told what's wrong" {
  expect mistake_in("") == "a story needs a scene"
  expect mistake_in(`{"name": "x"}, {"name": "x"}`) == "two scenes are named x"
  expect mistake_in(`{"name": "x", "files": ["a"]}`) == "in scene x, a hasn't been uploaded"

  start = `{"name": "x", "choices": [{"label": "", `
  expect mistake_in(start + `"to": "y"}]}`) == "in scene x, no scene is named y"
  expect mistake_in(start + `"to": "x", "sets": ["k"], "clears": ["k"]}]}`)
    == "in scene x, a choice both sets and clears k"
  expect mistake_in(start + `"to": "x", "need": ["k"]}]}`).contains("need")
  expect mistake_in(start + `"to": "x", "weight": 0}]}`).contains("scenes[0].choices[0].weight")
}

test "a flag that no choice sets is a mistake" {
  scene = `{"name": "hall", "choices": [{"label": "", "to": "hall", "sets": ["key"]},`
    + `{"label": "", "to": "hall", "LIST": ["FLAG"]}]}`.replace(
      "LIST",
      each("needs", "unless", "clears"),
    )
  expect mistake_in(scene.replace("FLAG", "kye")) == "in scene hall, no choice sets kye"
  expect mistake_in(scene.replace("FLAG", "key")) == "none"
}

test "a story may have 4 GiB of files, and no more" {
  names = List.filled_by(17, n => "{n}")
  sources = samples.sources(names.map(name => name[..]), 256 << 20)
  start = `{"name": "x", "files": `
  expect mistake_in(start + json.encode(copy names[..16]) + "}", sources) == "none"
  expect mistake_in(start + json.encode(names) + "}", sources)
    == "in scene x, the story goes over 65536 pieces"
}

test "a story may have 4,096 flags, and no more" {
  scenes = List.filled_by(4_097, n => {
    `{"name": "sN", "choices": [{"label": "", "to": "s0", "sets": ["N"]}]}`.replace("N", "{n}")
  })

  expect mistake_in(scenes[..4_096].join(",")) == "none"
  expect mistake_in(scenes.join(",")) == "in scene s4096, the story goes over 4096 flags"
}

type Flag = red | green | blue | gold
data DrawnChoice { needs: [Flag?; 2], unless: Flag?, clears: Flag?, sets: Flag? }

fn names_of(flags: [Flag?]) -> List<Text> { flags.filter_map(flag => flag.map(it => "{it.name}")) }

// Its fields aren't in the order that they're checked in.
fn DrawnChoice.written(self) -> Text {
  "\{\"label\": \"\", \"to\": \"0\", \"clears\": {json.encode(names_of([@clears]))},"
    + "\"unless\": {json.encode(names_of([@unless]))}, \"sets\": {json.encode(names_of([@sets]))},"
    + "\"needs\": {json.encode(names_of(@needs))}}"
}

test "an author is told of the first flag that's never set, once there's no other mistake" (
  drawn: [[DrawnChoice; 2]; 3],
  ends_astray: Bool,
) {
  set = names_of(drawn.flat_map(choices => choices.map(choice => choice.sets)))
  var scenes = List<Text>(), others = List<Text>(), unset = List<Text>()
  for at, choices in drawn {
    written = choices.map(choice => choice.written()).join(",")
    scenes.push("\{\"name\": \"{at}\", \"choices\": [{written}]}")
    for choice in choices {
      if choice.sets is some(flag) and choice.clears == flag {
        others.push("in scene {at}, a choice both sets and clears {flag.name}")
      }

      for flag in names_of(choice.needs[..] + [choice.unless, choice.clears]) {
        if not set.has(flag) { unset.push("in scene {at}, no choice sets {flag}") }
      }
    }
  }

  if ends_astray {
    scenes.push(`{"name": "end", "choices": [{"label": "", "to": "nowhere"}]}`)
    others.push("in scene end, no scene is named nowhere")
  }

  expect mistake_in(scenes.join(",")) == (others + unset + ["none"])[0]
}

// ## Leads

// The story's one file, `a`, has four pieces, and `copy` is the same.
fn with_leads(leads: Str, choices: Str = "") -> Story {
  var sources = samples.sources(["a"], 4 << 16)
  sources["copy"] = Source { ..sources["a"], file: "copy" }
  scene = `{"name": "x", "files": ["a"], "choices": [` + choices + "]}"
  compile("\{\"title\": \"T\", \"leads\": {leads}, \"scenes\": [{scene}]}", sources)
}

fn mistake_in_leads(leads: Str, choices: Str = "") -> Text {
  _ = with_leads(leads, choices) catch mistake { return mistake.message }
  "none"
}

test "a lead is the pieces that hold its bytes, and no more than the file has" {
  (bytes, count) = each((1, 1), (65_536, 1), (65_537, 2), (196_609, 4), (268_435_456, 4))
  expect with_leads("\{\"a\": {bytes}}").assets[0].lead_count() == count
  expect with_leads(`{}`).assets[0].lead_count() == 4
}

test "a lead must be a number of bytes that a file could have" {
  value = each("0", "-1", "268435457", "1.5", `"1"`, "null", "true", "[1]")
  expect mistake_in_leads("\{\"a\": {value}}").contains("leads")
}

test "leads must be an object that names each file once" {
  expect mistake_in_leads(each("null", "1", `[["a", 1]]`, `{"a": 1, "a": 2}`)).contains("leads")
}

test "a lead's name must be one that a scene lists, whatever it holds" {
  name = each("copy", "unknown")
  expect mistake_in_leads("\{\"a\": 1, \"{name}\": 1}") == "no scene uses {name}"

  unset_flag = `{"label": "", "to": "x", "needs": ["key"]}`
  expect mistake_in_leads("\{\"{name}\": 1}", unset_flag) == "no scene uses {name}"
}

test "a lead's name can't break the line that refuses it" {
  mistake = mistake_in_leads(each(`{"a\nOK 1": 1}`, `{"a\rOK 1": 0}`))
  expect mistake.contains("leads") and not mistake.has('\n') and not mistake.has('\r')
}
