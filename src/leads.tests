// Stories with leads, read from the real main on a simulated network, disk and clock.
import json
import server/scenarios
import ./clients { after_first_line, publish, put, send, sign_in }
import ./main

with scenarios

// Ann has signed in.
fn with_server(scenario: fn()) {
  scenarios.run(main.main, settings: clients.server_settings, () => {
    sign_in("ann")
    scenario()
  })
}

// Returns each file's name, with its `lead_pieces` if it has any.
fn leads_in(scene_line: Str) -> Text {
  scene = json.parse(scene_line.strip_prefix("SCENE ") else panic("no scene: {scene_line}"))
  var files = List<Text>()
  for file in scene.at("files").items() {
    name = file.at("name").text()
    files.push(
      if file.at("lead_pieces").opt_int() is some(count) { "{name}={count}" } else { name }
    )
  }

  files.join(" ")
}

// ## Publishing

fn publish_copies(leads: Str) -> Text {
  scenes = `{"name": "a", "files": ["a.ogg", "c.ogg"], "choices": [{"label": "", "to": "b"}]},`
    + `{"name": "b", "files": ["b.ogg"]}`
  publish("ann", "copies", "\{\"title\": \"T\", \"leads\": \{{leads}}, \"scenes\": [{scenes}]}")
}

fn leads_in_copies(reader: Str) -> Text {
  scenes = after_first_line(send(reader, "READ copies\nCHOOSE 0\n"))
  scenes.lines().map(line => leads_in(line)).join(" ")
}

test "a lead belongs to the contents, and the largest counts" {
  with_server(() => {
    for name in ["a.ogg", "b.ogg", "c.ogg"] {
      expect put("ann", name, "s".repeat(4 << 16)) == "OK\n"
    }

    expect put("ann", "spare.ogg", "spare") == "OK\n"

    expect publish_copies(`"a.ogg": 1, "b.ogg": 131073`) == "OK 1\n"
    expect leads_in_copies("first") == "a.ogg=3 c.ogg=3 b.ogg=3"
    expect publish_copies(`"b.ogg": 196609, "a.ogg": 1`) == "OK 2\n"
    expect leads_in_copies("second") == "a.ogg c.ogg b.ogg"

    for value in ["0", "268435457", `"1"`] {
      expect publish_copies("\"a.ogg\": {value}").starts_with("ERR invalid ")
    }

    expect publish_copies(`"spare.ogg": 1`) == "ERR invalid no scene uses spare.ogg\n"
  })
}
