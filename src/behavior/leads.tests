// Stories with leads, read from the real main on a simulated network, disk and clock.
import json
import server/scenarios { close, power_loss, start, wait }
import ../testing/clients {
  after_first_line, begin_reading, checksum_of, hall_pieces, long_hall, piece, publish,
  publish_small_manor, put, send, sign_in, sign_in_again, with_server,
}
import ../testing/disks { damage_file }
import ../testing/reports { report_on, waits_in }

with scenarios

// Returns each file's name, with its `lead_pieces` if it has any.
fn leads_in(scene_line: Str) -> Text {
  scene = json.parse(scene_line.strip_prefix("SCENE ") else panic("no scene: {scene_line}"))
  var files = List<Text>()
  for file in scene.at("files").items() {
    name = file.at("name").text()
    files.push(
      if file.at("lead_pieces").opt_int() is some(count) { "{name}={count}" } else { name }
    )
  }

  files.join(" ")
}

// Each file's size, in whole pieces.
const sizes = Map<Text, Int>.of_pairs([
  ("hall.ogg", 4),
  ("hall.png", 2),
  ("garden.ogg", 3),
  ("cellar.png", 1),
  ("cellar.ogg", 3),
  ("vault.ogg", 2),
  ("voice", 4),
  ("music", 4),
])

fn contents_of(name: Str) -> Text { name.pad_end(sizes[name] << 16) }

const checksums = Map.of(sizes.keys(), name => (name, checksum_of(contents_of(name))))

// Sends these lines, with each file's checksum in place of its name. Returns what comes back with
// names for checksums and commas between its messages, and a piece as just its file and index.
fn say(reader: Str, lines: [Str]) -> Text {
  var request = lines.map(line => "{line}\n").join("")
  for name, checksum in checksums { request = request.replace(name, checksum) }

  var reply = send(reader, request)
  for name, checksum in checksums {
    for index in 0..sizes[name] {
      if reply.contains("PIECE {checksum} {index} ") {
        reply = reply.replace(piece(contents_of(name), index), "{name} {index}\n")
      }
    }

    reply = reply.replace("LOST {checksum}", "LOST {name}")
  }

  reply.lines().map(line => if line.starts_with("SCENE ") { "SCENE" } else { line }).join(", ")
}

// Opens a window of 1, and confirms each piece as it comes. Returns all that came, apart from OKs.
fn read_slowly(reader: Str) -> Text {
  var heard = List<Text>(), command = "WINDOW 1"
  loop {
    news = say(reader, [command]).strip_prefix("OK, ") else return heard.join(", ")
    heard.push(news)
    command = "GOT {news.split_text(", ").last() else panic("no piece")}"
  }
}

const manor = `{"title": "The Manor", "lookahead": 1, "scenes": [`
  + `{"name": "hall", "files": ["hall.ogg", "hall.png"], "choices": [`
  + `{"label": "", "to": "garden", "weight": 3}, {"label": "", "to": "cellar"},`
  + `{"label": "", "to": "vault", "needs": ["key"]}, {"label": "", "to": "hall"}]},`
  + `{"name": "garden", "files": ["garden.ogg"], "choices": [`
  + `{"label": "", "to": "hall", "sets": ["key"]}]},`
  + `{"name": "cellar", "files": ["cellar.png", "cellar.ogg"]},`
  + `{"name": "vault", "files": ["vault.ogg"]}]}`

const manor_with_leads = manor.trim_suffix("}")
  + `, "leads": {"hall.ogg": 65537, "garden.ogg": 65536, "cellar.ogg": 1, "vault.ogg": 1}}`

const duet = `{"title": "Duet", "scenes": [{"name": "only", "files": ["voice", "music"]}],`
  + `"leads": {"voice": 131072, "music": 1}}`

// Ann uploads the files that the manuscript names, and publishes it as "story".
fn publish_with_files(manuscript: Str) {
  sign_in("ann")
  for name, _ in sizes {
    if manuscript.contains(name) { expect put("ann", name, contents_of(name)) == "OK\n" }
  }

  expect publish("ann", "story", manuscript) == "OK 1\n"
}

// ## Publishing

fn publish_copies(leads: Str) -> Text {
  scenes = `{"name": "a", "files": ["a.ogg", "c.ogg"], "choices": [{"label": "", "to": "b"}]},`
    + `{"name": "b", "files": ["b.ogg"]}`
  publish("ann", "copies", "\{\"title\": \"T\", \"leads\": \{{leads}}, \"scenes\": [{scenes}]}")
}

fn leads_in_copies(reader: Str) -> Text {
  scenes = after_first_line(send(reader, "READ copies\nCHOOSE 0\n"))
  scenes.lines().map(line => leads_in(line)).join(" ")
}

test "a lead belongs to the contents, and the largest counts" {
  with_server(() => {
    sign_in("ann")
    for name in ["a.ogg", "b.ogg", "c.ogg"] {
      expect put("ann", name, "s".repeat(4 << 16)) == "OK\n"
    }

    expect put("ann", "spare.ogg", "spare") == "OK\n"

    expect publish_copies(`"a.ogg": 1, "b.ogg": 131073`) == "OK 1\n"
    expect leads_in_copies("first") == "a.ogg=3 c.ogg=3 b.ogg=3"
    expect publish_copies(`"b.ogg": 196609, "a.ogg": 1`) == "OK 2\n"
    expect leads_in_copies("second") == "a.ogg c.ogg b.ogg"

    for value in ["0", "268435457", `"1"`] {
      expect publish_copies("\"a.ogg\": {value}").starts_with("ERR invalid ")
    }

    expect publish_copies(`"spare.ogg": 1`) == "ERR invalid no scene uses spare.ogg\n"
  })
}

// ## The order

test "my scene's leads go first, then its tails, the guessed leads and the guessed tails" {
  with_server(() => {
    publish_with_files(manor_with_leads)
    expect leads_in(after_first_line(send("reader", "READ story\n"))) == "hall.ogg=2 hall.png"
    expect read_slowly("reader")
      == "hall.ogg 0, hall.ogg 1, hall.png 0, hall.png 1, hall.ogg 2, hall.ogg 3, "
        + "garden.ogg 0, cellar.png 0, cellar.ogg 0, "
        + "garden.ogg 1, garden.ogg 2, cellar.ogg 1, cellar.ogg 2"
  })
}

test "a guess whose lead is damaged loses its tail too, and holds up nothing else" {
  with_server(() => {
    publish_with_files(manor_with_leads)
    garden = contents_of("garden.ogg")
    damage_file(garden, "?" + garden[1..])
    _ = begin_reading("reader", "story")
    expect read_slowly("reader")
      == "hall.ogg 0, hall.ogg 1, hall.png 0, hall.png 1, hall.ogg 2, hall.ogg 3, "
        + "LOST garden.ogg, cellar.png 0, cellar.ogg 0, cellar.ogg 1, cellar.ogg 2"
  })
}

test "my scene's tails take turns, and needn't wait for its leads to be confirmed" {
  with_server(() => {
    publish_with_files(duet)
    _ = begin_reading("reader", "story")
    expect say("reader", ["WINDOW 8"])
      == "OK, voice 0, voice 1, music 0, music 1, voice 2, music 2, voice 3, music 3"
  })
}

test "a reading of an edition with no leads goes on without them" {
  with_server(() => {
    publish_with_files(manor)
    token = begin_reading("before", "story")
    expect publish("ann", "story", manor_with_leads) == "OK 2\n"
    expect leads_in(after_first_line(send("reader", "RESUME {token}\n"))) == "hall.ogg hall.png"
    expect read_slowly("reader")
      == "hall.ogg 0, hall.ogg 1, hall.ogg 2, hall.ogg 3, hall.png 0, hall.png 1, "
        + "garden.ogg 0, garden.ogg 1, garden.ogg 2, "
        + "cellar.png 0, cellar.ogg 0, cellar.ogg 1, cellar.ogg 2"
  })
}

// ## Waits

const got_hall_leads: [Str] = [
  "GOT hall.ogg 0", "GOT hall.ogg 1", "GOT hall.png 0", "GOT hall.png 1",
]

test "leaving with only a tail to come abandons nothing, though that tail holds back guesses" {
  with_server(() => {
    publish_with_files(manor_with_leads)
    _ = begin_reading("reader", "story")
    expect say("reader", ["WINDOW 8"])
      == "OK, hall.ogg 0, hall.ogg 1, hall.png 0, hall.png 1, hall.ogg 2, hall.ogg 3"
    expect say("reader", got_hall_leads) == "OK, OK, OK, OK"
    expect say("reader", ["CHOOSE 0"]) == "SCENE, garden.ogg 0, garden.ogg 1, garden.ogg 2"
    expect waits_in("story 1") == ["opening > hall: 1 arrivals, 1 waits, 0 abandoned, 0 stalls"]
  })
}

test "a wait in an edition with no leads lasts until the whole scene is confirmed" {
  with_server(() => {
    publish_with_files(manor)
    token = begin_reading("before", "story")
    expect publish("ann", "story", manor_with_leads) == "OK 2\n"
    _ = send("reader", "RESUME {token}\nWINDOW 1\n")
    _ = say("reader", got_hall_leads + ["GOT hall.ogg 2"])
    expect report_on("story 1").is_empty()
    _ = say("reader", ["GOT hall.ogg 3"])
    expect waits_in("story 1") == ["opening > hall: 1 arrivals, 1 waits, 0 abandoned, 0 stalls"]
  })
}

// ## When the sound runs out

test "NEED lengthens a lead, and never shortens it" {
  with_server(() => {
    publish_with_files(duet)
    _ = begin_reading("reader", "story")
    expect say("reader", ["NEED voice 3", "NEED voice 0", "WINDOW 8"])
      == "OK, OK, OK, voice 0, voice 1, voice 2, voice 3, music 0, music 1, music 2, music 3"
    expect say("reader", ["GOT voice", "GOT music"]) == "OK, OK"
    expect waits_in("story 1") == ["opening > only: 1 arrivals, 1 waits, 0 abandoned, 0 stalls"]
  })
}

// The reader gets and confirms the hall's leads, and then needs both pieces of its tail. They've
// confirmed the first, and the second is on its way.
fn run_out_in_the_hall() {
  publish_with_files(manor_with_leads)
  _ = begin_reading("reader", "story")
  expect say("reader", ["WINDOW 1"]) == "OK, hall.ogg 0"
  expect got_hall_leads.map(line => say("reader", [line]))
    == ["OK, hall.ogg 1", "OK, hall.png 0", "OK, hall.png 1", "OK, hall.ogg 2"]

  expect say("reader", ["NEED hall.ogg 4", "NEED garden.ogg 1"]) == "ERR missing, ERR missing"
  expect say("reader", ["NEED hall.ogg 1"]) == "OK"
  expect say("reader", ["NEED hall.ogg 2", "NEED hall.ogg 3"]) == "OK, OK"
  expect say("reader", ["GOT hall.ogg 2"]) == "OK, hall.ogg 3"
}

test "a reader whose sound runs out waits until they have all that they needed" {
  with_server(() => {
    run_out_in_the_hall()
    wait(1s)
    expect say("reader", ["GOT hall.ogg 3"]) == "OK, garden.ogg 0"
    expect waits_in("story 1") == ["opening > hall: 1 arrivals, 2 waits, 0 abandoned, 1 stalls"]
    expect report_on("story 1")[0].longest_ms >= 1_000
  })
}

test "a choice ends a NEED, even if it comes back to the same scene" {
  with_server(() => {
    run_out_in_the_hall()
    expect say("reader", ["CHOOSE 3"]) == "SCENE"
    expect say("reader", ["GOT hall.ogg 3"]) == "OK, garden.ogg 0"
    expect waits_in("story 1") == ["opening > hall: 1 arrivals, 2 waits, 1 abandoned, 1 stalls"]
  })
}

test "a refused choice doesn't end a NEED" {
  with_server(() => {
    run_out_in_the_hall()
    expect say("reader", ["CHOOSE 2"]) == "ERR not_open"
    expect waits_in("story 1") == ["opening > hall: 1 arrivals, 1 waits, 0 abandoned, 0 stalls"]
    _ = say("reader", ["GOT hall.ogg 3"])
    expect waits_in("story 1") == ["opening > hall: 1 arrivals, 2 waits, 0 abandoned, 1 stalls"]
  })
}

test "a crash ends a NEED, and its wait is counted when the reading is resumed" {
  with_server(() => {
    publish_with_files(manor_with_leads)
    token = begin_reading("before", "story")
    _ = say("before", got_hall_leads)
    expect say("before", ["WINDOW 1"]) == "OK, hall.ogg 2"
    expect say("before", ["NEED hall.ogg 3", "GOT hall.ogg 2"]) == "OK, OK, hall.ogg 3"

    power_loss()
    start([])
    expect leads_in(after_first_line(send("after", "RESUME {token}\n"))) == "hall.ogg=2 hall.png"
    expect say("after", ["WINDOW 1"]) == "OK, hall.ogg 3"
    expect say("after", ["GOT hall.ogg 3"]) == "OK, garden.ogg 0"
    sign_in_again(["ann"])
    expect waits_in("story 1") == ["opening > hall: 1 arrivals, 1 waits, 1 abandoned, 1 stalls"]
  })
}

test "a stall is counted on the way into its scene, and the wait after a pause isn't one" {
  with_server(() => {
    publish_with_files(manor_with_leads)
    _ = begin_reading("reader", "story")
    _ = say("reader", ["GOT garden.ogg 0", "CHOOSE 0", "WINDOW 1", "NEED garden.ogg 1"])
    _ = say("reader", ["WINDOW 0", "WINDOW 1", "GOT garden.ogg 1"])
    expect waits_in("story 1")
      == ["hall, choice 0 > garden: 1 arrivals, 2 waits, 1 abandoned, 1 stalls"]
  })
}

test "a NEED draws out a wait that has already begun, but doesn't make it a stall" {
  with_server(() => {
    publish_with_files(manor_with_leads)
    _ = begin_reading("reader", "story")
    _ = say("reader", ["WINDOW 1", "NEED hall.ogg 2"])
    _ = say("reader", got_hall_leads)
    expect report_on("story 1").is_empty()
    _ = say("reader", ["GOT hall.ogg 2"])
    expect waits_in("story 1") == ["opening > hall: 1 arrivals, 1 waits, 0 abandoned, 0 stalls"]
  })
}

test "a stall that has ended doesn't make the next scene's wait one" {
  with_server(() => {
    publish_small_manor(leads: `{"hall.png": 1}`)
    hall = checksum_of(long_hall)
    _ = begin_reading("reader", then: "GOT {hall} 0\n")
    expect send("reader", "WINDOW 1\n") == "OK\n" + hall_pieces([1])
    expect send("reader", "NEED {hall} 1\n") == "OK\n"
    expect send("reader", "GOT {hall} 1\n") == "OK\n" + hall_pieces([2])

    reply = send("reader", "CHOOSE 0\n")
    expect reply.starts_with("SCENE ") and after_first_line(reply) == ""
    close("reader")
    expect waits_in("manor").sorted() == [
      "hall, choice 0 > garden: 1 arrivals, 1 waits, 1 abandoned, 0 stalls",
      "opening > hall: 1 arrivals, 1 waits, 0 abandoned, 1 stalls",
    ]
  })
}
