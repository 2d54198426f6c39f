// Readers who move to a later edition, on the real main with a simulated network, disk and clock.
import json
import tasks
import server/scenarios { move_clock, power_loss, start, wait, write_bytes }
import ../testing/clients {
  after_first_line, begin_reading, checksum_of, expect_last_words, got, piece, pieces, publish, put,
  send, sign_in, sign_in_again, with_server,
}
import ../testing/disks { copies_of }
import ../testing/reports { waits_in }

with scenarios

const first_edition = `{"title": "T", "lookahead": 1, "scenes": [`
  + `{"name": "hall", "text": "A dor.", "files": ["hall.png"], "choices": [`
  + `{"label": "", "to": "garden", "sets": ["key"]},`
  + `{"label": "", "to": "vault", "needs": ["key"]},`
  + `{"label": "", "to": "attic", "sets": ["lamp"]}]},`
  + `{"name": "garden", "choices": [{"label": "", "to": "hall"}]},`
  + `{"name": "attic", "choices": [{"label": "", "to": "hall"}]},`
  + `{"name": "vault"}]}`

const second_edition = `{"title": "T", "lookahead": 1, "leads": {"hall.ogg": 1}, "scenes": [`
  + `{"name": "porch", "choices": [{"label": "", "to": "hall", "sets": ["rope"]}]},`
  + `{"name": "hall", "text": "A door.", "files": ["hall.ogg"], "choices": [`
  + `{"label": "", "to": "well", "needs": ["rope"]},`
  + `{"label": "", "to": "vault", "needs": ["key"]},`
  + `{"label": "", "to": "garden", "sets": ["key"]}]},`
  + `{"name": "garden", "files": ["garden.png"], "choices": [{"label": "", "to": "hall"}]},`
  + `{"name": "vault", "files": ["vault.png"]},`
  + `{"name": "well", "files": ["well.png"]}]}`

const third_edition = first_edition.replace(`"needs": ["key"]`, `"needs": ["lamp"]`)

// This is hall.ogg, which is three pieces. Each picture holds its own name.
const narration = "hall.ogg".pad_end(2 * 65_536 + 1)

fn publish_first() {
  sign_in("ann")
  expect put("ann", "hall.png", "hall.png") == "OK\n"
  expect publish("ann", "manor", first_edition) == "OK 1\n"
}

fn publish_second() {
  expect put("ann", "hall.ogg", narration) == "OK\n"
  for name in ["garden.png", "vault.png", "well.png"] { expect put("ann", name, name) == "OK\n" }
  expect publish("ann", "manor", second_edition) == "OK 2\n"
}

fn publish_third() { expect publish("ann", "manor", third_edition) == "OK 3\n" }

// Returns a scene's text and its open choices.
fn shown_by(line: Str) -> Text {
  scene = json.parse(line.strip_prefix("SCENE ") else panic("no scene: {line}"))
  numbers = scene.at("choices").items().map(choice => "{choice.at("number").int()}")
  "{scene.at("text").text()} {numbers.join(" ")}"
}

fn come_back(connection: Str, verb: Str, token: Str) -> Text {
  reply = send(connection, "{verb} {token}\n")
  shown_by(reply.strip_prefix("OK {token}\n") else panic("{verb} got {reply}"))
}

// ## Where I land, and what's counted

test "UPDATE moves me to the latest edition for good, and RESUME doesn't" {
  with_server(() => {
    publish_first()
    token = begin_reading("first", then: "CHOOSE 0\nCHOOSE 0\n")
    publish_second()
    expect come_back("second", "RESUME", token) == "A dor. 0 1 2"

    reply = send("third", "UPDATE {token}\n")
    expect reply.starts_with("OK {token}\n") and reply.contains(`"lead_pieces":1}`)
    expect shown_by(after_first_line(reply)) == "A door. 1 2"

    var command = "WINDOW 1\n"
    for (file, index) in [
      (narration[..], 0),
      (narration[..], 1),
      (narration[..], 2),
      ("garden.png", 0),
      ("vault.png", 0),
    ] {
      expect send("third", command) == "OK\n" + piece(file, index)
      command = "GOT {checksum_of(file)} {index}\n"
    }

    expect send("third", command) == "OK\n"

    power_loss()
    start([])
    expect come_back("fourth", "RESUME", token) == "A door. 1 2"
  })
}

test "I can't move while I'm in a scene that has gone, and my other connection goes on" {
  with_server(() => {
    publish_first()
    token = begin_reading("first", then: "CHOOSE 2\n")
    publish_second()
    expect_last_words("second", "UPDATE {token}\n", "ERR no_place\n")
    expect shown_by(send("first", "CHOOSE 0\n")) == "A dor. 0 2"
    expect come_back("third", "UPDATE", token) == "A door. 2"
    expect_last_words("first", "", "ERR moved\n")
  })
}

test "a dropped flag is gone for good, but an edition that I skip drops nothing" {
  with_server(() => {
    publish_first()
    early = begin_reading("early", then: "CHOOSE 2\nCHOOSE 0\n")
    late = begin_reading("late", then: "CHOOSE 2\nCHOOSE 0\n")
    publish_second()
    expect come_back("early, in 2", "UPDATE", early) == "A door. 2"
    publish_third()
    expect come_back("early, in 3", "UPDATE", early) == "A dor. 0 2"
    expect come_back("late, in 3", "UPDATE", late) == "A dor. 0 1 2"
  })
}

test "my wait is abandoned in the edition that I leave, and I arrive once in the new one" {
  with_server(() => {
    publish_first()
    token = begin_reading("first", then: "WINDOW 1\n")
    publish_second()
    _ = send("second", "UPDATE {token}\nWINDOW 1\n")
    _ = send("second", "GOT {checksum_of(narration)} 0\n")
    expect waits_in("manor 1") == ["opening > hall: 1 arrivals, 1 waits, 1 abandoned, 0 stalls"]
    expect waits_in("manor 2") == ["update > hall: 1 arrivals, 1 waits, 0 abandoned, 0 stalls"]

    both = "WAITS manor 1\nWAITS manor 2\n"
    reports = send("ann", both)
    expect come_back("third", "UPDATE", token) == "A door. 2"
    expect send("ann", both) == reports
  })
}

test "in the latest edition UPDATE is just RESUME, and it's refused as RESUME is" {
  with_server(() => {
    publish_first()
    token = begin_reading("first")
    expect come_back("second", "UPDATE", token) == "A dor. 0 2"
    expect send("third", "STORIES\nUPDATE {token}\n") == send("fourth", "STORIES\nRESUME {token}\n")
    expect_last_words("stranger", "UPDATE unknown\n", "ERR missing\n")
    expect_last_words("terse", "UPDATE\n", "ERR malformed\n")
    expect_last_words("fourth", "UPDATE {token}\n", "ERR malformed\n")
  })
}

// The last build without UPDATE saved this. It has the first edition, and two readings in its hall.
const old_journal: [u8] = embed "testdata/before-update.journal"
const has_key = "33462b8b9e37aef02046c63ce294dd8c"
const has_no_flags = "9a7e3e9258eb38e2dd23620bbd3fdbc6"

test "I can leave an edition that didn't record its flags' names only if I have none set" {
  files: [(Str, [u8])] = [("data/store/state.1", old_journal)]
  with_server(files, () => {
    expect come_back("still latest", "UPDATE", has_key) == "A dor. 0 1 2"

    sign_in("ann")
    publish_second()
    expect_last_words("refused", "UPDATE {has_key}\n", "ERR no_place\n")
    expect come_back("stays", "RESUME", has_key) == "A dor. 0 1 2"
    expect come_back("moves", "UPDATE", has_no_flags) == "A door. 2"
  })
}

test "the edition that I left is swept" {
  with_server(() => {
    publish_first()
    token = begin_reading("first")
    publish_second()
    _ = come_back("second", "UPDATE", token)
    wait(11m, jumps: 2)
    expect send("ann", "WAITS manor 1\n") == "ERR missing\n"
    expect come_back("third", "RESUME", token) == "A door. 2"
  })
}

// ## Confirmations

test "a file that I've confirmed isn't sent again, even after an edition that didn't use it" {
  with_server(() => {
    publish_first()
    token = begin_reading("first", then: got("hall.png"))
    publish_second()
    _ = send("second", "UPDATE {token}\nGOT {checksum_of(narration)} 1\n")
    expect send("ann", "REMOVE hall.png\n") == "OK\n"
    wait(11m, jumps: 2)
    expect copies_of("hall.png").is_empty()

    power_loss()
    start([])
    sign_in_again(["ann"])
    expect put("ann", "again.png", "hall.png") == "OK\n"
    renamed = third_edition.replace(`["hall.png"]`, `["well.png", "again.png", "hall.ogg"]`)
    expect publish("ann", "manor", renamed) == "OK 3\n"
    _ = come_back("third", "UPDATE", token)
    expect send("third", "WINDOW 8\n")
      == "OK\n" + pieces(["well.png"]) + piece(narration, 0) + piece(narration, 2)
  })
}

test "a picture that has been corrected is sent, though I confirmed the wrong one" {
  with_server(() => {
    publish_first()
    token = begin_reading("first", then: got("hall.png"))
    expect put("ann", "hall.png", "repainted") == "OK\n"
    expect publish("ann", "manor", first_edition) == "OK 2\n"
    _ = come_back("second", "UPDATE", token)
    expect send("second", got("hall.png") + "WINDOW 8\n")
      == "ERR missing\nOK\n" + pieces(["repainted"])
  })
}

// ## Uses, races and failures

test "a refused UPDATE doesn't end my wait" {
  with_server(() => {
    publish_first()
    token = begin_reading("first", then: "WINDOW 1\n")
    expect publish("ann", "manor", `{"title": "T", "scenes": [{"name": "porch"}]}`) == "OK 2\n"
    expect_last_words("second", "UPDATE {token}\n", "ERR no_place\n")
    expect send("first", got("hall.png")) == "OK\n"
    expect waits_in("manor 1") == ["opening > hall: 1 arrivals, 1 waits, 0 abandoned, 0 stalls"]
  })
}

test "an UPDATE is a use unless it's refused" {
  with_server(() => {
    publish_first()
    (mover, stuck) = (begin_reading("mover"), begin_reading("stuck", then: "CHOOSE 2\n"))
    publish_second()
    current = begin_reading("current")

    move_clock(24h * 89)
    expect come_back("mover, later", "UPDATE", mover) == "A door. 2"
    expect come_back("current, later", "UPDATE", current) == " 0"
    expect_last_words("stuck, later", "UPDATE {stuck}\n", "ERR no_place\n")

    move_clock(24h * 2)
    wait(11m, jumps: 2)
    expect come_back("mover, last", "RESUME", mover) == "A door. 2"
    expect come_back("current, last", "RESUME", current) == " 0"
    expect_last_words("stuck, last", "UPDATE {stuck}\n", "ERR missing\n")
  })
}

test "when several connections update and resume at once, I move once and just one goes on" {
  with_server(() => {
    publish_first()
    token = begin_reading("first", then: "WINDOW 1\n")
    publish_second()
    verbs: [Str] = ["UPDATE", "RESUME", "UPDATE"]
    greetings =
      simulate(only: [], () => tasks.map_index(3, n => send("{n}", "{verbs[n]} {token}\n")))
    replies = List.filled_by(3, n => {
      unasked = after_first_line(after_first_line(greetings[n]))
      if unasked != "" {
        unasked
      } else {
        send("{n}", "WINDOW 1\n" + got(narration) + "WINDOW 0\n")
      }
    })

    expect replies.count(reply => reply == "ERR moved\n") == 2
    expect waits_in("manor 1") == ["opening > hall: 1 arrivals, 1 waits, 1 abandoned, 0 stalls"]
    expect waits_in("manor 2") == ["update > hall: 1 arrivals, 1 waits, 0 abandoned, 0 stalls"]
  })
}

test "a choice that comes while I'm being moved counts in neither edition" {
  with_server(() => {
    publish_first()
    token = begin_reading("old")
    publish_second()
    scenarios.set_disk_fault(:slow(500ms))
    expect write_bytes("new", "UPDATE {token}\n", 10ms).bytes() == ""
    expect send("old", "CHOOSE 0\n") == "ERR moved\n"
    scenarios.set_disk_fault(:ok)
    expect come_back("last", "RESUME", token) == "A door. 2"
  })
}

test "whatever fails, I'm moved whole or not at all, and am moved if UPDATE says so" {
  with_server(() => {
    publish_first()
    token = begin_reading("first", then: got("hall.png") + "CHOOSE 0\nCHOOSE 0\n")
    publish_second()
    reply = simulate(() => send("second", "UPDATE {token}\n"))

    shown = come_back("third", "RESUME", token)
    expect shown == "A door. 1 2" or (shown == "A dor. 0 1 2" and not reply.starts_with("OK"))

    sign_in_again(["ann"])
    publish_third()
    _ = come_back("fourth", "UPDATE", token)
    expect send("fourth", "WINDOW 8\n") == "OK\n"
  })
}

test "a RESUME that's overtaken by an UPDATE and a sweep gets `ERR moved`" {
  with_server(() => {
    publish_first()
    token = begin_reading("first")
    publish_second()
    power_loss()
    start([])

    // The first sweep begins during a slow save, and both commands then queue up beside it.
    wait(10m - 1s, jumps: 2)
    scenarios.set_disk_fault(:slow(2s))
    _ = write_bytes("other", "READ manor\n", 10ms)
    wait(each(0s, 1.5s, 2.5s))
    simulate(only: [], () => {
      _ = write_bytes("second", "RESUME {token}\n", 10ms)
      _ = write_bytes("third", "UPDATE {token}\n", 10ms)
      wait(20s)
    })

    expect send("second", "").ends_with("ERR moved\n")
  })
}
