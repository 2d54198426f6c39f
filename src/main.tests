// These tests run the real main on a simulated network, disk and clock.
import tasks
import server/scenarios {
  checkpoint, close, move_clock, power_loss, send_sigterm, set_disk_fault, start, wait, write_bytes,
}
import ./testing/clients {
  after_first_line, begin_reading, checksum_of, expect_last_words, got, hall_pieces, long_hall,
  lost, pieces, publish, publish_manor, publish_small_manor, put, send, sign_in, sign_in_again,
  with_server,
}
import ./testing/disks { copies_of, damage_file, is_on_disk, set_denied, sweep_after }
import ./testing/reports { report_on, waits_in }
import ./testing/samples

with scenarios

test "a shutdown doesn't wait for an idle client" {
  with_server(() => {
    publish_manor()
    _ = begin_reading("reader")
    since = checkpoint()
    send_sigterm()
    expect since.exit_codes() == [0]
    expect checkpoint().at - since.at < 1000
  })
}

test "the refusals that are said to leave a connection open do" {
  with_server(() => {
    publish_manor()
    sign_in("bob")
    _ = begin_reading("reader")
    for (connection, request, word) in [
      ("bob", "REMOVE a\n", "missing"),
      ("bob", "WAITS a\n", "missing"),
      ("bob", "WAITS manor\n", "not_yours"),
      ("bob", "PUT a 1 {checksum_of("a")}\nb", "corrupt"),
      ("bob", "PUBLISH a 1\n?", "invalid"),
      ("reader", "GOT {checksum_of("a")}\n", "missing"),
      ("reader", "BAD {checksum_of("hall.png")} 1\n", "missing"),
      ("reader", "NEED {checksum_of("garden.png")} 0\n", "missing"),
      ("reader", "CHOOSE 0\n", "not_open"),
    ] {
      reply = write_bytes(connection, request, 1s)
      expect reply.bytes().starts_with("ERR {word}") and not reply.is_closed()
    }
  })
}

// ## Readers

test "a reader gets their scene, then guesses, and new guesses after a choice" {
  with_server(() => {
    publish_manor()
    expect after_first_line(send("reader", "READ manor\n"))
      == `SCENE {"name":"hall","text":"A door is locked.","files":[{"name":"hall.png","size":8,`
        + "\"sha256\":\"{checksum_of("hall.png")}\"}],"
        + `"choices":[{"number":1,"label":"Go down"},{"number":2,"label":"Go out"}]}`
        + "\n"
    expect send("reader", "WINDOW 8\n") == "OK\n" + pieces(["hall.png"])
    expect send("reader", got("hall.png"))
      == "OK\n" + pieces(["music.ogg", "garden.png", "cellar.png"])
    expect send("reader", got("music.ogg") + got("garden.png") + got("cellar.png"))
      == "OK\nOK\nOK\n"

    expect send("reader", "CHOOSE 0\nCHOOSE 3\n") == "ERR not_open\nERR not_open\n"
    reply = send("reader", "CHOOSE 1\n")
    expect reply.starts_with(`SCENE {"name":"cellar"`)
    expect after_first_line(reply) == pieces(["vault.png"])
  })
}

test "guesses follow what earlier readers chose" {
  with_server(() => {
    publish_manor()
    _ = tasks.map_index(6, n => send("{n}", "READ manor\nCHOOSE 1\n"))
    _ = send("reader", "READ manor\n" + got("hall.png"))
    expect send("reader", "WINDOW 8\n")
      == "OK\n" + pieces(["music.ogg", "cellar.png", "garden.png"])
  })
}

test "the guesses after a choice follow earlier readers too" {
  with_server(() => {
    publish_manor()
    _ = tasks.map_index(6, n => send("{n}", "READ manor\nCHOOSE 1\nCHOOSE 0\nCHOOSE 0\n"))
    _ = send("reader", "READ manor\nCHOOSE 1\nCHOOSE 0\n" + got("hall.png"))
    expect send("reader", "WINDOW 8\n") == "OK\n" + pieces(["vault.png", "music.ogg", "garden.png"])
  })
}

test "a bad piece is sent again, unless it has been confirmed" {
  with_server(() => {
    publish_manor()
    _ = send("reader", "READ manor\nWINDOW 1\n")
    hall = checksum_of("hall.png")
    expect send("reader", "BAD {hall} 0\n") == "OK\n" + pieces(["hall.png"])
    expect send("reader", "GOT {hall} 1\n" + got("other")) == "ERR missing\nERR missing\n"
    expect send("reader", "GOT {hall} 0\nBAD {hall} 0\n") == "OK\nOK\n" + pieces(["music.ogg"])
  })
}

// Returns the garden's picture, which has twenty pieces.
fn publish_large_garden() -> Text {
  publish_manor()
  garden = "g".repeat(20 << 16)
  expect put("ann", "garden.png", garden) == "OK\n"
  expect publish("ann", "manor", samples.manor) == "OK 2\n"
  garden
}

test "a choice stops the guesses that a slow link hasn't taken yet" {
  with_server(() => {
    garden = publish_large_garden()
    _ = send("reader", "READ manor\n" + got("hall.png") + got("music.ogg"))

    // The reader doesn't read for a while, so the server is stuck partway through its guesses.
    early = write_bytes("reader", "WINDOW 64\n", 0s).bytes().utf8_lossy()
    wait(1s)
    all = early + send("reader", "CHOOSE 1\n")

    // A simulated link has no limit on its speed, so some pieces cross the choice on its way.
    expect 1 <= all.count("PIECE {checksum_of(garden)}") < 20
    expect all.ends_with("]}\n" + pieces(["cellar.png"]))
  })
}

test "not one more guess is sent once a choice has reached the server" {
  with_server(() => {
    publish_manor()
    _ = send("reader", "READ manor\n" + got("hall.png"))

    // The choice arrives while the server is still busy with the command before it.
    set_disk_fault(:slow(1s))
    expect write_bytes("reader", "WINDOW 64\n", 0s).bytes() == ""
    var all = send("reader", "CHOOSE 1\n")
    wait(10s)
    all += send("reader", "")
    expect all.starts_with("OK\nSCENE ")
    expect after_first_line(after_first_line(all)) == pieces(["cellar.png", "music.ogg"])
  })
}

test "a piece that's damaged on the server's disk isn't sent" {
  with_server(() => {
    publish_manor()
    damage_file("music.ogg", each("music.mp3", "music"))
    _ = send("reader", "READ manor\n" + got("hall.png"))
    expect send("reader", "WINDOW 1\n")
      == "OK\nLOST {checksum_of("music.ogg")}\n" + pieces(["garden.png"])
  })
}

// ## Resuming

test "an unknown story or token is refused" {
  with_server(() => expect_last_words("reader", each("READ a\n", "RESUME a\n"), "ERR missing\n"))
}

test "a reader who's silent for an hour is disconnected" {
  with_server(() => {
    publish_manor()
    _ = begin_reading("reader")
    wait(59m, jumps: 2)
    expect not write_bytes("reader", "", 1s).is_closed()
    wait(2m)
    expect_last_words("reader", "", "")
  })
}

test "a connection ends if its reading has been swept away" {
  with_server(() => {
    publish_manor()
    _ = begin_reading("reader")
    sweep_after(24h * 91)
    expect_last_words("reader", each("WINDOW 1\n", ""), "ERR missing\n")
  })
}

test "a reader's place, flags and confirmations survive a power failure" {
  with_server(() => {
    publish_manor()
    token = begin_reading("before")
    _ = send("before", "CHOOSE 1\nCHOOSE 0\n" + got("hall.png") + got("music.ogg"))

    power_loss()
    start([])
    expect send("after", "RESUME {token}\n").contains("Unlock it")
    expect send("after", "WINDOW 8\n") == "OK\n" + pieces(["garden.png", "vault.png"])
  })
}

test "whatever fails, a file isn't sent again once its confirmation was answered" {
  with_server(() => {
    publish_manor()
    token = begin_reading("before")
    reply = simulate(() => send("before", got("hall.png")))

    _ = send("after", "RESUME {token}\n")
    next = send("after", "WINDOW 1\n")
    was_dropped = next == "OK\n" + pieces(["hall.png"])
    expect next == "OK\n" + pieces(["music.ogg"]) or (was_dropped and reply != "OK\n")
  })
}

test "a connection stops sending once its reading is resumed elsewhere" {
  with_server(() => {
    garden = publish_large_garden()
    token = begin_reading("old")
    _ = send("old", got("hall.png") + got("music.ogg"))
    _ = write_bytes("old", "WINDOW 64\n", 0s)
    wait(1s)

    _ = send("new", "RESUME {token}\n" + got(garden))
    rest = send("old", "")
    expect rest.count("PIECE") == 1 and rest.ends_with("ERR moved\n")
  })
}

test "an idle connection ends as soon as its reading is resumed elsewhere" {
  with_server(() => {
    publish_manor()
    token = begin_reading("old")
    _ = send("new", "RESUME {token}\n")
    expect_last_words("old", "", "ERR moved\n")
  })
}

test "when several connections resume at once, just one can go on" {
  with_server(() => {
    publish_manor()
    token = begin_reading("first")
    greetings = simulate(only: [], () => tasks.map_index(3, n => send("{n}", "RESUME {token}\n")))
    replies = List.filled_by(3, n => {
      unasked = after_first_line(after_first_line(greetings[n]))
      if unasked != "" { unasked } else { send("{n}", got("hall.png")) }
    })

    expect replies.sorted() == ["ERR moved\n", "ERR moved\n", "OK\n"]
  })
}

test "a reader keeps the edition that they began" {
  with_server(() => {
    publish_manor()
    token = begin_reading("early")
    expect put("ann", "hall.png", "repainted") == "OK\n"
    expect publish("ann", "manor", samples.manor) == "OK 2\n"

    expect send("again", "RESUME {token}\nWINDOW 1\n").ends_with(pieces(["hall.png"]))
    expect send("late", "READ manor\nWINDOW 1\n").ends_with(pieces(["repainted"]))
  })
}

test "confirmations are answered even if a bad line follows them" {
  with_server(() => {
    publish_manor()
    _ = begin_reading("reader")
    expect_last_words("reader", got("hall.png") + "GOT it\n", "OK\nERR malformed\n")
  })
}

// ## Mending

fn publish_long_hall() {
  sign_in("ann")
  expect put("ann", "hall.png", long_hall) == "OK\n"
  expect publish("ann", "manor", hall_story) == "OK 1\n"
}

const hall_story = `{"title": "T", "scenes": [{"name": "hall", "files": ["hall.png"]}]}`

// Returns what's sent when a new connection begins with these commands, and opens its window.
fn sent_after(greeting: Str) -> Text {
  _ = send("reader", greeting)
  sent = send("reader", "WINDOW 8\n").strip_prefix("OK\n") else panic("no window")
  close("reader")
  sent
}

test "a reader gets the pieces before a damaged one, then LOST, and no more" {
  with_server(() => {
    publish_long_hall()
    (at, expected) = each((65_536 + 7, hall_pieces([0])), (131_072, hall_pieces([0, 1])))
    damage_file(long_hall, long_hall[..at] + "?" + long_hall[at + 1..])
    expect sent_after("READ manor\n") == expected + lost(long_hall)
  })
}

test "uploading a lost file again mends its edition for good" {
  with_server(() => {
    publish_long_hall()
    token = begin_reading("first")
    expect send("first", "GOT {checksum_of(long_hall)} 0\n") == "OK\n"
    close("first")
    damage_file(long_hall, each(none, some("abc")))
    expect sent_after("RESUME {token}\n") == lost(long_hall)

    expect put("ann", "spare.png", long_hall) == "OK\n"
    expect sent_after("RESUME {token}\n") == hall_pieces([1, 2])

    expect send("ann", "REMOVE spare.png\n") == "OK\n"
    sweep_after(0s)
    power_loss()
    start([])
    expect sent_after("READ manor\n") == hall_pieces([0, 1, 2])
    sign_in_again(["ann"])
    expect publish("ann", "manor", hall_story) == "OK 2\n"
  })
}

test "another author's upload, a refused one and one of other contents mend nothing" {
  with_server(() => {
    publish_long_hall()
    damage_file(long_hall, "?" + long_hall[1..])
    sign_in("bob")
    expect put("bob", "hall.png", long_hall) == "OK\n"
    expect sent_after("READ manor\n") == lost(long_hall)

    for (claimed, body) in [(long_hall[..], long_hall.replace("c", "d")), ("other", long_hall)] {
      expect send("ann", "PUT hall.png {body.size} {checksum_of(claimed)}\n{body}")
        == "ERR corrupt\n"
      expect sent_after("READ manor\n") == lost(long_hall)
    }

    expect put("ann", "hall.png", "repainted") == "OK\n"
    expect sent_after("READ manor\n") == lost(long_hall)
  })
}

test "whatever fails, a file is mended if PUT says so, and only if PUT was saved" {
  with_server(() => {
    publish_manor()
    damage_file("hall.png", none)
    reply = simulate(() => put("ann", "spare.png", "hall.png"))

    power_loss()
    start([])
    sign_in_again(["ann"])
    was_saved = send("ann", "FILES\n").contains("spare.png")
    expect was_saved or reply != "OK\n"
    expect sent_after("READ manor\n")
      == if was_saved { pieces(["hall.png"]) } else { lost("hall.png") }
  })
}

test "whatever fails during a sweep, a mended file stays mended" {
  with_server(() => {
    sweep_at = checkpoint().at + 10m.ms()
    publish_manor()
    expect put("ann", "twin.png", "hall.png") == "OK\n"
    damage_file("hall.png", "smudge")
    expect put("ann", "spare.png", "hall.png") == "OK\n"
    expect send("ann", "REMOVE spare.png\nREMOVE twin.png\n") == "OK\nOK\n"
    wait(Duration.from_ms(sweep_at - checkpoint().at) - 1s, jumps: 2)
    simulate(() => wait(2s))

    power_loss()
    start([])
    expect sent_after("READ manor\n") == pieces(["hall.png"])
    wait(11m, jumps: 2)
    expect sent_after("READ manor\n") == pieces(["hall.png"])
    expect not is_on_disk("smudge")
  })
}

test "a sweep keeps a mending upload that it can't read, and frees the files after it" {
  with_server(() => {
    publish_long_hall()
    damage_file(long_hall, none)
    expect put("ann", "spare.png", long_hall) == "OK\n"
    expect put("ann", "spare.png", "a sketch") == "OK\n"
    expect send("ann", "REMOVE spare.png\n") == "OK\n"

    set_denied(copies_of(long_hall))
    sweep_after(0s)
    set_denied([])
    expect not is_on_disk("a sketch")
    expect sent_after("READ manor\n") == hall_pieces([0, 1, 2])
  })
}

test "a reader who's partway through a file is sent the rest once, while it's mended and swept" {
  with_server(() => {
    publish_long_hall()
    expect send("reader", "READ manor\nWINDOW 1\n").ends_with(hall_pieces([0]))
    damage_file(long_hall, long_hall.replace("c", "d"))
    expect put("ann", "hall.png", long_hall) == "OK\n"
    expect send("reader", "GOT {checksum_of(long_hall)} 0\n") == "OK\n" + hall_pieces([1])
    expect send("ann", "REMOVE hall.png\n") == "OK\n"
    sweep_after(0s)
    expect send("reader", "WINDOW 8\n") == "OK\n" + hall_pieces([2])
  })
}

// The reader confirms the hall's first two pieces, and is told that it's lost.
fn lose_last_piece_of_hall() {
  publish_small_manor()
  damage_file(long_hall, long_hall.replace("c", "d"))
  expect send("reader", "READ manor\nWINDOW 1\n").ends_with(hall_pieces([0]))
  expect send("reader", "GOT {checksum_of(long_hall)} 0\n") == "OK\n" + hall_pieces([1])
  expect send("reader", "GOT {checksum_of(long_hall)} 1\n") == "OK\n" + lost(long_hall)
}

test "a mended file reaches a reader who stays connected, after their next accepted choice" {
  with_server(() => {
    lose_last_piece_of_hall()
    expect put("ann", "hall.png", long_hall) == "OK\n"
    expect send("reader", "CHOOSE 5\n") == "ERR not_open\n"
    expect after_first_line(send("reader", "CHOOSE 0\n")) == pieces(["garden.png"])
    expect send("reader", got("garden.png")) == "OK\n" + hall_pieces([2])
    expect send("reader", "GOT {checksum_of(long_hall)} 2\n") == "OK\n"
  })
}

test "a file that's still damaged is LOST once more after each choice" {
  with_server(() => {
    lose_last_piece_of_hall()
    expect send("reader", "CHOOSE 5\n") == "ERR not_open\n"
    expect after_first_line(send("reader", "CHOOSE 0\n")) == pieces(["garden.png"])
    expect send("reader", got("garden.png")) == "OK\n" + lost(long_hall)
    expect after_first_line(send("reader", "CHOOSE 0\n")) == lost(long_hall)
    expect send("reader", "") == ""
  })
}

// ## Waits

test "an author sees where readers waited, the worst place first" {
  with_server(() => {
    publish_manor()
    for (reader, length) in [("slow", 5s), ("quick", 3s)] {
      _ = send(reader, "READ manor\nWINDOW 8\n")
      wait(1s)
      _ = send(reader, got("hall.png") + "CHOOSE 1\n" + got("music.ogg"))
      wait(length)
      _ = send(reader, got("cellar.png") + "CHOOSE 0\n")
    }

    // This reader has the hall already, and gets the cellar ahead of time.
    _ = send("ready", "READ manor\n" + got("hall.png") + "WINDOW 8\n")
    _ = send("ready", got("music.ogg") + got("cellar.png") + "CHOOSE 1\n")

    expect waits_in("manor", with_times: true) == [
      "hall, choice 1 > cellar: 3 arrivals, 2 waits, 0 abandoned, 0 stalls, 8s total, 5s longest",
      "opening > hall: 3 arrivals, 2 waits, 0 abandoned, 0 stalls, 2s total, 1s longest",
    ]
  })
}

test "a wait is abandoned if the reader moves on, pauses or leaves" {
  with_server(() => {
    publish_manor()
    _ = send("reader", "READ manor\nWINDOW 8\n")
    wait(4s)
    command = each("CHOOSE 2\n", "WINDOW 0\n", "")
    if command == "" { close("reader") } else { _ = send("reader", command) }
    wait(5s)
    expect waits_in("manor", with_times: true)
      == ["opening > hall: 1 arrivals, 1 waits, 1 abandoned, 0 stalls, 4s total, 4s longest"]
  })
}

test "a command that comes too late for its connection neither ends a wait nor begins one" {
  with_server(() => {
    publish_manor()
    token = begin_reading("old")
    _ = send("old", "WINDOW 8\n")
    wait(4s)

    // The command is read while the move is still being saved.
    set_disk_fault(:slow(500ms))
    expect write_bytes("new", "RESUME {token}\n", 10ms).bytes() == ""
    expect send("old", each("CHOOSE 2\n", "WINDOW 0\n", got("hall.png"))) == "ERR moved\n"
    expect waits_in("manor", with_times: true)
      == ["opening > hall: 1 arrivals, 1 waits, 1 abandoned, 0 stalls, 4s total, 4s longest"]
  })
}

test "a wait on a dead connection ends when the reading is resumed" {
  with_server(() => {
    publish_manor()
    token = begin_reading("dead")
    _ = send("dead", "WINDOW 8\n")
    wait(4s)
    _ = send("new", "RESUME {token}\n")
    wait(2m)
    close("dead")
    expect waits_in("manor", with_times: true)
      == ["opening > hall: 1 arrivals, 1 waits, 1 abandoned, 0 stalls, 4s total, 4s longest"]
  })
}

test "a wait is counted once if its end is saved, but a shutdown cuts off the answer" {
  with_server(() => {
    publish_manor()
    _ = send("reader", "READ manor\nWINDOW 8\n")
    wait(4s)
    set_disk_fault(:slow(10s))
    expect write_bytes("reader", got("hall.png"), 10ms).bytes() == ""
    send_sigterm()
    set_disk_fault(:ok)
    start([])
    sign_in_again(["ann"])
    expect waits_in("manor", with_times: true)
      == ["opening > hall: 1 arrivals, 1 waits, 0 abandoned, 0 stalls, 4s total, 4s longest"]
  })
}

test "a reader who vanishes doesn't count as waiting until their connection ends" {
  with_server(() => {
    publish_manor()
    _ = send("reader", "READ manor\nWINDOW 8\n")
    wait(30m)
    send_sigterm()
    start([])
    sign_in_again(["ann"])
    expect waits_in("manor", with_times: true)
      == ["opening > hall: 1 arrivals, 1 waits, 1 abandoned, 0 stalls, 60s total, 60s longest"]
  })
}

test "setting the clock back doesn't make a wait negative" {
  with_server(() => {
    publish_manor()
    _ = send("reader", "READ manor\nWINDOW 8\n")
    wait(4s)
    _ = send("reader", "WINDOW 4\n")
    move_clock(-1h)
    close("reader")
    expect waits_in("manor", with_times: true)
      == ["opening > hall: 1 arrivals, 1 waits, 1 abandoned, 0 stalls, 4s total, 4s longest"]
  })
}

test "a refused command still shows that a waiting reader is there" {
  with_server(() => {
    publish_manor()
    _ = send("reader", "READ manor\nWINDOW 8\n")
    wait(30s)
    expect send("reader", "CHOOSE 0\n") == "ERR not_open\n"
    wait(2m)
    close("reader")
    expect waits_in("manor", with_times: true)
      == ["opening > hall: 1 arrivals, 1 waits, 1 abandoned, 0 stalls, 90s total, 90s longest"]
  })
}

test "each edition has its own report, which only its author sees" {
  with_server(() => {
    publish_manor()
    _ = send("reader", "READ manor\nWINDOW 8\n" + got("hall.png"))
    expect publish("ann", "manor", samples.manor) == "OK 2\n"
    expect report_on("manor 1").size == 1
    expect send("ann", "WAITS manor\nWAITS manor 3\nWAITS other\n")
      == "OK 0\nERR missing\nERR missing\n"

    sign_in("bob")
    expect send("bob", "WAITS manor\nWAITS manor 1\n") == "ERR not_yours\nERR not_yours\n"
    expect_last_words("reader", "WAITS manor\n", "ERR malformed\n")
  })
}

// ## Sweeping

test "a choice is a use, even by a reader who never opens their window" {
  with_server(() => {
    publish_manor()
    token = begin_reading("reader")
    wait(50m, jumps: 5)
    _ = send("reader", "CHOOSE 1\n")
    close("reader")

    sweep_after(24h * 90 - 21m)
    expect after_first_line(send("back", "RESUME {token}\n")).starts_with(`SCENE {"name":"cellar"`)
  })
}

type Use =
  | resume
  | open_window
  | close_window
  | choose
  | refused_choice
  | got
  | got_other
  | bad
  | need

test "a reading lasts for 90 days from its last use, whatever that was" (
  earlier: Use,
  is_late: Bool,
) {
  with_server(() => {
    publish_manor()
    token = begin_reading("reader")
    for use in [earlier, each(Use.all)] {
      move_clock(50m)
      if use is :resume { close("reader") }
      reply = send("reader", match use {
        :resume => "RESUME {token}\n"
        :open_window => "WINDOW 1\n"
        :close_window => "WINDOW 0\n"
        :choose => "CHOOSE 1\n"
        :refused_choice => "CHOOSE 9\n"
        :got => got("hall.png")
        :got_other => got("other")
        :bad => "BAD {checksum_of("hall.png")} 0\n"
        :need => "NEED {checksum_of("hall.png")} 0\n"
      })

      expect reply != ""
    }

    // Leaving isn't a use. The next sweep comes within ten minutes of the clock's new time.
    move_clock(30m)
    close("reader")
    move_clock(24h * 90 - 30m - if is_late { 0s } else { 12m })
    wait(11m, jumps: 2)
    expect send("back", "RESUME {token}\n").starts_with(if is_late { "ERR missing" } else { "OK" })
  })
}

test "another author can't tell which editions still exist" {
  with_server(() => {
    publish_manor()
    expect publish("ann", "manor", samples.manor) == "OK 2\n"
    sweep_after(0s)
    sign_in("bob")
    for edition in 1..=3 {
      expect send("bob", "WAITS manor {edition}\n") == "ERR not_yours\n"
    }

    expect send("bob", "WAITS nope\n") == "ERR missing\n"
    expect send("ann", "WAITS manor 1\nWAITS manor 3\n") == "ERR missing\nERR missing\n"
  })
}
