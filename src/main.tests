// These tests run the real main on a simulated network, disk and clock.
import tasks
import server/scenarios {
  checkpoint, power_loss, send_sigterm, set_disk_fault, start, wait, write_bytes,
}
import ./testing/clients {
  after_first_line, begin_reading, checksum_of, expect_last_words, got, pieces, publish,
  publish_manor, put, send, sign_in, with_server,
}
import ./testing/samples

with scenarios

test "a shutdown doesn't wait for an idle client" {
  with_server(() => {
    publish_manor()
    _ = begin_reading("reader")
    since = checkpoint()
    send_sigterm()
    expect since.exit_codes() == [0]
    expect checkpoint().at - since.at < 1000
  })
}

test "the refusals that are said to leave a connection open do" {
  with_server(() => {
    publish_manor()
    sign_in("bob")
    _ = begin_reading("reader")
    for (connection, request, word) in [
      ("bob", "REMOVE a\n", "missing"),
      ("bob", "WAITS a\n", "missing"),
      ("bob", "WAITS manor\n", "not_yours"),
      ("bob", "PUT a 1 {checksum_of("a")}\nb", "corrupt"),
      ("bob", "PUBLISH a 1\n?", "invalid"),
      ("reader", "GOT {checksum_of("a")}\n", "missing"),
      ("reader", "BAD {checksum_of("hall.png")} 1\n", "missing"),
      ("reader", "NEED {checksum_of("garden.png")} 0\n", "missing"),
      ("reader", "CHOOSE 0\n", "not_open"),
    ] {
      reply = write_bytes(connection, request, 1s)
      expect reply.bytes().starts_with("ERR {word}") and not reply.is_closed()
    }
  })
}

// ## Readers

test "a reader gets their scene, then guesses, and new guesses after a choice" {
  with_server(() => {
    publish_manor()
    expect after_first_line(send("reader", "READ manor\n"))
      == `SCENE {"name":"hall","text":"A door is locked.","files":[{"name":"hall.png","size":8,`
        + "\"sha256\":\"{checksum_of("hall.png")}\"}],"
        + `"choices":[{"number":1,"label":"Go down"},{"number":2,"label":"Go out"}]}`
        + "\n"
    expect send("reader", "WINDOW 8\n") == "OK\n" + pieces(["hall.png"])
    expect send("reader", got("hall.png"))
      == "OK\n" + pieces(["music.ogg", "garden.png", "cellar.png"])
    expect send("reader", got("music.ogg") + got("garden.png") + got("cellar.png"))
      == "OK\nOK\nOK\n"

    expect send("reader", "CHOOSE 0\nCHOOSE 3\n") == "ERR not_open\nERR not_open\n"
    reply = send("reader", "CHOOSE 1\n")
    expect reply.starts_with(`SCENE {"name":"cellar"`)
    expect after_first_line(reply) == pieces(["vault.png"])
  })
}

test "guesses follow what earlier readers chose" {
  with_server(() => {
    publish_manor()
    _ = tasks.map_index(6, n => send("{n}", "READ manor\nCHOOSE 1\n"))
    _ = send("reader", "READ manor\n" + got("hall.png"))
    expect send("reader", "WINDOW 8\n")
      == "OK\n" + pieces(["music.ogg", "cellar.png", "garden.png"])
  })
}

test "the guesses after a choice follow earlier readers too" {
  with_server(() => {
    publish_manor()
    _ = tasks.map_index(6, n => send("{n}", "READ manor\nCHOOSE 1\nCHOOSE 0\nCHOOSE 0\n"))
    _ = send("reader", "READ manor\nCHOOSE 1\nCHOOSE 0\n" + got("hall.png"))
    expect send("reader", "WINDOW 8\n") == "OK\n" + pieces(["vault.png", "music.ogg", "garden.png"])
  })
}

test "a bad piece is sent again, unless it has been confirmed" {
  with_server(() => {
    publish_manor()
    _ = send("reader", "READ manor\nWINDOW 1\n")
    hall = checksum_of("hall.png")
    expect send("reader", "BAD {hall} 0\n") == "OK\n" + pieces(["hall.png"])
    expect send("reader", "GOT {hall} 1\n" + got("other")) == "ERR missing\nERR missing\n"
    expect send("reader", "GOT {hall} 0\nBAD {hall} 0\n") == "OK\nOK\n" + pieces(["music.ogg"])
  })
}

// Returns the garden's picture, which has twenty pieces.
fn publish_large_garden() -> Text {
  publish_manor()
  garden = "g".repeat(20 << 16)
  expect put("ann", "garden.png", garden) == "OK\n"
  expect publish("ann", "manor", samples.manor) == "OK 2\n"
  garden
}

test "a choice stops the guesses that a slow link hasn't taken yet" {
  with_server(() => {
    garden = publish_large_garden()
    _ = send("reader", "READ manor\n" + got("hall.png") + got("music.ogg"))

    // The reader doesn't read for a while, so the server is stuck partway through its guesses.
    early = write_bytes("reader", "WINDOW 64\n", 0s).bytes().utf8_lossy()
    wait(1s)
    all = early + send("reader", "CHOOSE 1\n")

    // A simulated link has no limit on its speed, so some pieces cross the choice on its way.
    expect 1 <= all.count("PIECE {checksum_of(garden)}") < 20
    expect all.ends_with("]}\n" + pieces(["cellar.png"]))
  })
}

test "not one more guess is sent once a choice has reached the server" {
  with_server(() => {
    publish_manor()
    _ = send("reader", "READ manor\n" + got("hall.png"))

    // The choice arrives while the server is still busy with the command before it.
    set_disk_fault(:slow(1s))
    expect write_bytes("reader", "WINDOW 64\n", 0s).bytes() == ""
    var all = send("reader", "CHOOSE 1\n")
    wait(10s)
    all += send("reader", "")
    expect all.starts_with("OK\nSCENE ")
    expect after_first_line(after_first_line(all)) == pieces(["cellar.png", "music.ogg"])
  })
}

// ## Resuming

test "an unknown story or token is refused" {
  with_server(() => expect_last_words("reader", each("READ a\n", "RESUME a\n"), "ERR missing\n"))
}

test "a reader who's silent for an hour is disconnected" {
  with_server(() => {
    publish_manor()
    _ = begin_reading("reader")
    wait(59m, jumps: 2)
    expect not write_bytes("reader", "", 1s).is_closed()
    wait(2m)
    expect_last_words("reader", "", "")
  })
}

test "a reader's place, flags and confirmations survive a power failure" {
  with_server(() => {
    publish_manor()
    token = begin_reading("before")
    _ = send("before", "CHOOSE 1\nCHOOSE 0\n" + got("hall.png") + got("music.ogg"))

    power_loss()
    start([])
    expect send("after", "RESUME {token}\n").contains("Unlock it")
    expect send("after", "WINDOW 8\n") == "OK\n" + pieces(["garden.png", "vault.png"])
  })
}

test "whatever fails, a file isn't sent again once its confirmation was answered" {
  with_server(() => {
    publish_manor()
    token = begin_reading("before")
    reply = simulate(() => send("before", got("hall.png")))

    _ = send("after", "RESUME {token}\n")
    next = send("after", "WINDOW 1\n")
    was_dropped = next == "OK\n" + pieces(["hall.png"])
    expect next == "OK\n" + pieces(["music.ogg"]) or (was_dropped and reply != "OK\n")
  })
}

test "a connection stops sending once its reading is resumed elsewhere" {
  with_server(() => {
    garden = publish_large_garden()
    token = begin_reading("old")
    _ = send("old", got("hall.png") + got("music.ogg"))
    _ = write_bytes("old", "WINDOW 64\n", 0s)
    wait(1s)

    _ = send("new", "RESUME {token}\n" + got(garden))
    rest = send("old", "")
    expect rest.count("PIECE") == 1 and rest.ends_with("ERR moved\n")
  })
}

test "an idle connection ends as soon as its reading is resumed elsewhere" {
  with_server(() => {
    publish_manor()
    token = begin_reading("old")
    _ = send("new", "RESUME {token}\n")
    expect_last_words("old", "", "ERR moved\n")
  })
}

test "when several connections resume at once, just one can go on" {
  with_server(() => {
    publish_manor()
    token = begin_reading("first")
    greetings = simulate(only: [], () => tasks.map_index(3, n => send("{n}", "RESUME {token}\n")))
    replies = List.filled_by(3, n => {
      unasked = after_first_line(after_first_line(greetings[n]))
      if unasked != "" { unasked } else { send("{n}", got("hall.png")) }
    })

    expect replies.sorted() == ["ERR moved\n", "ERR moved\n", "OK\n"]
  })
}

test "a reader keeps the edition that they began" {
  with_server(() => {
    publish_manor()
    token = begin_reading("early")
    expect put("ann", "hall.png", "repainted") == "OK\n"
    expect publish("ann", "manor", samples.manor) == "OK 2\n"

    expect send("again", "RESUME {token}\nWINDOW 1\n").ends_with(pieces(["hall.png"]))
    expect send("late", "READ manor\nWINDOW 1\n").ends_with(pieces(["repainted"]))
  })
}

test "confirmations are answered even if a bad line follows them" {
  with_server(() => {
    publish_manor()
    _ = begin_reading("reader")
    expect_last_words("reader", got("hall.png") + "GOT it\n", "OK\nERR malformed\n")
  })
}

// ## Sweeping
