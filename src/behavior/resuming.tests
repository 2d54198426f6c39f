// A reading and its confirmations outlast a connection. It belongs to the one that resumed it last.
import tasks
import server/scenarios { power_loss, start, wait, write_bytes }
import ../testing/clients {
  after_first_line, begin_reading, expect_last_words, got, pieces, publish, publish_large_garden,
  publish_manor, put, send, with_server,
}
import ../testing/samples

with scenarios

test "a reader's place, flags and confirmations survive a power failure" {
  with_server(() => {
    publish_manor()
    token = begin_reading("before")
    _ = send("before", "CHOOSE 1\nCHOOSE 0\n" + got("hall.png") + got("music.ogg"))

    power_loss()
    start([])
    expect send("after", "RESUME {token}\n").contains("Unlock it")
    expect send("after", "WINDOW 8\n") == "OK\n" + pieces(["garden.png", "vault.png"])
  })
}

test "whatever fails, a file isn't sent again once its confirmation was answered" {
  with_server(() => {
    publish_manor()
    token = begin_reading("before")
    reply = simulate(() => send("before", got("hall.png")))

    _ = send("after", "RESUME {token}\n")
    next = send("after", "WINDOW 1\n")
    was_dropped = next == "OK\n" + pieces(["hall.png"])
    expect next == "OK\n" + pieces(["music.ogg"]) or (was_dropped and reply != "OK\n")
  })
}

test "a connection stops sending once its reading is resumed elsewhere" {
  with_server(() => {
    garden = publish_large_garden()
    token = begin_reading("old")
    _ = send("old", got("hall.png") + got("music.ogg"))
    _ = write_bytes("old", "WINDOW 64\n", 0s)
    wait(1s)

    _ = send("new", "RESUME {token}\n" + got(garden))
    rest = send("old", "")
    expect rest.count("PIECE") == 1 and rest.ends_with("ERR moved\n")
  })
}

test "an idle connection ends as soon as its reading is resumed elsewhere" {
  with_server(() => {
    publish_manor()
    token = begin_reading("old")
    _ = send("new", "RESUME {token}\n")
    expect_last_words("old", "", "ERR moved\n")
  })
}

test "when several connections resume at once, just one can go on" {
  with_server(() => {
    publish_manor()
    token = begin_reading("first")
    greetings = simulate(only: [], () => tasks.map_index(3, n => send("{n}", "RESUME {token}\n")))
    replies = List.filled_by(3, n => {
      unasked = after_first_line(after_first_line(greetings[n]))
      if unasked != "" { unasked } else { send("{n}", got("hall.png")) }
    })

    expect replies.sorted() == ["ERR moved\n", "ERR moved\n", "OK\n"]
  })
}

test "a reader keeps the edition that they began" {
  with_server(() => {
    publish_manor()
    token = begin_reading("early")
    expect put("ann", "hall.png", "repainted") == "OK\n"
    expect publish("ann", "manor", samples.manor) == "OK 2\n"

    expect send("again", "RESUME {token}\nWINDOW 1\n").ends_with(pieces(["hall.png"]))
    expect send("late", "READ manor\nWINDOW 1\n").ends_with(pieces(["repainted"]))
  })
}
