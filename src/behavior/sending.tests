// What a reader is sent: their scene, then guesses, and never what they've confirmed. leads.tests
// has the order of leads and tails, and drawn_readers.tests compares all of it with a model.
import tasks
import server/scenarios { set_disk_fault, wait, write_bytes }
import ../testing/clients {
  after_first_line, checksum_of, got, pieces, publish_large_garden, publish_manor, send,
  with_server,
}

with scenarios

test "a reader gets their scene, then guesses, and new guesses after a choice" {
  with_server(() => {
    publish_manor()
    expect after_first_line(send("reader", "READ manor\n"))
      == `SCENE {"name":"hall","text":"A door is locked.","files":[{"name":"hall.png","size":8,`
        + "\"sha256\":\"{checksum_of("hall.png")}\"}],"
        + `"choices":[{"number":1,"label":"Go down"},{"number":2,"label":"Go out"}]}`
        + "\n"
    expect send("reader", "WINDOW 8\n") == "OK\n" + pieces(["hall.png"])
    expect send("reader", got("hall.png"))
      == "OK\n" + pieces(["music.ogg", "garden.png", "cellar.png"])
    expect send("reader", got("music.ogg") + got("garden.png") + got("cellar.png"))
      == "OK\nOK\nOK\n"

    expect send("reader", "CHOOSE 0\nCHOOSE 3\n") == "ERR not_open\nERR not_open\n"
    reply = send("reader", "CHOOSE 1\n")
    expect reply.starts_with(`SCENE {"name":"cellar"`)
    expect after_first_line(reply) == pieces(["vault.png"])
  })
}

test "guesses follow what earlier readers chose" {
  with_server(() => {
    publish_manor()
    _ = tasks.map_index(6, n => send("{n}", "READ manor\nCHOOSE 1\n"))
    _ = send("reader", "READ manor\n" + got("hall.png"))
    expect send("reader", "WINDOW 8\n")
      == "OK\n" + pieces(["music.ogg", "cellar.png", "garden.png"])
  })
}

test "the guesses after a choice follow earlier readers too" {
  with_server(() => {
    publish_manor()
    _ = tasks.map_index(6, n => send("{n}", "READ manor\nCHOOSE 1\nCHOOSE 0\nCHOOSE 0\n"))
    _ = send("reader", "READ manor\nCHOOSE 1\nCHOOSE 0\n" + got("hall.png"))
    expect send("reader", "WINDOW 8\n") == "OK\n" + pieces(["vault.png", "music.ogg", "garden.png"])
  })
}

test "a bad piece is sent again, unless it has been confirmed" {
  with_server(() => {
    publish_manor()
    _ = send("reader", "READ manor\nWINDOW 1\n")
    hall = checksum_of("hall.png")
    expect send("reader", "BAD {hall} 0\n") == "OK\n" + pieces(["hall.png"])
    expect send("reader", "GOT {hall} 1\n" + got("other")) == "ERR missing\nERR missing\n"
    expect send("reader", "GOT {hall} 0\nBAD {hall} 0\n") == "OK\nOK\n" + pieces(["music.ogg"])
  })
}

test "a choice stops the guesses that a slow link hasn't taken yet" {
  with_server(() => {
    garden = publish_large_garden()
    _ = send("reader", "READ manor\n" + got("hall.png") + got("music.ogg"))

    // The reader doesn't read for a while, so the server is stuck partway through its guesses.
    early = write_bytes("reader", "WINDOW 64\n", 0s).bytes().utf8_lossy()
    wait(1s)
    all = early + send("reader", "CHOOSE 1\n")

    // A simulated link has no limit on its speed, so some pieces cross the choice on its way.
    expect 1 <= all.count("PIECE {checksum_of(garden)}") < 20
    expect all.ends_with("]}\n" + pieces(["cellar.png"]))
  })
}

test "not one more guess is sent once a choice has reached the server" {
  with_server(() => {
    publish_manor()
    _ = send("reader", "READ manor\n" + got("hall.png"))

    // The choice arrives while the server is still busy with the command before it.
    set_disk_fault(:slow(1s))
    expect write_bytes("reader", "WINDOW 64\n", 0s).bytes() == ""
    var all = send("reader", "CHOOSE 1\n")
    wait(10s)
    all += send("reader", "")
    expect all.starts_with("OK\nSCENE ")
    expect after_first_line(after_first_line(all)) == pieces(["cellar.png", "music.ogg"])
  })
}
