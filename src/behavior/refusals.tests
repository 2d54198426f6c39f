// Which refusals end a connection, and which leave it open.
import server/scenarios { write_bytes }
import ../testing/clients {
  begin_reading, checksum_of, expect_last_words, got, publish_manor, publish_small_manor, sign_in,
  with_server,
}

with scenarios

test "the refusals that are said to leave a connection open do" {
  with_server(() => {
    publish_manor()
    sign_in("bob")
    _ = begin_reading("reader")
    for (connection, request, word) in [
      ("bob", "REMOVE a\n", "missing"),
      ("bob", "WAITS a\n", "missing"),
      ("bob", "WAITS manor\n", "not_yours"),
      ("bob", "PUT a 1 {checksum_of("a")}\nb", "corrupt"),
      ("bob", "PUBLISH a 1\n?", "invalid"),
      ("reader", "GOT {checksum_of("a")}\n", "missing"),
      ("reader", "BAD {checksum_of("hall.png")} 1\n", "missing"),
      ("reader", "NEED {checksum_of("garden.png")} 0\n", "missing"),
      ("reader", "CHOOSE 0\n", "not_open"),
    ] {
      reply = write_bytes(connection, request, 1s)
      expect reply.bytes().starts_with("ERR {word}") and not reply.is_closed()
    }
  })
}

test "an unknown story or token is refused" {
  with_server(() => expect_last_words("reader", each("READ a\n", "RESUME a\n"), "ERR missing\n"))
}

test "confirmations are answered even if a bad line follows them" {
  with_server(() => {
    publish_manor()
    _ = begin_reading("reader")
    expect_last_words("reader", got("hall.png") + "GOT it\n", "OK\nERR malformed\n")
  })
}

test "a line that isn't a reader's command ends their connection" {
  line = each("WINDOW 65", "WINDOW -1", "window 1", "STORIES", "")
  with_server(() => {
    publish_small_manor()
    _ = begin_reading("reader")
    expect_last_words("reader", "{line}\n", "ERR malformed\n")
  })
}
