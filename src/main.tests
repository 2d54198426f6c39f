// These tests run the real main on a simulated network, disk and clock.
import tasks
import server/scenarios {
  checkpoint, count_files_containing, send_sigterm, set_disk_fault, write_bytes,
}
import ./clients { checksum_of, publish, publish_manor, put, send, sign_in }
import ./samples

with scenarios

fn with_server(scenario: fn()) {
  scenarios.run(main, settings: clients.server_settings, scenario)
}

fn expect_last_words(connection: Str, request: Str, expected: Str) {
  reply = write_bytes(connection, request, 1s)
  expect reply.bytes().utf8_lossy() == expected
  expect reply.is_closed()
}

test "a shutdown doesn't wait for an idle client" {
  with_server(() => {
    sign_in("ann")
    since = checkpoint()
    send_sigterm()
    expect since.exit_codes() == [0]
    expect checkpoint().at - since.at < 1000
  })
}

// ## Authors

test "only an author who has signed in can upload" {
  with_server(() => {
    upload = "PUT a 1 {checksum_of("a")}\na"
    expect_last_words("stranger", upload, "ERR malformed\n")
    expect_last_words("guesser", "AUTHOR not-the-right-token\n{upload}", "ERR denied\n")
  })
}

test "an upload is accepted only if it matches its checksum" {
  with_server(() => {
    sign_in("ann")
    expect send("ann", "PUT hall.png 3 {checksum_of("abc")}\nabd") == "ERR corrupt\n"
    expect put("ann", "hall.png", "a picture of a hall") == "OK\n"
    expect count_files_containing("a picture of a hall") == 1
  })
}

test "the body of a refused upload isn't run as commands" {
  with_server(() => {
    sign_in("ann")
    header = each("PUT a 0", "PUT a 268435457", "PUT a 99999999999999999999", "PUT a? 1")
    body = "PUT b 1 {checksum_of("b")}\nb"
    expect_last_words("ann", "{header} {checksum_of(body)}\n{body}", "ERR malformed\n")
  })
}

test "an upload to a full disk is refused" {
  with_server(() => {
    sign_in("ann")
    set_disk_fault(:full)
    expect_last_words("ann", "PUT a 1 {checksum_of("a")}\na", "ERR down\n")
  })
}

test "each author has files of their own, which they can replace and remove" {
  with_server(() => {
    for author in ["ann", "bob"] { sign_in(author) }
    for (name, contents) in [("b", "old"), ("a", "a"), ("c", "c"), ("b", "newer")] {
      expect put("ann", name, contents) == "OK\n"
    }

    expect send("bob", "REMOVE a\nFILES\n") == "ERR missing\nOK 0\n"
    expect send("ann", "REMOVE c\n") == "OK\n"
    expect send("ann", "FILES\n") == "OK 2\na 1 {checksum_of("a")}\nb 5 {checksum_of("newer")}\n"
  })
}

const short_story = `{"title": "Short", "scenes": [{"name": "end"}]}`

test "only its author can publish a story again" {
  with_server(() => {
    publish_manor()
    sign_in("bob")
    expect publish("bob", "manor", short_story) == "ERR not_yours\n"
    expect publish("bob", "man", short_story) == "OK 1\n"
    expect publish("ann", "manor", samples.manor.replace("The", "A")) == "OK 2\n"
    expect send("reader", "STORIES\n") == "OK 2\nman \"Short\"\nmanor \"A Manor\"\n"
  })
}

test "a manuscript with a mistake isn't published, and the reason takes one line" {
  with_server(() => {
    sign_in("bob")
    expect publish("bob", "manor", samples.manor)
      == "ERR invalid in scene hall, hall.png hasn't been uploaded\n"
    expect publish("bob", "manor", `{"two\nlines": 1}`).lines().size == 1
    expect send("reader", "STORIES\n") == "OK 0\n"
  })
}

test "when two authors publish under one name at once, only one gets it" {
  with_server(() => {
    for author in ["ann", "bob"] { sign_in(author) }
    replies = simulate(only: [], () => {
      tasks.map(["ann", "bob"], author => publish(author, "short", short_story))
    })

    expect replies.sorted() == ["ERR not_yours\n", "OK 1\n"]
  })
}
