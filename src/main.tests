// These tests run the real main on a simulated network, disk and clock.
import server/scenarios {
  checkpoint, count_files_containing, send_sigterm, set_disk_fault, write_bytes,
}
import ./clients { checksum_of, put, send, sign_in }

with scenarios

fn with_server(scenario: fn()) {
  scenarios.run(main, settings: clients.server_settings, scenario)
}

fn expect_last_words(connection: Str, request: Str, expected: Str) {
  reply = write_bytes(connection, request, 1s)
  expect reply.bytes().utf8_lossy() == expected
  expect reply.is_closed()
}

test "a shutdown doesn't wait for an idle client" {
  with_server(() => {
    sign_in("ann")
    since = checkpoint()
    send_sigterm()
    expect since.exit_codes() == [0]
    expect checkpoint().at - since.at < 1000
  })
}

// ## Authors

test "only an author who has signed in can upload" {
  with_server(() => {
    upload = "PUT a 1 {checksum_of("a")}\na"
    expect_last_words("stranger", upload, "ERR malformed\n")
    expect_last_words("guesser", "AUTHOR not-the-right-token\n{upload}", "ERR denied\n")
  })
}

test "an upload is accepted only if it matches its checksum" {
  with_server(() => {
    sign_in("ann")
    expect send("ann", "PUT hall.png 3 {checksum_of("abc")}\nabd") == "ERR corrupt\n"
    expect put("ann", "hall.png", "a picture of a hall") == "OK\n"
    expect count_files_containing("a picture of a hall") == 1
  })
}

test "the body of a refused upload isn't run as commands" {
  with_server(() => {
    sign_in("ann")
    header = each("PUT a 0", "PUT a 268435457", "PUT a 99999999999999999999", "PUT a? 1")
    body = "PUT b 1 {checksum_of("b")}\nb"
    expect_last_words("ann", "{header} {checksum_of(body)}\n{body}", "ERR malformed\n")
  })
}

test "an upload to a full disk is refused" {
  with_server(() => {
    sign_in("ann")
    set_disk_fault(:full)
    expect_last_words("ann", "PUT a 1 {checksum_of("a")}\na", "ERR down\n")
  })
}
