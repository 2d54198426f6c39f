// Who may upload, and what PUT, FILES and REMOVE do. failed_uploads.tests has what becomes of an
// upload that isn't accepted.
import server/scenarios { count_files_containing, power_loss, start }
import ../testing/clients {
  checksum_of, expect_last_words, pieces, publish, put, send, sign_in, sign_in_again, with_server,
}
import ../testing/samples

with scenarios

test "only an author who has signed in can upload" {
  with_server(() => {
    upload = "PUT a 1 {checksum_of("a")}\na"
    expect_last_words("stranger", upload, "ERR malformed\n")
    expect_last_words("guesser", "AUTHOR not-the-right-token\n{upload}", "ERR denied\n")
  })
}

test "an upload is accepted only if it matches its checksum" {
  with_server(() => {
    sign_in("ann")
    expect send("ann", "PUT hall.png 3 {checksum_of("abc")}\nabd") == "ERR corrupt\n"
    expect put("ann", "hall.png", "a picture of a hall") == "OK\n"
    expect count_files_containing("a picture of a hall") == 1
  })
}

test "the body of a refused upload isn't run as commands" {
  with_server(() => {
    sign_in("ann")
    header = each("PUT a 0", "PUT a 268435457", "PUT a 99999999999999999999", "PUT a? 1")
    body = "PUT b 1 {checksum_of("b")}\nb"
    expect_last_words("ann", "{header} {checksum_of(body)}\n{body}", "ERR malformed\n")
  })
}

test "each author has files of their own, which they can replace and remove" {
  with_server(() => {
    for author in ["ann", "bob"] { sign_in(author) }
    for (name, contents) in [("b", "old"), ("a", "a"), ("c", "c"), ("b", "newer")] {
      expect put("ann", name, contents) == "OK\n"
    }

    expect send("bob", "REMOVE a\nFILES\n") == "ERR missing\nOK 0\n"
    expect send("ann", "REMOVE c\n") == "OK\n"
    expect send("ann", "FILES\n") == "OK 2\na 1 {checksum_of("a")}\nb 5 {checksum_of("newer")}\n"
  })
}

test "whatever fails, an upload replaces a file whole or not at all, and an accepted one is kept" {
  with_server(() => {
    sign_in("ann")
    expect put("ann", "a", "old") == "OK\n"
    reply = simulate(() => put("ann", "a", "new"))

    power_loss()
    start([])
    sign_in_again(["ann"])
    expect publish("ann", "s", samples.one_file_story) == "OK 1\n"
    sent = send("reader", "READ s\nWINDOW 1\n")
    expect sent.ends_with(pieces(["new"])) or (sent.ends_with(pieces(["old"])) and reply != "OK\n")
  })
}

test "a name may have 100 letters, and no more" {
  with_server(() => {
    sign_in("ann")
    expect put("ann", "a".repeat(100), "a") == "OK\n"
    expect put("ann", "a".repeat(101), "a") == "ERR malformed\n"
  })
}
