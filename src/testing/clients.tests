// Clients for the tests that run the real main on a simulated network, disk and clock.
import codec
import sha256
import server/scenarios { close, write_bytes }
import ../main
import ./samples

const settings: [Str] = [
  "--listen",
  "0.0.0.0:8090",
  "AUTHORS=ann:ann-0123456789abcdef,bob:bob-0123456789abcdef",
]

// Starts a server that has nothing on its disk but these files.
pub fn with_server(files: [(Str, [u8])] = [], scenario: fn()) {
  scenarios.run(main.main, settings: settings, files: files, scenario)
}

// Sends text on the named connection, which stays open, and returns what comes back.
pub fn send(connection: Str, text: Str) -> Text {
  write_bytes(connection, text, 1s).bytes().utf8_lossy()
}

pub fn expect_last_words(connection: Str, request: Str, expected: Str) {
  reply = write_bytes(connection, request, 1s)
  expect reply.bytes().utf8_lossy() == expected
  expect reply.is_closed()
}

// An author's connection has the author's name.
pub fn sign_in(author: Str) {
  expect send(author, "AUTHOR {author}-0123456789abcdef\n") == "OK\n"
}

// Use this once a restart or a long silence may have ended their connections.
pub fn sign_in_again(authors: [Str]) {
  for author in authors {
    close(author)
    sign_in(author)
  }
}

pub fn token_in(reply: Str) -> Text {
  ["OK", token, "SCENE", ..] = reply.words().list() else panic("READ got {reply}")
  token
}

// Sends `then` along with the READ, and returns the reading's token.
pub fn begin_reading(connection: Str, story: Str = "manor", then: Str = "") -> Text {
  token_in(send(connection, "READ {story}\n{then}"))
}

pub fn checksum_of(contents: Str) -> Text { codec.hex(sha256.sha256(contents)) }

pub fn put(author: Str, name: Str, contents: Str) -> Text {
  send(author, "PUT {name} {contents.size} {checksum_of(contents)}\n{contents}")
}

pub fn publish(author: Str, name: Str, manuscript: Str) -> Text {
  send(author, "PUBLISH {name} {manuscript.size}\n{manuscript}")
}

// Ann publishes the sample story. Each file holds its own name.
pub fn publish_manor() {
  sign_in("ann")
  for name in samples.manor_files { expect put("ann", name, name) == "OK\n" }
  expect publish("ann", "manor", samples.manor) == "OK 1\n"
}

// Ann also publishes a second edition, whose garden's picture has twenty pieces. Returns that.
pub fn publish_large_garden() -> Text {
  publish_manor()
  garden = "g".repeat(20 << 16)
  expect put("ann", "garden.png", garden) == "OK\n"
  expect publish("ann", "manor", samples.manor) == "OK 2\n"
  garden
}

pub const long_hall = "a".repeat(65_536) + "b".repeat(65_536) + "c"

pub fn hall_pieces(indexes: [Size]) -> Text {
  indexes.map(index => piece(long_hall, index)).join("")
}

// Ann publishes a manor of two scenes, each of which leads to the other. Its hall has three pieces.
pub fn publish_small_manor(leads: Str = `{}`) {
  sign_in("ann")
  expect put("ann", "hall.png", long_hall) == "OK\n"
  expect put("ann", "garden.png", "garden.png") == "OK\n"
  story = `{"title": "T", "lookahead": 1, "leads": `
    + leads
    + `, "scenes": [`
    + `{"name": "hall", "files": ["hall.png"], "choices": [{"label": "", "to": "garden"}]},`
    + `{"name": "garden", "files": ["garden.png"], "choices": [{"label": "", "to": "hall"}]}]}`
  expect publish("ann", "manor", story) == "OK 1\n"
}

// The command that confirms a whole file.
pub fn got(contents: Str) -> Text { "GOT {checksum_of(contents)}\n" }

// The message that carries one piece of a file.
pub fn piece(contents: Str, index: Size) -> Text {
  part = contents[65_536 * index..].first_bytes(65_536)
  "PIECE {checksum_of(contents)} {index} {part.size} {checksum_of(part)}\n{part}"
}

// The messages that carry these files, each of which fits in one piece.
pub fn pieces(files: [Str]) -> Text { files.map(file => piece(file, 0)).join("") }

pub fn lost(contents: Str) -> Text { "LOST {checksum_of(contents)}\n" }

// What follows a reply's first line.
pub fn after_first_line(reply: Str) -> Text { reply.cut('\n').1 else panic("no reply: {reply}") }
