// A reader's commands reach the real server in parts.
import net
import server/listener
import server/scenarios { checkpoint, send_sigterm, wait, write_bytes }
import ../testing/clients {
  after_first_line, begin_reading, checksum_of, got, hall_pieces, long_hall, pieces, publish,
  publish_small_manor, put, send, token_in, with_server,
}
import ../testing/disks { damage_file }

with scenarios

fn after_greeting(reply: Str) -> Text {
  expect reply.starts_with("OK ") and after_first_line(reply).starts_with("SCENE ")
  after_first_line(after_first_line(reply))
}

test "pieces go on while a line is unfinished" {
  with_server(() => {
    publish_small_manor()
    expect after_greeting(send("reader", "READ manor\nWINDOW 8\nGO"))
      == "OK\n" + hall_pieces([0, 1, 2])
    expect send("reader", got(long_hall)[2..]) == "OK\n" + pieces(["garden.png"])
  })
}

test "a line that's never finished is never carried out, and ends the connection after a minute" {
  window = each("", "WINDOW 8\n")
  with_server(() => {
    publish_small_manor()
    token = begin_reading("reader", then: "{window}CHOOSE 0")
    wait(58s)
    expect not write_bytes("reader", "", 0s).is_closed()
    wait(3s)
    last_words = write_bytes("reader", "", 1ms)
    expect last_words.bytes() == "" and last_words.is_closed()
    expect after_first_line(send("again", "RESUME {token}\n")).starts_with(`SCENE {"name":"hall"`)
  })
}

test "closing my sending side ends the connection, and doesn't finish my last line" {
  with_server(() => {
    publish_small_manor()
    socket = net.connect("127.0.0.1", scenarios.port)
    var reader = listener.wrap_outgoing(socket.id(), 1s)
    reader.send("READ manor\n")
    greeting = List.filled_by(2, _ => reader.read_line(1_024).utf8_lossy()).join("\n")

    reader.send(got(long_hall).trim_end())
    reader.flush()
    Net.shutdown(socket.id())
    expect reader.read_some(1) fails :closed

    _ = send("again", "RESUME {token_in(greeting)}\n")
    expect send("again", "WINDOW 8\n") == "OK\n" + hall_pieces([0, 1, 2])
  })
}

const film = "f".repeat(20 << 16)

// The reader takes nothing yet, so the server is stuck among its guesses, with `begun` unread.
fn begin_on_slow_link(begun: Str) -> Text {
  expect put("ann", "film", film) == "OK\n"
  story = `{"title": "T", "scenes": [{"name": "foyer", "choices": [{"label": "", "to": "exit"},`
    + `{"label": "", "to": "show"}]}, {"name": "exit"}, {"name": "show", "files": ["film"]}]}`
  expect publish("ann", "cinema", story) == "OK 1\n"

  _ = send("reader", "READ cinema\n")
  early = write_bytes("reader", "WINDOW 64\n{begun}", 0s).bytes().utf8_lossy()
  wait(1s)
  early
}

test "a choice goes before the next piece, even if it arrives in parts" {
  cut = each(0, 3, 8)
  with_server(() => {
    publish_small_manor()
    all = begin_on_slow_link("CHOOSE 0\n"[..cut]) + send("reader", "CHOOSE 0\n"[cut..])
    expect 1 <= all.count("PIECE") < 20 and all.ends_with(`"files":[],"choices":[]}` + "\n")
  })
}

test "an overlong line ends the connection before the next piece" {
  with_server(() => {
    publish_small_manor()
    longest = "WINDOW 8".pad_end(1_024)
    expect after_greeting(send("fits", "READ manor\nWINDOW 1\n{longest}\r"))
      == "OK\n" + hall_pieces([0])
    expect send("fits", "\n") == "OK\n" + hall_pieces([1, 2])
    expect after_greeting(send("long", "READ manor\nWINDOW 1\n{longest}  "))
      == "OK\nERR malformed\n"
  })
}

test "half a line holds off neither `ERR moved` nor a shutdown" {
  with_server(() => {
    publish_small_manor()
    token = begin_reading("old", then: "WINDOW 8\nGO")
    _ = send("new", "RESUME {token}\nWINDOW 8\nGO")
    expect write_bytes("old", "", 1ms).bytes() == "ERR moved\n"

    // A request that has begun gets a few seconds to finish.
    since = checkpoint()
    send_sigterm()
    expect since.exit_codes() == [0] and checkpoint().at - since.at < 4_000
  })
}

test "the minute's wait for the rest of a line begins when there's no more to send" {
  with_server(() => {
    publish_small_manor()
    early = begin_on_slow_link("GO")
    wait(50s)
    expect (early + send("reader", "")).count("PIECE") == 20
    wait(58s)
    expect not write_bytes("reader", "", 0s).is_closed()
    wait(3s)
    expect write_bytes("reader", "", 1ms).is_closed()
  })
}

type Index = Int where 0 <= it <= 2
type Command = window(Index) | choose | got_piece(Index) | got_garden | bad(Index) | need(Index)

fn Command.line(self) -> Text {
  match self {
    :window(size) => "WINDOW {size * size}"
    :choose => "CHOOSE 0"
    :got_piece(index) => "GOT {checksum_of(long_hall)} {index}"
    :got_garden => "GOT {checksum_of("garden.png")}"
    :bad(index) => "BAD {checksum_of(long_hall)} {index}"
    :need(index) => "NEED {checksum_of(long_hall)} {index}"
  }
}

// Each write ends one command, and begins the next.
test "wherever their lines are cut, a reader is sent just what they would be for whole ones" (
  commands: [(Command, u8); 6],
  has_crlf: Bool,
  is_garden_lost: Bool,
) {
  with_server(() => {
    publish_small_manor()
    if is_garden_lost { damage_file("garden.png", none) }
    for reader in ["whole", "cut"] { _ = send(reader, "READ manor\n") }

    var line = "WINDOW 2\n", sent: Size = 0
    for (command, cut) in commands {
      next = command.line() + if has_crlf { "\r\n" } else { "\n" }
      begun = cut % next.size
      expect send("cut", line[sent..] + next[..begun]) == send("whole", line)
      line = next
      sent = begun
    }
  })
}
