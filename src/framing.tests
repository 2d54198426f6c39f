// A reader's commands reach the real server in parts.
import server/scenarios { wait, write_bytes }
import ./clients { after_first_line, checksum_of, got, hall_pieces, long_hall, pieces, send }
import ./main

with scenarios

fn with_manor(scenario: fn()) {
  scenarios.run(main.main, settings: clients.server_settings, () => {
    clients.publish_small_manor()
    scenario()
  })
}

fn after_greeting(reply: Str) -> Text {
  expect reply.starts_with("OK ") and after_first_line(reply).starts_with("SCENE ")
  after_first_line(after_first_line(reply))
}

test "pieces go on while a line is unfinished" {
  with_manor(() => {
    expect after_greeting(send("reader", "READ manor\nWINDOW 8\nGO"))
      == "OK\n" + hall_pieces([0, 1, 2])
    expect send("reader", got(long_hall)[2..]) == "OK\n" + pieces(["garden.png"])
  })
}

test "a line that's never finished is never carried out, and ends the connection after a minute" {
  window = each("", "WINDOW 8\n")
  with_manor(() => {
    token = copy send("reader", "READ manor\n{window}CHOOSE 0").words().list()[1]
    wait(58s)
    expect not write_bytes("reader", "", 0s).is_closed()
    wait(3s)
    last_words = write_bytes("reader", "", 1ms)
    expect last_words.bytes() == "" and last_words.is_closed()
    expect after_first_line(send("again", "RESUME {token}\n")).starts_with(`SCENE {"name":"hall"`)
  })
}

type Index = Int where 0 <= it <= 2
type Command = window(Index) | choose | got_piece(Index) | got_garden | bad(Index) | need(Index)

fn Command.line(self) -> Text {
  match self {
    :window(size) => "WINDOW {size * size}"
    :choose => "CHOOSE 0"
    :got_piece(index) => "GOT {checksum_of(long_hall)} {index}"
    :got_garden => "GOT {checksum_of("garden.png")}"
    :bad(index) => "BAD {checksum_of(long_hall)} {index}"
    :need(index) => "NEED {checksum_of(long_hall)} {index}"
  }
}

// Each write ends one command, and begins the next.
test "wherever their lines are cut, a reader is sent just what they would be for whole ones" (
  commands: [(Command, u8); 6],
  has_crlf: Bool,
  is_garden_lost: Bool,
) {
  with_manor(() => {
    if is_garden_lost { clients.damage_file("garden.png", none) }
    for reader in ["whole", "cut"] { _ = send(reader, "READ manor\n") }

    var line = "WINDOW 2\n", sent: Size = 0
    for (command, cut) in commands {
      next = command.line() + if has_crlf { "\r\n" } else { "\n" }
      begun = cut % next.size
      expect send("cut", line[sent..] + next[..begun]) == send("whole", line)
      line = next
      sent = begun
    }
  })
}
