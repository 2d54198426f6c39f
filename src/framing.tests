// A reader's commands reach the real server in parts.
import server/scenarios { wait, write_bytes }
import ./clients { after_first_line, checksum_of, got, hall_pieces, long_hall, pieces, send }
import ./main

with scenarios

fn with_manor(scenario: fn()) {
  scenarios.run(main.main, settings: clients.server_settings, () => {
    clients.publish_small_manor()
    scenario()
  })
}

fn after_greeting(reply: Str) -> Text {
  expect reply.starts_with("OK ") and after_first_line(reply).starts_with("SCENE ")
  after_first_line(after_first_line(reply))
}

test "pieces go on while a line is unfinished" {
  with_manor(() => {
    expect after_greeting(send("reader", "READ manor\nWINDOW 8\nGO"))
      == "OK\n" + hall_pieces([0, 1, 2])
    expect send("reader", got(long_hall)[2..]) == "OK\n" + pieces(["garden.png"])
  })
}

test "a line that's never finished is never carried out, and ends the connection after a minute" {
  window = each("", "WINDOW 8\n")
  with_manor(() => {
    token = copy send("reader", "READ manor\n{window}CHOOSE 0").words().list()[1]
    wait(58s)
    expect not write_bytes("reader", "", 0s).is_closed()
    wait(3s)
    last_words = write_bytes("reader", "", 1ms)
    expect last_words.bytes() == "" and last_words.is_closed()
    expect after_first_line(send("again", "RESUME {token}\n")).starts_with(`SCENE {"name":"hall"`)
  })
}
