// Uploads fail on the real server, and it has to give their room back.
import server/scenarios { close, power_loss, start }
import ./clients { bytes_of_media, checksum_of, hall_pieces, leave_room_for, long_hall, send }
import ./main

with scenarios

fn with_server(scenario: fn()) {
  scenarios.run(main.main, settings: clients.server_settings, scenario)
}

fn listed_files() -> Text {
  listing = send("lister", "AUTHOR ann-0123456789abcdef\nFILES\n")
  close("lister")
  clients.after_first_line(listing)
}

table Mishap | free: Int | claimed: Str | sent: Size | reply: Str {
  unsaved    | 400_200   | "f"          | 400_000    | "ERR down\n"
  corrupt    | 400_200   | "g"          | 400_000    | "ERR corrupt\n"
  cut        | 393_416   | "f"          | 393_216    | ""
}

test "an upload that fails as it fills the disk doesn't shut readers out" {
  mishap = each(Mishap.all)
  with_server(() => {
    clients.publish_small_manor()
    _ = send("reader", "READ manor\n")
    stored = bytes_of_media()

    leave_room_for(mishap.free)
    header = "PUT film 400000 {checksum_of(mishap.claimed.repeat(400_000))}\n"
    expect send("ann", header + "f".repeat(mishap.sent)) == mishap.reply
    if mishap is :cut {
      close("ann")
      scenarios.wait(10ms)
    }

    expect bytes_of_media() == stored
    expect send("reader", "WINDOW 1\n") == "OK\n" + hall_pieces([0])
    expect send("newcomer", "READ manor\n").starts_with("OK ")

    pictures = "OK 2\ngarden.png 10 {checksum_of("garden.png")}\n"
      + "hall.png 131073 {checksum_of(long_hall)}\n"
    expect listed_files() == pictures
    power_loss()
    start([])
    expect listed_files() == pictures and bytes_of_media() == stored
  })
}
