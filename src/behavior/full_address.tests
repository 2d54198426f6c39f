// One address reaches its 2,000 readings on the real server.
import tasks
import server/scenarios { close, move_clock }
import ../testing/clients { begin_reading, publish_small_manor, send, token_in, with_server }

with scenarios

// Returns the reply's first line.
fn ask(greeting: Str) -> Text {
  reply = send("pupil", "{greeting}\n")
  close("pupil")
  reply.cut('\n').0
}

fn begin_readings(count: Size) -> List<Text> {
  List.filled_by(count, _ => {
    token = begin_reading("pupil")
    close("pupil")
    token
  })
}

fn begin_reading_elsewhere() -> Text {
  var reply = List<u8>()
  server = scenarios.main_host().address()
  _ = scenarios.host("library").run_function(() => {
    scenarios.exchange(8090, "READ manor\n", 1_000, 0, edit reply, address: server)
  })

  token_in(reply.utf8_lossy())
}

test "a full address's new reading takes the place of its own longest unused, after 30 days" {
  set_time_limit(120s)
  with_server(() => {
    publish_small_manor()
    outsider = begin_reading_elsewhere()
    tokens = begin_readings(2_000)
    move_clock(24h * 29)
    expect ask("READ manor") == "ERR quota"
    expect ask("RESUME {tokens[0]}") == "OK {tokens[0]}"

    move_clock(24h * 2)
    expect ask("READ manor").starts_with("OK ")
    expect ask("RESUME {tokens[1]}") == "ERR missing"
    for kept in [tokens[0], tokens[2], outsider] { expect ask("RESUME {kept}") == "OK {kept}" }
  })
}

test "a full address's refused READ removes nothing" {
  set_time_limit(120s)
  with_server(() => {
    publish_small_manor()
    tokens = begin_readings(2_000)
    move_clock(24h * 31)
    expect ask("READ nope") == "ERR missing"
    for kept in tokens { expect ask("RESUME {kept}") == "OK {kept}" }
    expect ask("READ manor") == "ERR quota"
  })
}

test "pupils who begin at once each take one place, and a connection that loses its own ends" {
  set_time_limit(120s)
  with_server(() => {
    publish_small_manor()
    _ = send("left open", "READ manor\n")
    spare = begin_readings(1)
    move_clock(48h)
    kept = begin_readings(1_998)
    move_clock(24h * 29)

    replies = tasks.map_index(3, n => copy send("{n}", "READ manor\n").first_bytes(3))
    expect replies.sorted() == ["ERR", "OK ", "OK "]
    expect send("left open", "") == "ERR missing\n"
    expect ask("RESUME {spare[0]}") == "ERR missing"
    expect ask("RESUME {kept[0]}") == "OK {kept[0]}"
  })
}
