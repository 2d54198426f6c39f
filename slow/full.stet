// Fills the built server with its 200,000 readings, from loopback addresses that are known here by
// number. PROGRAM is the server's path, and PORT is a free port.
// It can take two minutes. In an empty folder, set those and use `stet run` on this file.
import exec
import net
import settings
import sockets { Sockets }
import tasks
import server/listener

const token = "ann-0123456789abcdef"
const story = `{"title": "T", "scenes": [{"name": "hall"}]}`

// Makes a connection of its own for the request, and returns the last of the first `lines` lines.
fn ask(port: net.Port, address: Int, request: Str, lines: Int = 1) -> Text {
  :ok(socket) = Sockets.open(:ipv4) else panic("there's no socket")
  from = net.any_host("127.1.0.{address}")
  if Sockets.bind(socket, from, 0) is not :done { panic("can't use address {address}") }
  if Sockets.connect(socket, "127.0.0.1", port) is not :connected { panic("can't connect") }

  var connection = listener.wrap_outgoing(socket.id(), 60s)
  connection.send(request)
  for _ in 1..lines { _ = connection.read_line(1_024) }
  connection.read_line(1_024).utf8_lossy()
}

fn expect_reply(port: net.Port, address: Int, request: Str, expected: Str) {
  reply = ask(port, address, "{request}\n")
  if not reply.starts_with(expected) { panic("{request} got {reply}, and not {expected}") }
}

// Returns their tokens.
fn begin_readings(port: net.Port, address: Int, count: Size) -> List<Text> {
  var tokens = List<Text>()
  for _ in 0..count {
    reply = ask(port, address, "READ manor\n")
    tokens.push(reply.strip_prefix("OK ") else panic("READ got {reply}"))
  }

  tokens
}

fn with_server<R: Owned, E>(port: net.Port, work: fn() -> R fails E) -> R {
  program = Env.get("PROGRAM") else panic("PROGRAM isn't set")
  command = exec.any_program(program, ["--listen", "127.0.0.1:{port}"])
  authors = exec.Variable { name: "AUTHORS", value: "ann:{token}" }
  start = exec.Start { output: :pipe, error: :inherit, env: [authors] }
  :started(server) = exec.start(command, start) else panic("the server didn't start")
  if Exec.stream(server, :output)?.next() is none { panic("the server didn't start") }

  outcome = work()
  if exec.stop(server, :term, 10s) is not :exited(0) { panic("the server didn't stop cleanly") }
  outcome
}

const greedy = 201
const modest = 202
const newcomer = 203

fn main() {
  port = settings.port("PORT") else panic("PORT isn't set")
  (few, many) = with_server(port, () => {
    published = ask(port, 1, "AUTHOR {token}\nPUBLISH manor {story.size}\n{story}", lines: 2)
    if published != "OK 1" { panic("PUBLISH got {published}") }

    of_modest = begin_readings(port, modest, 3)
    of_greedy = begin_readings(port, greedy, 2_000)
    _ = tasks.map_index(100, n => begin_readings(port, n + 1, if n < 99 { 1_999 } else { 96 }))
    expect_reply(port, greedy, "RESUME {of_greedy[0]}", "OK")
    (of_modest, of_greedy)
  })

  // Who holds the most has to be known after a restart too.
  with_server(port, () => {
    expect_reply(port, greedy, "READ manor", "ERR quota")
    expect_reply(port, newcomer, "READ nope", "ERR missing")
    expect_reply(port, newcomer, "READ manor", "OK")
    expect_reply(port, greedy, "RESUME {many[1]}", "ERR missing")
    for kept in few + [many[0], many[2]] { expect_reply(port, newcomer, "RESUME {kept}", "OK") }
  })
}
