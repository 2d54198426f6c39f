// Starts the built server and connects to it, for run.stet and slow/full.stet. PROGRAM is the
// server's path, and PORT is a free port.
import exec
import net
import settings
import sockets { Sockets }
import server/listener { Connection }

const author_token = "ann-0123456789abcdef"

fn port() -> net.Port { settings.port("PORT") else panic("PORT isn't set") }

// Each start has the data that the last one left.
pub fn with_server<R: Owned, E>(work: fn() -> R fails E) -> R {
  program = Env.get("PROGRAM") else panic("PROGRAM isn't set")
  command = exec.any_program(program, ["--listen", "127.0.0.1:{port()}"])
  authors = exec.Variable { name: "AUTHORS", value: "ann:{author_token}" }
  start = exec.Start { output: :pipe, error: :inherit, env: [authors] }
  :started(server) = exec.start(command, start) else panic("the server didn't start")
  if Exec.stream(server, :output)?.next() is none { panic("the server didn't start") }

  outcome = work()
  if exec.stop(server, :term, 10s) is not :exited(0) { panic("the server didn't stop cleanly") }
  outcome
}

// A connection to the server, which closes when this is dropped.
pub type Client { socket: net.Conn, pub connection: Connection }

// It connects from one of the loopback addresses, which are known here by number.
pub fn Client.new(address: Int = 1) -> Client {
  :ok(socket) = Sockets.open(:ipv4) else panic("there's no socket")
  from = net.any_host("127.1.0.{address}")
  if Sockets.bind(socket, from, 0) is not :done { panic("can't use address {address}") }
  if Sockets.connect(socket, "127.0.0.1", port()) is not :connected { panic("can't connect") }

  connection = listener.wrap_outgoing(socket.id(), 60s)
  Client { socket, connection }
}

pub fn Client.next_line(edit self) -> Text { @connection.read_line(1 << 16).utf8_lossy() }

// Returns the first line of the reply.
pub fn Client.ask(edit self, command: Str, body: [u8] = []) -> Text {
  @connection.send("{command}\n")
  @connection.send(body)
  @next_line()
}

pub fn Client.expect_reply(edit self, command: Str, expected: Str, body: [u8] = []) {
  reply = @ask(command, body)
  if not reply.starts_with(expected) { panic("{command} got {reply}, and not {expected}") }
}

pub fn sign_in() -> Client {
  var author = Client()
  author.expect_reply("AUTHOR {author_token}", "OK")
  author
}

// Sends `then` along with the READ, reads the first SCENE line, and returns the reading's token.
pub fn Client.begin_reading(edit self, story: Str, then: Str = "") -> Text {
  reply = @ask("READ {story}", then)
  token = reply.strip_prefix("OK ") else panic("READ got {reply}")
  _ = @next_line()
  token
}

// Each has a connection of its own. Returns their tokens.
pub fn begin_readings(story: Str, address: Int, count: Size) -> List<Text> {
  List.filled_by(count, _ => {
    var reader = Client(address)
    reader.begin_reading(story)
  })
}

// Sends one command on a connection of its own.
pub fn expect_reply(address: Int, command: Str, expected: Str) {
  var client = Client(address)
  client.expect_reply(command, expected)
}
