// Runs the built server on real sockets, with the largest file, the widest story and many readers.
// PROGRAM is the server's path, and PORT is a free port.
import codec
import exec
import net
import settings
import sha256
import sockets { Sockets }
import tasks
import server/listener { Connection }

const token = "ann-0123456789abcdef"
const piece_size = 65_536

fn checksum_of(contents: [u8]) -> Text { codec.hex(sha256.sha256(contents)) }

fn next_line(edit connection: Connection) -> Text { connection.read_line(1 << 16).utf8_lossy() }

fn ask(edit connection: Connection, command: Str, body: [u8] = []) {
  connection.send("{command}\n")
  connection.send(body)
  reply = next_line(edit connection)
  if not reply.starts_with("OK") { panic("{command} got {reply}") }
}

fn put(edit author: Connection, name: Str, contents: [u8]) {
  ask(edit author, "PUT {name} {contents.size} {checksum_of(contents)}", contents)
}

fn publish(edit author: Connection, name: Str, scenes: [Text], leads: Str = `{}`) {
  manuscript =
    `{"title": "T", "lookahead": 4, "leads": ` + leads + `, "scenes": [` + scenes.join(",") + "]}"
  ask(edit author, "PUBLISH {name} {4 << 20}", manuscript.pad_end(4 << 20))
}

// Checks and confirms pieces until it has `count` different ones, and returns all their bytes.
fn download(port: net.Port, story: Str, commands: Str, count: Int) -> List<u8> {
  socket = net.connect("127.0.0.1", port)
  var reader = listener.wrap_outgoing(socket.id(), 60s)
  ask(edit reader, "READ {story}", commands)

  var seen = Set<Text>(), contents = List<u8>()
  while seen.size < count {
    line = next_line(edit reader)
    match line.words().list() {
      ["PIECE", file, index, size, checksum] => {
        piece = reader.read_exact(size.to_int() else panic("a piece has no size"))
        if checksum_of(piece) != checksum { panic("a piece is damaged") }
        if not seen.add("{file} {index}") { panic("a piece came twice") }
        contents.append(piece)
        reader.send("GOT {file} {index}\n")
      }
      ["OK"] | ["SCENE", ..] => {}
      else => panic("unexpected: {line}")
    }
  }

  contents
}

fn largest_file() -> List<u8> { List.filled_by(256 << 20, at => u8(at % 251)) }

fn try_largest_file(edit author: Connection, port: net.Port) {
  narration = largest_file()
  put(edit author, "narration", narration)
  publish(edit author, "long", [`{"name": "only", "files": ["narration"]}`])
  if download(port, "long", "WINDOW 64\n", narration.size / piece_size) != narration {
    panic("the file isn't what was uploaded")
  }

  // A picture goes after the half of the narration that the reader needs, and before the rest.
  put(edit author, "picture", "a picture")
  scene = `{"name": "only", "files": ["narration", "picture"]}`
  publish(edit author, "long", [scene], leads: `{"narration": 1}`)
  half = narration.size / 2
  need = "NEED {checksum_of(narration)} {half / piece_size - 1}\n"
  sent = download(port, "long", need + "WINDOW 64\n", narration.size / piece_size + 1)
  if sent != concat([narration[..half], "a picture", narration[half..]]) {
    panic("the lead and the tail came in the wrong order")
  }
}

// Each of sixteen scenes leads to them all, so there are 65,536 routes to look along.
fn try_widest_story(edit author: Connection, port: net.Port) {
  for n in 0..16 { put(edit author, "{n}", "picture {n}") }
  choices = List.filled_by(16, n => `{"label": "", "to": "N", "sets": ["N"]}`.replace("N", "{n}"))
  scene = `{"name": "N", "files": ["N"], "choices": [` + choices.join(",") + "]}"
  publish(edit author, "wide", List.filled_by(16, n => scene.replace("N", "{n}")))
  _ = tasks.map_index(100, n => download(port, "wide", "WINDOW 64\nCHOOSE {n % 16}\n", 16))
}

// A reader sets all 4,096 flags and confirms the largest file. They move to an edition that numbers
// the flags anew and lacks the file, and then to one that has it again.
fn try_largest_move(edit author: Connection, port: net.Port) {
  flags = List.filled_by(4_096, n => "\"{n.zero_pad(100)}\"")
  corridor = List.filled_by(256, n => {
    sets = flags[16 * n..16 * (n + 1)].join(",")
    `{"name": "`
      + "{n}"
      + `", "choices": [{"label": "", "to": "`
      + "{n + 1}"
      + `", "sets": [`
      + sets
      + "]}]}"
  })

  door = `{"label": "", "to": "0", "needs": [` + "{flags[0]},{flags[4_095]}]}"
  full = `{"name": "256", "files": ["narration", "picture"], "choices": [` + door + "]}"
  publish(edit author, "moving", corridor + [full])

  socket = net.connect("127.0.0.1", port)
  var reader = listener.wrap_outgoing(socket.id(), 60s)
  reader.send("READ moving\n" + "CHOOSE 0\n".repeat(256))
  reading = "{next_line(edit reader).trim_prefix("OK ")}"
  for _ in 0..=256 { _ = next_line(edit reader) }
  ask(edit reader, "GOT {checksum_of(largest_file())}")

  publish(edit author, "moving", corridor.reversed() + [full.replace(`"narration", `, "")])
  expect_picture_after_move(port, reading)
  publish(edit author, "moving", [full] + corridor)
  expect_picture_after_move(port, reading)
}

fn expect_picture_after_move(port: net.Port, reading: Str) {
  socket = net.connect("127.0.0.1", port)
  var reader = listener.wrap_outgoing(socket.id(), 60s)
  ask(edit reader, "UPDATE {reading}")
  if not next_line(edit reader).contains(`"number":0`) { panic("a move lost a flag") }

  ask(edit reader, "WINDOW 1")
  if not next_line(edit reader).starts_with("PIECE {checksum_of("a picture")} ") {
    panic("a move lost a confirmation")
  }
}

fn time_download(port: net.Port) -> Duration {
  began = Clock.monotonic()
  _ = download(port, "film", "WINDOW 8\n", (32 << 20) / piece_size)
  Clock.monotonic() - began
}

fn connect_from_elsewhere(port: net.Port) -> net.Conn {
  :ok(socket) = Sockets.open(:ipv4) else panic("there's no socket")
  if Sockets.bind(socket, net.any_host("127.1.0.1"), 0) is not :done { panic("can't bind") }
  if Sockets.connect(socket, "127.0.0.1", port) is not :connected { panic("can't connect") }
  socket
}

fn try_silent_readers(edit author: Connection, port: net.Port) {
  put(edit author, "film", List.filled(32 << 20, u8(7)))
  publish(edit author, "film", [`{"name": "only", "files": ["film"]}`])
  alone = time_download(port)

  silent = List.filled_by(2_000, _ => connect_from_elsewhere(port))
  readings = silent.map(socket => {
    var reader = listener.wrap_outgoing(socket.id(), 60s)
    reader.send("READ film\n")
    reading = "{next_line(edit reader).trim_prefix("OK ")}"
    _ = next_line(edit reader)
    reading
  })

  beside = time_download(port)
  if beside > alone * 2 + 500ms { panic("silent readers slowed {alone} to {beside}") }

  socket = net.connect("127.0.0.1", port)
  var resumed = listener.wrap_outgoing(socket.id(), 60s)
  ask(edit resumed, "RESUME {readings[1_000]}")
  var left = listener.wrap_outgoing(silent[1_000].id(), 1s)
  if next_line(edit left) != "ERR moved" { panic("a silent reader wasn't told of a move") }
}

// Begins readings until one is refused, and returns how many weren't.
fn readings_left(port: net.Port) -> Int {
  for count in 0..=2_000 {
    socket = net.connect("127.0.0.1", port)
    var reader = listener.wrap_outgoing(socket.id(), 60s)
    reader.send("READ long\n")
    if next_line(edit reader) == "ERR quota" { return count }
  }

  panic("an address has no quota")
}

fn with_server<E>(port: net.Port, work: fn() fails E) {
  program = Env.get("PROGRAM") else panic("PROGRAM isn't set")
  command = exec.any_program(program, ["--listen", "127.0.0.1:{port}"])
  authors = exec.Variable { name: "AUTHORS", value: "ann:{token}" }
  start = exec.Start { output: :pipe, error: :inherit, env: [authors] }
  :started(server) = exec.start(command, start) else panic("the server didn't start")
  if Exec.stream(server, :output)?.next() is none { panic("the server didn't start") }

  work()
  if exec.stop(server, :term, 10s) is not :exited(0) { panic("the server didn't stop cleanly") }
}

fn main() {
  port = settings.port("PORT") else panic("PORT isn't set")
  with_server(port, () => {
    socket = net.connect("127.0.0.1", port)
    var author = listener.wrap_outgoing(socket.id(), 60s)
    ask(edit author, "AUTHOR {token}")
    try_silent_readers(edit author, port)
    try_largest_file(edit author, port)
    try_widest_story(edit author, port)
    try_largest_move(edit author, port)
  })

  // Those began 105 readings from this address. A simulated restart can't show this, since it keeps
  // its secrets.
  with_server(port, () => {
    if readings_left(port) != 2_000 - 105 { panic("a restart changed an address's quota") }
  })
}
