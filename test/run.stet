// Runs the built server on real sockets, with the largest file, the widest story and many readers.
import codec
import sha256
import tasks
import ./built { begin_readings, Client, expect_reply, sign_in, with_server }

// These parts count on having an address, and so a quota of readings, to themselves.
const silent_address = 2
const restart_address = 3

const piece_size = 65_536

fn checksum_of(contents: [u8]) -> Text { codec.hex(sha256.sha256(contents)) }

fn put(edit author: Client, name: Str, contents: [u8]) {
  author.expect_reply("PUT {name} {contents.size} {checksum_of(contents)}", "OK", contents)
}

fn publish(edit author: Client, name: Str, scenes: [Text], leads: Str = `{}`) {
  manuscript =
    `{"title": "T", "lookahead": 4, "leads": ` + leads + `, "scenes": [` + scenes.join(",") + "]}"
  author.expect_reply("PUBLISH {name} {4 << 20}", "OK", manuscript.pad_end(4 << 20))
}

// Checks and confirms pieces until it has `count` different ones, and returns all their bytes.
fn download(story: Str, commands: Str, count: Int) -> List<u8> {
  var reader = Client()
  _ = reader.begin_reading(story, then: commands)

  var seen = Set<Text>(), contents = List<u8>()
  while seen.size < count {
    line = reader.next_line()
    match line.words().list() {
      ["PIECE", file, index, size, checksum] => {
        piece = reader.connection.read_exact(size.to_int() else panic("a piece has no size"))
        if checksum_of(piece) != checksum { panic("a piece is damaged") }
        if not seen.add("{file} {index}") { panic("a piece came twice") }
        contents.append(piece)
        reader.connection.send("GOT {file} {index}\n")
      }
      ["OK"] | ["SCENE", ..] => {}
      else => panic("unexpected: {line}")
    }
  }

  contents
}

fn largest_file() -> List<u8> { List.filled_by(256 << 20, at => u8(at % 251)) }

fn try_largest_file(edit author: Client) {
  narration = largest_file()
  put(edit author, "narration", narration)
  publish(edit author, "long", [`{"name": "only", "files": ["narration"]}`])
  if download("long", "WINDOW 64\n", narration.size / piece_size) != narration {
    panic("the file isn't what was uploaded")
  }

  // A picture goes after the half of the narration that the reader needs, and before the rest.
  put(edit author, "picture", "a picture")
  scene = `{"name": "only", "files": ["narration", "picture"]}`
  publish(edit author, "long", [scene], leads: `{"narration": 1}`)
  half = narration.size / 2
  need = "NEED {checksum_of(narration)} {half / piece_size - 1}\n"
  sent = download("long", need + "WINDOW 64\n", narration.size / piece_size + 1)
  if sent != concat([narration[..half], "a picture", narration[half..]]) {
    panic("the lead and the tail came in the wrong order")
  }
}

// Each of sixteen scenes leads to them all, so there are 65,536 routes to look along.
fn try_widest_story(edit author: Client) {
  for n in 0..16 { put(edit author, "{n}", "picture {n}") }
  choices = List.filled_by(16, n => `{"label": "", "to": "N", "sets": ["N"]}`.replace("N", "{n}"))
  scene = `{"name": "N", "files": ["N"], "choices": [` + choices.join(",") + "]}"
  publish(edit author, "wide", List.filled_by(16, n => scene.replace("N", "{n}")))
  _ = tasks.map_index(100, n => download("wide", "WINDOW 64\nCHOOSE {n % 16}\n", 16))
}

// A reader sets all 4,096 flags and confirms the largest file. They move to an edition that numbers
// the flags anew and lacks the file, and then to one that has it again.
fn try_largest_move(edit author: Client) {
  flags = List.filled_by(4_096, n => "\"{n.zero_pad(100)}\"")
  corridor = List.filled_by(256, n => {
    sets = flags[16 * n..16 * (n + 1)].join(",")
    `{"name": "`
      + "{n}"
      + `", "choices": [{"label": "", "to": "`
      + "{n + 1}"
      + `", "sets": [`
      + sets
      + "]}]}"
  })

  door = `{"label": "", "to": "0", "needs": [` + "{flags[0]},{flags[4_095]}]}"
  full = `{"name": "256", "files": ["narration", "picture"], "choices": [` + door + "]}"
  publish(edit author, "moving", corridor + [full])

  var reader = Client()
  reading = reader.begin_reading("moving", then: "CHOOSE 0\n".repeat(256))
  for _ in 0..256 { _ = reader.next_line() }
  reader.expect_reply("GOT {checksum_of(largest_file())}", "OK")

  publish(edit author, "moving", corridor.reversed() + [full.replace(`"narration", `, "")])
  expect_picture_after_move(reading)
  publish(edit author, "moving", [full] + corridor)
  expect_picture_after_move(reading)
}

fn expect_picture_after_move(reading: Str) {
  var reader = Client()
  reader.expect_reply("UPDATE {reading}", "OK")
  if not reader.next_line().contains(`"number":0`) { panic("a move lost a flag") }

  reader.expect_reply("WINDOW 1", "OK")
  if not reader.next_line().starts_with("PIECE {checksum_of("a picture")} ") {
    panic("a move lost a confirmation")
  }
}

fn time_download() -> Duration {
  began = Clock.monotonic()
  _ = download("film", "WINDOW 8\n", (32 << 20) / piece_size)
  Clock.monotonic() - began
}

fn try_silent_readers(edit author: Client) {
  put(edit author, "film", List.filled(32 << 20, u8(7)))
  publish(edit author, "film", [`{"name": "only", "files": ["film"]}`])
  alone = time_download()

  var silent = List.filled_by(2_000, _ => Client(silent_address)), readings = List<Text>()
  for edit reader in silent { readings.push(reader.begin_reading("film")) }

  beside = time_download()
  if beside > alone * 2 + 500ms { panic("silent readers slowed {alone} to {beside}") }

  var resumed = Client()
  resumed.expect_reply("RESUME {readings[1_000]}", "OK")
  edit left = silent[1_000]
  left.connection.idle_timeout = 1s
  if left.next_line() != "ERR moved" { panic("a silent reader wasn't told of a RESUME") }
}

// Neither resuming a reading nor moving it takes any more of the quota.
fn use_half_a_quota(edit author: Client) {
  publish(edit author, "short", [`{"name": "only"}`])
  readings = begin_readings("short", restart_address, 1_000)
  publish(edit author, "short", [`{"name": "only"}`])
  expect_reply(restart_address, "RESUME {readings[0]}", "OK")
  expect_reply(restart_address, "UPDATE {readings[1]}", "OK")
}

// A simulated restart can't show that an address keeps its quota, since it keeps its secrets.
fn expect_half_a_quota_left() {
  _ = begin_readings("short", restart_address, 1_000)
  expect_reply(restart_address, "READ short", "ERR quota")
}

fn main() {
  with_server(() => {
    var author = sign_in()
    try_silent_readers(edit author)
    try_largest_file(edit author)
    try_widest_story(edit author)
    try_largest_move(edit author)
    use_half_a_quota(edit author)
  })

  with_server(expect_half_a_quota_left)
}
