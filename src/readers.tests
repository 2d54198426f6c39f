// Drawn readers use the real server, and every byte that they're sent is compared with the model.
import json
import server/scenarios {
  checkpoint, close, power_loss, send_sigterm, set_disk_fault, start, wait, write_bytes,
}
import ./clients { after_first_line, checksum_of, publish, put, send, sign_in }
import ./main
import ./model { Decision, File, FileName, Length, Part, Reader, Room, Small, Tale }

with scenarios

type Command =
  | window(Small)
  | choose(Small)
  | got_piece(Small)
  | got_file(File)
  | bad(Small)
  | need(Small)

type Step =
  | send(Command)
  | choose(Small)
  | confirm_all
  | linger(is_long: Bool)
  | reconnect
  | move(then_on_old: Command)
  | move_quietly
  | lose_power
  | shut_down(while_saving: Command)

// Only one file is large, since a simulated server is slow to hash them.
const lengths: [Length; 8] = [:tiny, :one_over, :tiny, :tiny, :tiny, :tiny, :tiny, :tiny]

fn contents_of(file: Int) -> Text { "{file}".repeat(lengths[file].bytes) }

const checksums = List.filled_by(8, file => checksum_of(contents_of(file)))

fn message_for(part: Part) -> Text {
  size = min(65_536, lengths[part.file].bytes - 65_536 * part.index)
  bytes = "{part.file}".repeat(size)
  "PIECE {checksums[part.file]} {part.index} {size} {checksum_of(bytes)}\n{bytes}"
}

fn scene_line(reader: Reader) -> Text {
  files = reader.tale.rooms[reader.spot.room].names.filter_map(listed => {
    name = try listed
    size = lengths[name.file].bytes
    lead = reader.tale.lead_pieces(name.file).map(count => ",\"lead_pieces\":{count}") else ""
    "\{\"name\":\"{name.text()}\",\"size\":{size},\"sha256\":\"{checksums[name.file]}\"{lead}}"
  })

  choices = reader.tale.open_doors(reader.spot).map(door => "\{\"number\":{door},\"label\":\"\"}")
  "SCENE \{\"name\":\"{reader.spot.room}\",\"text\":\"\","
    + "\"files\":[{files.join(",")}],\"choices\":[{choices.join(",")}]}\n"
}

// All that the readers have done. A `way` into a scene is written as it begins a line of WAITS.
data Diary { decisions: List<Decision> = [], arrivals: List<Text> = [], delays: List<Delay> = [] }
data Delay { way: Text, ms: Int, was_abandoned: Bool, is_stall: Bool }

data Client {
  reader: Reader,
  connection: Text,
  token: Text,
  way: Text = `"scene":"0"`,
  waiting_since: Int? = none,
  is_stalled: Bool = false,
  last_spoke: Int = 0,
}

fn Client.new(tale: Tale, connection: Str, edit diary: Diary) -> Client {
  reply = send(connection, "READ tale\n")
  var client = Client { reader: Reader { tale }, connection, token: reply.words().list()[1] }
  diary.arrivals.push(client.way)
  client.settle_in(reply, edit diary)
  client
}

fn Client.resume(edit self, edit diary: Diary) {
  @lose_connection(edit diary)
  @connection += "+"
  @settle_in(send(@connection, "RESUME {@token}\n"), edit diary)
}

fn Client.settle_in(edit self, greeting: Str, edit diary: Diary) {
  @reader.connect(diary.decisions)
  expect greeting == "OK {@token}\n" + scene_line(@reader)
  @run([:window(1)], edit diary)
}

// Returns the nth piece on its way, or else one that the story may or may not have.
fn Client.part(self, n: Int) -> Part {
  @reader.on_the_way.get(n) else Part { file: n / 2, index: n % 2 }
}

// Carries out the command in the model. Returns its line, and the reply that it should get.
fn Client.imagine(edit self, command: Command, now: Int, edit diary: Diary) -> (Text, Text) {
  in_story = @reader.tale.parts_of(@reader.tale.files())
  match command {
    :window(n) => {
      @reader.window = 3 * n
      ("WINDOW {3 * n}\n", "OK\n")
    }
    :choose(door) => {
      from = @reader.spot.room
      if not @reader.choose(door, edit diary.decisions) {
        return ("CHOOSE {door}\n", "ERR not_open\n")
      }

      @stop_waiting(now, was_abandoned: true, diary: edit diary)
      @way = "\"scene\":\"{@reader.spot.room}\",\"from\":\"{from}\",\"choice\":{door}"
      diary.arrivals.push(@way)
      ("CHOOSE {door}\n", scene_line(@reader))
    }
    :got_piece(n) | :bad(n) => {
      part = @part(n)
      verb = if command is :bad(_) { "BAD" } else { "GOT" }
      if verb == "BAD" { @reader.reject(part) } else { @reader.confirm(part) }
      ("{verb} {checksums[part.file]} {part.index}\n", ok_if(in_story.has(part)))
    }
    :need(n) => {
      part = @part(n)
      ("NEED {checksums[part.file]} {part.index}\n", ok_if(@reader.need(part)))
    }
    :got_file(file) => {
      for part in @reader.tale.parts_of([file]) { @reader.confirm(part) }
      ("GOT {checksums[file]}\n", ok_if(in_story.any(part => part.file == file)))
    }
  }
}

fn ok_if(is_there: Bool) -> Text {
  if is_there { "OK\n" } else { "ERR missing\n" }
}

// Like `imagine`, and then begins or ends a wait.
fn Client.speak(edit self, command: Command, now: Int, edit diary: Diary) -> (Text, Text) {
  was_waiting = @waiting_since is not none
  exchange = @imagine(command, now, edit diary)
  @last_spoke = now
  lacks_leads = @reader.lacks_leads()
  if lacks_leads and @reader.window > 0 {
    @waiting_since = @waiting_since else now
    if command is :need(_) and not was_waiting { @is_stalled = true }
  } else {
    @stop_waiting(now, was_abandoned: lacks_leads, diary: edit diary)
  }

  exchange
}

// Sends the commands together.
fn Client.run(edit self, commands: [Command], edit diary: Diary) {
  now = checkpoint().at
  var request = "", expected = ""
  for command in commands {
    (line, reply) = @speak(command, now, edit diary)
    request += line
    expected += reply
  }

  expect send(@connection, request) == expected + @reader.receive().map(message_for).join("")
}

fn Client.stop_waiting(edit self, now: Int, was_abandoned: Bool, edit diary: Diary) {
  since = @waiting_since.take() else return
  diary.delays.push(Delay { way: @way, ms: now - since, was_abandoned, is_stall: @is_stalled })
  @is_stalled = false
}

fn Client.lose_connection(edit self, edit diary: Diary) {
  @stop_waiting(min(checkpoint().at, @last_spoke + 60_000), was_abandoned: true, diary: edit diary)
}

// The simulated network takes a millisecond or two longer over some messages than others, so the
// server's timing of a wait can differ from the client's by this much.
const jitter_ms = 5

fn expect_report(diary: Diary) {
  close("ann")
  sign_in("ann")
  report = after_first_line(send("ann", "WAITS tale\n"))
  lines = report.lines()
  ways = Set.of(diary.delays.map(delay => delay.way))
  expect lines.size == ways.size
  expect lines.map(line => -json.parse(line).at("total_ms").int()).is_sorted()

  for way in ways {
    here = diary.delays.filter(delay => delay.way == way)
    found = lines.filter(line => line.starts_with("\{{way},\"arrivals\""))
    expect found.size == 1

    line = json.parse(found[0])
    expect line.at("arrivals").int() == diary.arrivals.count(other => other == way)
    expect line.at("waits").int() == here.size
    expect line.at("abandoned").int() == here.count(delay => delay.was_abandoned)
    expect line.at("stalls").int() == here.count(delay => delay.is_stall)

    times = here.map(delay => delay.ms)
    expect (line.at("total_ms").int() - times.sum()).abs() <= jitter_ms * here.size
    expect (line.at("longest_ms").int() - (times.max() else 0)).abs() <= jitter_ms
  }
}

// Each step says whether it's the second reader's.
fn expect_as_modeled(tale: Tale, steps: [(Bool, Step)]) {
  scenarios.run(main.main, settings: clients.server_settings, () => {
    sign_in("ann")
    for name in model.all_names() {
      expect put("ann", name.text(), contents_of(name.file)) == "OK\n"
    }

    expect publish("ann", "tale", tale.manuscript()) == "OK 1\n"

    var diary = Diary {}
    var both = [Client(tale, "a", edit diary), Client(tale, "b", edit diary)]
    for (is_second, step) in steps {
      edit client = both[if is_second { 1 } else { 0 }]
      match step {
        :send(command) => client.run([command], edit diary)
        :choose(door) => client.run([:choose(door)], edit diary)
        :confirm_all =>
          client.run(client.reader.on_the_way.map(_ => Command.got_piece(0)), edit diary)
        :linger(is_long) => wait(if is_long { 70s } else { 3s })
        :reconnect => {
          client.lose_connection(edit diary)
          close(client.connection)
          client.resume(edit diary)
        }
        :move(command) => {
          var left = copy client, unheard = Diary {}
          client.resume(edit diary)
          (line, _) = left.imagine(command, 0, edit unheard)
          expect send(left.connection, line) == "ERR moved\n"
        }
        :move_quietly => {
          left = copy client.connection
          client.resume(edit diary)
          last_words = write_bytes(left, "", 1s)
          expect last_words.bytes() == "ERR moved\n" and last_words.is_closed()
        }
        :lose_power => {
          power_loss()
          start([])
          for edit survivor in both { survivor.resume(edit diary) }
        }
        // The command is saved, but too late to be answered.
        :shut_down(command) => {
          set_disk_fault(:slow(5m))
          (line, _) = client.speak(command, checkpoint().at, edit diary)
          expect write_bytes(client.connection, line, 10ms).bytes() == ""
          wait(70s)  // After a minute, just when each connection closes makes no difference.
          send_sigterm()
          set_disk_fault(:ok)
          start([])
          for edit survivor in both { survivor.resume(edit diary) }
        }
      }
    }

    expect_report(diary)
  })
}

test "readers who come and go are sent what the model says, and WAITS adds up their waits" (
  rooms: [Room; 4],
  depth: model.Depth,
  leads: [Length?; 16],
  steps: [(Bool, Step); 24],
) {
  expect_as_modeled(Tale { rooms, depth, lengths, leads }, steps)
}

// The readers above seldom stall. These begin by confirming every lead, in a story whose scenes all
// have the file with a tail, and may run out before any step.
test "WAITS adds up the stalls of readers who come and go" (
  drawn: [Room; 4],
  depth: model.Depth,
  moves: [(Bool, Bool, Step); 10],
) {
  // To `Client.part`, 2 and 3 are that file's lead and tail when so few pieces are on their way.
  var rooms = drawn, steps = List<(Bool, Step)>()
  for edit room in rooms { room.names[0] = FileName { file: 1, is_copy: false } }
  for is_second in [false, true] {
    for file in [0, 2, 3, 4, 5, 6, 7] { steps.push((is_second, :send(:got_file(file)))) }
    steps.push((is_second, :send(:got_piece(2))))
  }

  for (is_second, runs_out, step) in moves {
    if runs_out { steps.push((is_second, :send(:need(3)))) }
    steps.push((is_second, step))
  }

  expect_as_modeled(Tale { rooms, depth, lengths, leads: [some(:tiny); 16] }, steps)
}
