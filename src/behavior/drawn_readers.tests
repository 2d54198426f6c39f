// Drawn readers use the real server, and every byte that they're sent is compared with the model.
import server/scenarios {
  checkpoint, close, power_loss, send_sigterm, set_disk_fault, start, wait, write_bytes,
}
import ../testing/clients {
  checksum_of, publish, put, send, sign_in, sign_in_again, token_in, with_server,
}
import ../testing/model { Decision, File, FileName, Length, Part, Reader, Room, Small, Tale }
import ../testing/reports { report_on }

with scenarios

type Command =
  | window(Small)
  | choose(Small)
  | got_piece(Small)
  | got_file(File)
  | bad(Small)
  | need(Small)

type Step =
  | send(Command)
  | choose(Small)
  | confirm_all
  | linger(is_long: Bool)
  | reconnect
  | resume_elsewhere(then_on_old: Command)
  | resume_elsewhere_quietly
  | update(publishes_first: Bool)
  | lose_power
  | shut_down(while_saving: Command)

// Only one file is large, since a simulated server is slow to hash them.
const lengths: [Length; 8] = [:tiny, :one_over, :tiny, :tiny, :tiny, :tiny, :tiny, :tiny]

fn contents_of(file: Int) -> Text { "{file}".repeat(lengths[file].bytes) }

const checksums = List.filled_by(8, file => checksum_of(contents_of(file)))

fn message_for(part: Part) -> Text {
  size = min(65_536, lengths[part.file].bytes - 65_536 * part.index)
  bytes = "{part.file}".repeat(size)
  "PIECE {checksums[part.file]} {part.index} {size} {checksum_of(bytes)}\n{bytes}"
}

fn scene_line(reader: Reader) -> Text {
  files = reader.tale.rooms[reader.spot.room].names.filter_map(listed => {
    name = try listed
    size = lengths[name.file].bytes
    lead = reader.tale.lead_pieces(name.file).map(count => ",\"lead_pieces\":{count}") else ""
    "\{\"name\":\"{name.text()}\",\"size\":{size},\"sha256\":\"{checksums[name.file]}\"{lead}}"
  })

  choices = reader.tale.open_doors(reader.spot).map(door => "\{\"number\":{door},\"label\":\"\"}")
  "SCENE \{\"name\":\"{reader.tale.name_of(reader.spot.room)}\",\"text\":\"\","
    + "\"files\":[{files.join(",")}],\"choices\":[{choices.join(",")}]}\n"
}

// All that the readers have done in one edition. A `way` is written as in `ReportLine.way`.
data Diary { decisions: List<Decision> = [], arrivals: List<Text> = [], delays: List<Delay> = [] }
data Delay { way: Text, ms: Int, was_abandoned: Bool, is_stall: Bool }

data Client {
  reader: Reader,
  connection: Text,
  token: Text,
  edition: Size = 0,  // This counts from 0.
  way: Text = "opening > 0",
  waiting_since: Int? = none,
  is_stalled: Bool = false,
  last_spoke: Int = 0,
}

fn Client.new(tale: Tale, connection: Str, edit diary: Diary) -> Client {
  reply = send(connection, "READ tale\n")
  var client = Client { reader: Reader { tale }, connection, token: token_in(reply) }
  diary.arrivals.push(client.way)
  client.settle_in(reply, edit diary)
  client
}

fn Client.resume(edit self, edit diary: Diary) {
  @lose_connection(edit diary)
  @connection += "+"
  @settle_in(send(@connection, "RESUME {@token}\n"), edit diary)
}

// `tales` are the editions so far.
fn Client.update(edit self, tales: [Tale], edit diaries: List<Diary>) {
  latest = tales.size - 1
  if @edition != latest and not @reader.move_to(tales[latest]) {
    expect send("refused", "UPDATE {@token}\n") == "ERR no_place\n"
    return close("refused")
  }

  @lose_connection(edit diaries[@edition])
  if @edition != latest {
    @edition = latest
    @way = "update > {@scene_name()}"
    diaries[latest].arrivals.push(@way)
  }

  @connection += "+"
  @settle_in(send(@connection, "UPDATE {@token}\n"), edit diaries[latest])
}

fn Client.scene_name(self) -> Int { @reader.tale.name_of(@reader.spot.room) }

fn Client.settle_in(edit self, greeting: Str, edit diary: Diary) {
  @reader.connect(diary.decisions)
  expect greeting == "OK {@token}\n" + scene_line(@reader)
  @run([:window(1)], edit diary)
}

// Returns the nth piece on its way, or else one that the story may or may not have.
fn Client.part(self, n: Int) -> Part {
  @reader.on_the_way.get(n) else Part { file: n / 2, index: n % 2 }
}

// Carries out the command in the model. Returns its line, and the reply that it should get.
fn Client.imagine(edit self, command: Command, now: Int, edit diary: Diary) -> (Text, Text) {
  in_story = @reader.tale.parts_of(@reader.tale.files())
  match command {
    :window(n) => {
      @reader.window = 3 * n
      ("WINDOW {3 * n}\n", "OK\n")
    }
    :choose(door) => {
      from = @scene_name()
      if not @reader.choose(door, edit diary.decisions) {
        return ("CHOOSE {door}\n", "ERR not_open\n")
      }

      @stop_waiting(now, was_abandoned: true, diary: edit diary)
      @way = "{from}, choice {door} > {@scene_name()}"
      diary.arrivals.push(@way)
      ("CHOOSE {door}\n", scene_line(@reader))
    }
    :got_piece(n) | :bad(n) => {
      part = @part(n)
      verb = if command is :bad(_) { "BAD" } else { "GOT" }
      if verb == "BAD" { @reader.reject(part) } else if in_story.has(part) { @reader.confirm(part) }
      ("{verb} {checksums[part.file]} {part.index}\n", ok_if(in_story.has(part)))
    }
    :need(n) => {
      part = @part(n)
      ("NEED {checksums[part.file]} {part.index}\n", ok_if(@reader.need(part)))
    }
    :got_file(file) => {
      for part in in_story.filter(part => part.file == file) { @reader.confirm(part) }
      ("GOT {checksums[file]}\n", ok_if(in_story.any(part => part.file == file)))
    }
  }
}

fn ok_if(is_there: Bool) -> Text {
  if is_there { "OK\n" } else { "ERR missing\n" }
}

// Like `imagine`, and then begins or ends a wait.
fn Client.speak(edit self, command: Command, now: Int, edit diary: Diary) -> (Text, Text) {
  was_waiting = @waiting_since is not none
  exchange = @imagine(command, now, edit diary)
  @last_spoke = now
  lacks_leads = @reader.lacks_leads()
  if lacks_leads and @reader.window > 0 {
    @waiting_since = @waiting_since else now
    if command is :need(_) and not was_waiting { @is_stalled = true }
  } else {
    @stop_waiting(now, was_abandoned: lacks_leads, diary: edit diary)
  }

  exchange
}

// Sends the commands together.
fn Client.run(edit self, commands: [Command], edit diary: Diary) {
  now = checkpoint().at
  var request = "", expected = ""
  for command in commands {
    (line, reply) = @speak(command, now, edit diary)
    request += line
    expected += reply
  }

  expect send(@connection, request) == expected + @reader.receive().map(message_for).join("")
}

fn Client.stop_waiting(edit self, now: Int, was_abandoned: Bool, edit diary: Diary) {
  since = @waiting_since.take() else return
  diary.delays.push(Delay { way: @way, ms: now - since, was_abandoned, is_stall: @is_stalled })
  @is_stalled = false
}

fn Client.lose_connection(edit self, edit diary: Diary) {
  @stop_waiting(min(checkpoint().at, @last_spoke + 60_000), was_abandoned: true, diary: edit diary)
}

// The simulated network takes a millisecond or two longer over some messages than others, so the
// server's timing of a wait can differ from the client's by this much.
const jitter_ms = 5

fn expect_report(edition: Int, diary: Diary) {
  sign_in_again(["ann"])
  lines = report_on("tale {edition}")
  ways = Set.of(diary.delays.map(delay => delay.way))
  expect lines.size == ways.size
  expect lines.map(line => -line.total_ms).is_sorted()

  for way in ways {
    here = diary.delays.filter(delay => delay.way == way)
    found = lines.filter(line => line.way() == way)
    expect found.size == 1

    line = found[0]
    expect line.arrivals == diary.arrivals.count(other => other == way)
    expect line.waits == here.size
    expect line.abandoned == here.count(delay => delay.was_abandoned)
    expect line.stalls == here.count(delay => delay.is_stall)

    times = here.map(delay => delay.ms)
    expect (line.total_ms - times.sum()).abs() <= jitter_ms * here.size
    expect (line.longest_ms - (times.max() else 0)).abs() <= jitter_ms
  }
}

fn publish_next(tales: [Tale], edit diaries: List<Diary>) {
  // This reader keeps a sweep from taking the last edition's report.
  _ = send("keeper of {diaries.size}", "READ tale\n")
  diaries[diaries.size - 1].arrivals.push("opening > {tales[diaries.size - 1].name_of(0)}")

  sign_in_again(["ann"])
  expect publish("ann", "tale", tales[diaries.size].manuscript()) == "OK {diaries.size + 1}\n"
  diaries.push(Diary {})
}

// Each step says whether it's the second reader's. `tales` are the editions that may be published.
fn expect_as_modeled(tales: [Tale], steps: [(Bool, Step)]) {
  tale = tales[0]
  with_server(() => {
    sign_in("ann")
    for name in model.all_names() {
      expect put("ann", name.text(), contents_of(name.file)) == "OK\n"
    }

    expect publish("ann", "tale", tale.manuscript()) == "OK 1\n"

    var diaries: List<Diary> = [Diary {}]
    var both = [Client(tale, "a", edit diaries[0]), Client(tale, "b", edit diaries[0])]
    for (is_second, step) in steps {
      edit client = both[if is_second { 1 } else { 0 }]
      edit diary = diaries[client.edition]
      match step {
        :send(command) => client.run([command], edit diary)
        :choose(door) => client.run([:choose(door)], edit diary)
        :confirm_all =>
          client.run(client.reader.on_the_way.map(_ => Command.got_piece(0)), edit diary)
        :linger(is_long) => wait(if is_long { 70s } else { 3s })
        :reconnect => {
          client.lose_connection(edit diary)
          close(client.connection)
          client.resume(edit diary)
        }
        :resume_elsewhere(command) => {
          var left = copy client, unheard = Diary {}
          client.resume(edit diary)
          (line, _) = left.imagine(command, 0, edit unheard)
          expect send(left.connection, line) == "ERR moved\n"
        }
        :resume_elsewhere_quietly => {
          left = copy client.connection
          client.resume(edit diary)
          last_words = write_bytes(left, "", 1s)
          expect last_words.bytes() == "ERR moved\n" and last_words.is_closed()
        }
        :update(publishes_first) => {
          if publishes_first and diaries.size < tales.size { publish_next(tales, edit diaries) }
          client.update(tales[..diaries.size], edit diaries)
        }
        :lose_power => {
          power_loss()
          start([])
          for edit survivor in both { survivor.resume(edit diaries[survivor.edition]) }
        }
        // The command is saved, but too late to be answered.
        :shut_down(command) => {
          set_disk_fault(:slow(5m))
          (line, _) = client.speak(command, checkpoint().at, edit diary)
          expect write_bytes(client.connection, line, 10ms).bytes() == ""
          wait(70s)  // After a minute, just when each connection closes makes no difference.
          send_sigterm()
          set_disk_fault(:ok)
          start([])
          for edit survivor in both { survivor.resume(edit diaries[survivor.edition]) }
        }
      }
    }

    for at, diary in diaries { expect_report(at + 1, diary) }
  })
}

test "readers who come and go are sent what the model says, and WAITS adds up their waits" (
  rooms: [Room; 4],
  depth: model.Depth,
  leads: [Length?; 16],
  steps: [(Bool, Step); 24],
) {
  expect_as_modeled([Tale { rooms, depth, lengths, leads }], steps)
}

// The readers above seldom stall. These begin by confirming every lead, in a story whose scenes all
// have the file with a tail, and may run out before any step.
test "WAITS adds up the stalls of readers who come and go" (
  drawn: [Room; 4],
  depth: model.Depth,
  turns: [(Bool, Bool, Step); 10],
) {
  // To `Client.part`, 2 and 3 are that file's lead and tail when so few pieces are on their way.
  var rooms = drawn, steps = List<(Bool, Step)>()
  for edit room in rooms { room.names[0] = FileName { file: 1, is_copy: false } }
  for is_second in [false, true] {
    for file in [0, 2, 3, 4, 5, 6, 7] { steps.push((is_second, :send(:got_file(file)))) }
    steps.push((is_second, :send(:got_piece(2))))
  }

  for (is_second, runs_out, step) in turns {
    if runs_out { steps.push((is_second, :send(:need(3)))) }
    steps.push((is_second, step))
  }

  expect_as_modeled([Tale { rooms, depth, lengths, leads: [some(:tiny); 16] }], steps)
}

// Each round has one reader choose, confirm what's on its way, take any step, and send UPDATE.
test "readers who move between editions keep what they've confirmed, and go by the new one" (
  drawn: [Tale; 4],
  rounds: [(Bool, Small, Step, Bool); 8],
) {
  var tales = drawn, steps = List<(Bool, Step)>()
  tales[0].naming = model.Naming {}
  for edit tale in tales { tale.lengths = lengths }
  for (is_second, door, drawn_step, publishes_first) in rounds {
    for step in [Step.choose(door), :confirm_all, drawn_step, :update(publishes_first)] {
      steps.push((is_second, step))
    }
  }

  expect_as_modeled(tales, steps)
}
