// Stories for tests to draw, and a slow, plain model of what their readers are sent. It's written
// from README.md and NOTES.md, and uses none of the server's code.
import json

pub type Small = Int where 0 <= it <= 3

// A file is known by its contents, of which there are eight. Each is uploaded under two names.
pub type File = Int where 0 <= it <= 7
pub data FileName { file: File, is_copy: Bool }
pub data Part { file: Int, index: Int }

pub table Length | bytes: Int | pieces: Int {
  tiny           | 1          | 1
  one_full       | 65_536     | 1
  one_over       | 65_537     | 2
  two_full       | 131_072    | 2
  two_over       | 131_073    | 3
  four_full      | 262_144    | 4
}

pub type Flag = red | blue

// Two cases let anyone in, so that a drawn room often has several open doors.
pub type Lock = unlocked | ajar | needs(Flag) | unless(Flag) | both(needed: Flag, barred: Flag)
pub type Effect = nothing | set(Flag) | clear(Flag)
pub data Door { to: Small, lock: Lock, effect: Effect, extra_weight: Small }
pub data Room { names: [FileName?; 4], doors: [Door; 3] }

pub type Depth = Int where 0 <= it <= 4

// Editions of one tale may differ in what they call its rooms and flags.
pub data Naming { is_from_one: Bool = false, calls_blue_navy: Bool = false }

// `leads` has an entry for each of `all_names`. It's left out unless some room lists that name.
pub data Tale {
  rooms: [Room; 4],
  depth: Depth,
  lengths: [Length; 8],
  leads: [Length?; 16],
  naming: Naming = Naming {},
}

// ## Writing it down

pub fn FileName.text(self) -> Text {
  if @is_copy { "copy{@file}" } else { "file{@file}" }
}

pub fn all_names() -> List<FileName> {
  List.filled_by(16, n => FileName { file: n / 2, is_copy: n % 2 == 1 })
}

pub fn Tale.name_of(self, room: Int) -> Int {
  if @naming.is_from_one { room + 1 } else { room }
}

fn Door.written(self, tale: Tale) -> Text {
  var fields: List<Text> = [
    `"label": ""`,
    "\"to\": \"{tale.name_of(@to)}\"",
    "\"weight\": {@weight()}",
  ]
  if @lock is :needs(flag) | :both(flag, _) { fields.push("\"needs\": [\"{flag.name}\"]") }
  if @lock is :unless(flag) | :both(_, flag) { fields.push("\"unless\": [\"{flag.name}\"]") }
  if @effect is :set(flag) { fields.push("\"sets\": [\"{flag.name}\"]") }
  if @effect is :clear(flag) { fields.push("\"clears\": [\"{flag.name}\"]") }
  "\{{fields.join(",")}}"
}

fn Tale.written_leads(self) -> List<(FileName, Length)> {
  var written = List<(FileName, Length)>()
  for at, name in all_names() {
    is_listed = @rooms.any(room => room.names.has(name))
    if is_listed and @leads[at] is some(lead) { written.push((name, lead)) }
  }

  written
}

pub fn Tale.manuscript(self) -> Text {
  scenes = List.filled_by(@rooms.size, at => {
    files = json.encode(@rooms[at].names.filter_map(name => name?.text()))
    choices = @rooms[at].doors.map(door => door.written(self)).join(",")
    "\{\"name\": \"{@name_of(at)}\", \"files\": {files}, \"choices\": [{choices}]}"
  })

  // Some choice has to set each flag, though no door leads to this one.
  attic = `{"name": "attic", "choices": [{"label": "", "to": "1", "sets": ["red", "blue"]}]}`
  leads = @written_leads().map(((name, lead)) => "\"{name.text()}\": {lead.bytes}").join(",")
  text = "\{\"title\": \"T\", \"lookahead\": {@depth}, \"leads\": \{{leads}},"
    + "\"scenes\": [{scenes.join(",")},{attic}]}"
  if @naming.calls_blue_navy { text.replace("blue", "navy") } else { text }
}

// ## Choices

pub data Spot { room: Int = 0, flags: List<Flag> = [] }

// A choice that some reader has made, and the doors that were open to them.
pub data Decision { room: Int, open: List<Int>, door: Int }

fn Door.weight(self) -> Int { 1 + @extra_weight }

fn Door.lets_in(self, flags: [Flag]) -> Bool {
  match @lock {
    :unlocked | :ajar => true
    :needs(flag) => flags.has(flag)
    :unless(flag) => not flags.has(flag)
    :both(needed, barred) => flags.has(needed) and not flags.has(barred)
  }
}

pub fn Tale.open_doors(self, spot: Spot) -> List<Int> {
  [0, 1, 2].filter(door => @rooms[spot.room].doors[door].lets_in(spot.flags))
}

fn Tale.beyond(self, spot: Spot, number: Int) -> Spot {
  door = @rooms[spot.room].doors[number]
  flags = match door.effect {
    :nothing => copy spot.flags
    :set(flag) => spot.flags + [flag]
    :clear(flag) => spot.flags.filter(other => other != flag)
  }

  Spot { room: door.to, flags }
}

// Ten imagined readers follow the weights, and are counted along with the real ones.
fn Tale.chance(self, spot: Spot, door: Int, history: [Decision]) -> F64 {
  (doors, open) = (@rooms[spot.room].doors, @open_doors(spot))
  share = F64(doors[door].weight()) / F64(open.sum(other => doors[other].weight()))
  offered = history.count(made => made.room == spot.room and made.open == open)
  taken = history.count(made => made.room == spot.room and made.open == open and made.door == door)
  (10.0 * share + F64(taken)) / F64(10 + offered)
}

// ## The order of files

fn Room.files(self) -> List<Int> { @names.filter_map(name => name.map(it => Int(it.file))) }

// Returns the files in the order that the manuscript names them, repeats and all.
pub fn Tale.files(self) -> List<Int> { @rooms.flat_map(room => room.files()) }

// Returns each file's priority, which is 0 if it's out of reach.
fn Tale.priorities(self, spot: Spot, steps: Int, history: [Decision]) -> [F64; 8] {
  var priorities = [0.0; 8]
  if steps > 0 {
    for door in @open_doors(spot) {
      chance = @chance(spot, door, history)
      for file, later in @priorities(@beyond(spot, door), steps - 1, history) {
        priorities[file] += chance * later / 2.0
      }
    }
  }

  for file in @rooms[spot.room].files() { priorities[file] = 1.0 }
  priorities
}

pub fn Tale.guesses(self, spot: Spot, history: [Decision]) -> List<Int> {
  priorities = @priorities(spot, @depth, history)
  var left = @files().filter(file => priorities[file] > 0.0)
  var order = List<Int>()
  while left.max_by(file => priorities[file]) is some(best) {
    tied = left.filter(file => priorities[file] > priorities[best] * 0.999_999_999)
    order.push(tied[0])
    left.retain(file => file != tied[0])
  }

  order
}

pub fn Tale.parts_of(self, files: [Int]) -> List<Part> {
  files.flat_map(file => List.filled_by(@lengths[file].pieces, index => Part { file, index }))
}

// Returns what SCENE shows, which is nothing for a file that's all lead.
pub fn Tale.lead_pieces(self, file: Int) -> Int? {
  given = @written_leads().filter(((name, _)) => name.file == file)
  largest = try given.map(((_, lead)) => lead.pieces).max()
  if largest < @lengths[file].pieces { largest } else { none }
}

// ## A reader

pub data Reader {
  tale: Tale,
  spot: Spot = Spot {},
  held: List<Part> = [],
  on_the_way: List<Part> = [],
  window: Int = 0,
  guesses: List<Int> = [],
  needs: List<Part> = [],
  damaged: List<Part> = [],  // What the server can't read just now.
  lost: List<Int> = [],      // The files that the reader has been told are LOST.
}

pub fn Reader.connect(edit self, history: [Decision]) {
  @on_the_way.clear()
  @needs.clear()
  @lost.clear()
  @window = 0
  @guesses = @tale.guesses(@spot, history)
}

// Returns false if that edition has no room of the same name. What's held stays held.
pub fn Reader.move_to(edit self, edition: Tale) -> Bool {
  name = @tale.name_of(@spot.room)
  room = [0, 1, 2, 3].find_where(other => edition.name_of(other) == name) else return false
  has_same_blue = edition.naming.calls_blue_navy == @tale.naming.calls_blue_navy
  @spot = Spot { room, flags: @spot.flags.filter(flag => flag is :red or has_same_blue) }
  @tale = edition
  true
}

// Returns false if the door isn't open.
pub fn Reader.choose(edit self, door: Int, edit history: List<Decision>) -> Bool {
  decision = Decision { room: @spot.room, open: @tale.open_doors(@spot), door }
  if not decision.open.has(door) { return false }

  @spot = @tale.beyond(@spot, door)
  @guesses = @tale.guesses(@spot, history)
  @needs.clear()
  @lost.clear()
  history.push(decision)
  true
}

pub fn Reader.confirm(edit self, part: Part) {
  @held.push(part)
  @reject(part)
}

pub fn Reader.reject(edit self, part: Part) { @on_the_way.retain(other => other != part) }

pub fn Reader.scene(self) -> List<Part> { @tale.parts_of(@tale.rooms[@spot.room].files()) }

// Returns false if the part isn't in the scene.
pub fn Reader.need(edit self, part: Part) -> Bool {
  if not @scene().has(part) { return false }
  @needs.push(part)
  true
}

fn Reader.missing_from_scene(self) -> List<Part> { @scene().filter(part => not @held.has(part)) }

fn Reader.is_lead(self, part: Part) -> Bool {
  count = @tale.lead_pieces(part.file) else return true
  part.index < count or @needs.any(need => need.file == part.file and need.index >= part.index)
}

fn Reader.leads_among(self, parts: [Part]) -> List<Part> { parts.filter(part => @is_lead(part)) }

fn Reader.tails_among(self, parts: [Part]) -> List<Part> {
  parts.filter(part => not @is_lead(part))
}

pub fn Reader.lacks_leads(self) -> Bool { not @leads_among(@missing_from_scene()).is_empty() }

// Returns all that the reader should be sent now, in order. A damaged part stands for a LOST.
pub fn Reader.receive(edit self) -> List<Part> {
  missing = @missing_from_scene()
  (wanted, room) = if missing.is_empty() {
    guessed = @tale.parts_of(@guesses)
    (@leads_among(guessed) + @tails_among(guessed), (@window + 1) / 2)
  } else {
    (@leads_among(missing) + @tails_among(missing).sorted_by(part => part.index), @window)
  }

  var sent = List<Part>()
  for part in wanted {
    if @lost.has(part.file) { continue }
    if @on_the_way.size < room and not @held.has(part) and not @on_the_way.has(part) {
      if @damaged.has(part) { @lost.push(part.file) } else { @on_the_way.push(part) }
      sent.push(part)
    }
  }

  sent
}
