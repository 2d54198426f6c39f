import json
import ./manuscript
import ./samples

fn no_picks(_menu: Menu) -> Picks { Picks {} }

fn begin(story: Story, window: Window) -> Delivery {
  var delivery = Delivery(Frozen.of(story), Progress {}, no_picks)
  delivery.window = window
  delivery
}

fn Delivery.name_of(self, piece: Piece) -> Text {
  "{@story.assets[piece.asset].file}#{piece.index}"
}

fn Delivery.send_all(edit self) -> Text {
  var names = List<Text>()
  while @next_piece() is some(piece) { names.push(@name_of(piece)) }
  names.join(" ")
}

fn Delivery.confirm_all(edit self) {
  for piece in copy @in_flight { @confirm(piece) }
}

const two_pieces = 65_537

test "guesses wait for the scene, leave room for the next one, and follow a choice" {
  var delivery = begin(samples.manor_story(two_pieces), 6)
  expect delivery.send_all() == "hall.png#0 hall.png#1"
  delivery.confirm_all()
  expect delivery.send_all() == "music.ogg#0 music.ogg#1 garden.png#0"

  expect not delivery.choose(0, no_picks) and not delivery.choose(3, no_picks)
  expect delivery.choose(1, no_picks)
  expect delivery.send_all() == "cellar.png#0 cellar.png#1"
  delivery.confirm_all()
  expect delivery.send_all() == "garden.png#1 vault.png#0 vault.png#1"
}

test "an unreadable file doesn't hold up the others" {
  var delivery = begin(samples.manor_story(two_pieces), 2)
  expect delivery.choose(1, no_picks)
  delivery.give_up(delivery.next_piece() else panic("the cellar has files"))
  expect delivery.send_all() == "music.ogg#0 music.ogg#1"
  delivery.confirm_all()
  expect delivery.send_all() == "" and not delivery.has_scene()
}

// ## A model, written from SPEC.md

type Small = Int where 0 <= it <= 3
type Flag = red | blue
type Effect = nothing | set(Flag) | clear(Flag)
data Door { to: Small, needs: Flag?, unless: Flag?, effect: Effect }
data Room { shared_file: Small, doors: [Door; 3] }
type Step = send | confirm(Small) | confirm_all | reject(Small) | choose(Small) | window(Small)

// Each room has a file to itself, and one that it may share.
fn files_in(rooms: [Room], at: Int) -> List<Text> { ["own{at}", "shared{rooms[at].shared_file}"] }

fn Door.lets_in(self, flags: [Flag]) -> Bool {
  if @needs is some(flag) and not flags.has(flag) { return false }
  not (@unless is some(barred) and flags.has(barred))
}

fn Door.flags_beyond(self, flags: [Flag]) -> List<Flag> {
  match @effect {
    :nothing => copy flags
    :set(flag) => flags + [flag]
    :clear(flag) => flags.filter(other => other != flag)
  }
}

fn pieces_within(rooms: [Room], at: Int, flags: [Flag], steps: Int) -> List<Text> {
  var pieces = files_in(rooms, at).flat_map(file => ["{file}#0", "{file}#1"])
  for door in rooms[at].doors {
    if steps > 0 and door.lets_in(flags) {
      pieces += pieces_within(rooms, door.to, door.flags_beyond(flags), steps - 1)
    }
  }

  pieces
}

fn Door.written(self) -> Text {
  var fields: List<Text> = [`"label": ""`, "\"to\": \"{@to}\""]
  if @needs is some(flag) { fields.push("\"needs\": [\"{flag.name}\"]") }
  if @unless is some(flag) { fields.push("\"unless\": [\"{flag.name}\"]") }
  if @effect is :set(flag) { fields.push("\"sets\": [\"{flag.name}\"]") }
  if @effect is :clear(flag) { fields.push("\"clears\": [\"{flag.name}\"]") }
  "\{{fields.join(",")}}"
}

fn story_of(rooms: [Room], depth: Int) -> Story {
  scenes = List.filled_by(rooms.size, at => {
    choices = rooms[at].doors.map(door => door.written()).join(",")
    "\{\"name\": \"{at}\", \"files\": {json.encode(files_in(rooms, at))}, \"choices\": [{choices}]}"
  })

  text = "\{\"title\": \"T\", \"lookahead\": {depth}, \"scenes\": [{scenes.join(",")}]}"
  files = "own0 own1 own2 own3 shared0 shared1 shared2 shared3".words().list()
  manuscript.compile(text, samples.sources(files, two_pieces))
}

test "any reader of any story is sent what the model allows, and isn't left waiting" (
  rooms: [Room; 4],
  depth: Small,
  steps: [Step; 60],
) {
  var delivery = begin(story_of(rooms, depth), 6)
  var at = 0, flags = List<Flag>(), window = 6, held = List<Text>(), sent = List<(Piece, Text)>()
  for step in steps {
    match step {
      :send => loop {
        missing = pieces_within(rooms, at, flags, 0).filter(name => not held.has(name))
        ahead = pieces_within(rooms, at, flags, depth).filter(name => not held.has(name))
        (wanted, room) = if missing.is_empty() {
          (ahead, (window + 1) / 2)
        } else {
          (missing, window)
        }

        allowed = wanted.filter(name => sent.size < room and not sent.any(pair => pair.1 == name))

        next = delivery.next_piece()
        expect (next is none) == allowed.is_empty()
        piece = next else break
        expect allowed.has(delivery.name_of(piece))
        sent.push((piece, delivery.name_of(piece)))
      }
      :confirm(n) => if n < sent.size {
        (piece, name) = sent.remove(n)
        delivery.confirm(piece)
        held.push(name)
      }
      :confirm_all => while sent.pop() is some((piece, name)) {
        delivery.confirm(piece)
        held.push(name)
      }
      :reject(n) => if n < sent.size { delivery.reject(sent.remove(n).0) }
      :choose(n) => {
        is_open = n < 3 and rooms[at].doors[n].lets_in(flags)
        expect delivery.choose(n, no_picks) == is_open
        if is_open {
          flags = rooms[at].doors[n].flags_beyond(flags)
          at = rooms[at].doors[n].to
        }
      }
      :window(n) => {
        window = 3 * n
        delivery.window = window
      }
    }
  }
}
