import ./habits { Habits }
import ./manuscript { Source }
import ./testing/model { Decision, File, Part, Reader, Small, Tale }
import ./testing/samples

fn no_picks(_menu: Menu) -> Picks { Picks {} }

fn begin(story: Story, window: Window) -> Delivery {
  var delivery = Delivery(Frozen.of(story), Progress {}, no_picks)
  delivery.window = window
  delivery
}

fn Delivery.name_of(self, piece: Piece) -> Text {
  "{@story.assets[piece.asset].file}#{piece.index}"
}

fn Delivery.send_all(edit self) -> Text {
  var names = List<Text>()
  while @next_piece() is some(piece) { names.push(@name_of(piece)) }
  names.join(" ")
}

fn Delivery.confirm_all(edit self) {
  for piece in copy @in_flight { @confirm(piece) }
}

const two_pieces = 65_537

test "guesses wait for the scene, leave room for the next one, and follow a choice" {
  var delivery = begin(samples.manor_story(two_pieces), 6)
  expect delivery.send_all() == "hall.png#0 hall.png#1"
  delivery.confirm_all()
  expect delivery.send_all() == "music.ogg#0 music.ogg#1 garden.png#0"

  expect not delivery.choose(0, no_picks) and not delivery.choose(3, no_picks)
  expect delivery.choose(1, no_picks)
  expect delivery.send_all() == "cellar.png#0 cellar.png#1"
  delivery.confirm_all()
  expect delivery.send_all() == "garden.png#1 vault.png#0 vault.png#1"
}

test "an unreadable file doesn't hold up the others" {
  var delivery = begin(samples.manor_story(two_pieces), 2)
  expect delivery.choose(1, no_picks)
  delivery.give_up(delivery.next_piece() else panic("the cellar has files"))
  expect delivery.send_all() == "music.ogg#0 music.ogg#1"
  delivery.confirm_all()
  expect delivery.send_all() == "" and not delivery.has_scene()
}

// ## Against the model

type Step =
  | send
  | confirm(Small)
  | confirm_all
  | reject(Small)
  | need(File, Small)
  | choose(Small)
  | window(Small)
  | reconnect

// A file's checksum is its number in the model, repeated.
fn story_of(tale: Tale) -> Story {
  sources = Map.of(model.all_names(), name => {
    size = tale.lengths[name.file].bytes
    (name.text(), Source { file: name.text(), checksum: [u8(name.file); 32], size })
  })

  manuscript.compile(tale.manuscript(), sources)
}

fn Delivery.part_of(self, piece: Piece) -> Part {
  Part { file: @story.assets[piece.asset].checksum[0], index: piece.index }
}

// Makes a choice as a session does, by the odds so far, and then counts it.
fn Delivery.choose_and_count(edit self, index: Size, edit habits: Habits) -> Bool {
  offered = lookahead.menu_at(@story.value, @place)
  is_open = @choose(index, menu => habits.picks(("tale", 1), menu))
  if is_open { habits.count(("tale", 1), offered, index) }
  is_open
}

// A session refuses a piece that isn't in the story, before its Delivery sees it.
fn need_in_both(edit delivery: Delivery, edit reader: Reader, asset: Size, index: Size) {
  contents = delivery.story.assets.get(asset) else return
  piece = Piece { asset, index: index % contents.piece_count() }
  expect delivery.need(piece) == reader.need(delivery.part_of(piece))
}

// Each step comes with the parts that are damaged while it's taken.
fn expect_as_modeled(tale: Tale, steps: [(Step, List<Part>)]) {
  var delivery = begin(story_of(tale), 6), habits = Habits()
  var reader = Reader { tale }, history = List<Decision>()
  reader.connect(history)
  reader.window = 6
  for (step, damaged) in steps {
    reader.damaged = damaged
    match step {
      :send => {
        var sent = List<Part>()
        while delivery.next_piece() is some(piece) {
          sent.push(delivery.part_of(piece))
          if damaged.has(delivery.part_of(piece)) { delivery.give_up(piece) }
        }

        expect sent == reader.receive()
      }
      :confirm(n) => if n < reader.on_the_way.size {
        delivery.confirm(delivery.in_flight[n])
        reader.confirm(reader.on_the_way[n])
      }
      :confirm_all => {
        delivery.confirm_all()
        for part in copy reader.on_the_way { reader.confirm(part) }
      }
      :reject(n) => if n < reader.on_the_way.size {
        delivery.reject(delivery.in_flight[n])
        reader.reject(reader.on_the_way[n])
      }
      :need(asset, index) => need_in_both(edit delivery, edit reader, asset, index)
      :choose(n) =>
        expect delivery.choose_and_count(n, edit habits) == reader.choose(n, edit history)
      :window(n) => {
        delivery.window = 3 * n
        reader.window = 3 * n
      }
      :reconnect => {
        window = reader.window
        delivery =
          Delivery(delivery.story, delivery.progress(), menu => habits.picks(("tale", 1), menu))
        reader.connect(history)
        delivery.window = window
        reader.window = window
      }
    }

    expect delivery.has_leads() == not reader.lacks_leads()
  }
}

test "any reader of any story is sent just what the model says, in its order" (
  tale: Tale,
  steps: [Step; 70],
) {
  expect_as_modeled(tale, steps.map(step => (step, List<Part>())))
}

test "as files are damaged and mended, each is tried again just when the model says" (
  tale: Tale,
  turns: [(Step, [(File, Small); 6]); 30],
) {
  var steps = List<(Step, List<Part>)>()
  for (step, spots) in turns {
    steps.push((step, []))
    steps.push((:send, spots.map(((file, index)) => Part { file, index })))
  }

  expect_as_modeled(tale, steps)
}

// A reader soon holds most of so small a story, which hides their guesses from the tests above.
test "the guesses are in the model's order after any choices" (tale: Tale, doors: [Small; 30]) {
  var delivery = begin(story_of(tale), 0), habits = Habits()
  var reader = Reader { tale }, history = List<Decision>()
  reader.connect(history)
  for door in doors {
    files = delivery.guesses.map(asset => delivery.part_of(Piece { asset, index: 0 }).file)
    expect files == reader.guesses
    expect delivery.choose_and_count(door, edit habits) == reader.choose(door, edit history)
  }
}

// It hides their leads too. This reader confirms nothing, and every file has four pieces.
test "a scene is in the model's order after any NEEDs and choices" (
  drawn: Tale,
  turns: [([(File, Small); 3], Small); 10],
) {
  tale = Tale { ..drawn, lengths: [:four_full; 8] }
  var delivery = begin(story_of(tale), 64), habits = Habits()
  var reader = Reader { tale, window: 64 }, history = List<Decision>()
  for (needs, door) in turns {
    for (asset, index) in needs { need_in_both(edit delivery, edit reader, asset, index) }
    if not reader.scene().is_empty() {
      var trial = copy delivery, imagined = copy reader, sent = List<Part>()
      while trial.next_piece() is some(piece) { sent.push(trial.part_of(piece)) }
      expect sent == imagined.receive()
    }

    expect delivery.choose_and_count(door, edit habits) == reader.choose(door, edit history)
  }
}
