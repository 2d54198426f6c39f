// A damaged file is LOST and is never sent wrong, and its author mends it by uploading it again.
import server/scenarios { checkpoint, close, move_clock, power_loss, start, wait }
import ../testing/clients {
  after_first_line, begin_reading, checksum_of, got, hall_pieces, long_hall, lost, piece, pieces,
  publish, publish_manor, publish_small_manor, put, send, sign_in, sign_in_again, with_server,
}
import ../testing/disks { copies_of, damage_file, is_on_disk, media_paths, set_denied, sweep_after }

with scenarios

test "a piece that's damaged on the server's disk isn't sent" {
  with_server(() => {
    publish_manor()
    damage_file("music.ogg", each("music.mp3", "music"))
    _ = send("reader", "READ manor\n" + got("hall.png"))
    expect send("reader", "WINDOW 1\n")
      == "OK\nLOST {checksum_of("music.ogg")}\n" + pieces(["garden.png"])
  })
}

fn publish_long_hall() {
  sign_in("ann")
  expect put("ann", "hall.png", long_hall) == "OK\n"
  expect publish("ann", "manor", hall_story) == "OK 1\n"
}

const hall_story = `{"title": "T", "scenes": [{"name": "hall", "files": ["hall.png"]}]}`

// Returns what's sent when a new connection begins with these commands, and opens its window.
fn sent_after(greeting: Str) -> Text {
  _ = send("reader", greeting)
  sent = send("reader", "WINDOW 8\n").strip_prefix("OK\n") else panic("no window")
  close("reader")
  sent
}

test "a reader gets the pieces before a damaged one, then LOST, and no more" {
  with_server(() => {
    publish_long_hall()
    (at, expected) = each((65_536 + 7, hall_pieces([0])), (131_072, hall_pieces([0, 1])))
    damage_file(long_hall, long_hall[..at] + "?" + long_hall[at + 1..])
    expect sent_after("READ manor\n") == expected + lost(long_hall)
  })
}

test "uploading a lost file again mends its edition for good" {
  with_server(() => {
    publish_long_hall()
    token = begin_reading("first")
    expect send("first", "GOT {checksum_of(long_hall)} 0\n") == "OK\n"
    close("first")
    damage_file(long_hall, each(none, some("abc")))
    expect sent_after("RESUME {token}\n") == lost(long_hall)

    expect put("ann", "spare.png", long_hall) == "OK\n"
    expect sent_after("RESUME {token}\n") == hall_pieces([1, 2])

    expect send("ann", "REMOVE spare.png\n") == "OK\n"
    sweep_after(0s)
    power_loss()
    start([])
    expect sent_after("READ manor\n") == hall_pieces([0, 1, 2])
    sign_in_again(["ann"])
    expect publish("ann", "manor", hall_story) == "OK 2\n"
  })
}

test "another author's upload, a refused one and one of other contents mend nothing" {
  with_server(() => {
    publish_long_hall()
    damage_file(long_hall, "?" + long_hall[1..])
    sign_in("bob")
    expect put("bob", "hall.png", long_hall) == "OK\n"
    expect sent_after("READ manor\n") == lost(long_hall)

    for (claimed, body) in [(long_hall[..], long_hall.replace("c", "d")), ("other", long_hall)] {
      expect send("ann", "PUT hall.png {body.size} {checksum_of(claimed)}\n{body}")
        == "ERR corrupt\n"
      expect sent_after("READ manor\n") == lost(long_hall)
    }

    expect put("ann", "hall.png", "repainted") == "OK\n"
    expect sent_after("READ manor\n") == lost(long_hall)
  })
}

test "whatever fails, a file is mended if PUT says so, and only if PUT was saved" {
  with_server(() => {
    publish_manor()
    damage_file("hall.png", none)
    reply = simulate(() => put("ann", "spare.png", "hall.png"))

    power_loss()
    start([])
    sign_in_again(["ann"])
    was_saved = send("ann", "FILES\n").contains("spare.png")
    expect was_saved or reply != "OK\n"
    expect sent_after("READ manor\n")
      == if was_saved { pieces(["hall.png"]) } else { lost("hall.png") }
  })
}

test "whatever fails during a sweep, a mended file stays mended" {
  with_server(() => {
    sweep_at = checkpoint().at + 10m.ms()
    publish_manor()
    expect put("ann", "twin.png", "hall.png") == "OK\n"
    damage_file("hall.png", "smudge")
    expect put("ann", "spare.png", "hall.png") == "OK\n"
    expect send("ann", "REMOVE spare.png\nREMOVE twin.png\n") == "OK\nOK\n"
    wait(Duration.from_ms(sweep_at - checkpoint().at) - 1s, jumps: 2)
    simulate(() => wait(2s))

    power_loss()
    start([])
    expect sent_after("READ manor\n") == pieces(["hall.png"])
    wait(11m, jumps: 2)
    expect sent_after("READ manor\n") == pieces(["hall.png"])
    expect not is_on_disk("smudge")
  })
}

test "a sweep keeps a mending upload that it can't read, and frees the files after it" {
  with_server(() => {
    publish_long_hall()
    damage_file(long_hall, none)
    expect put("ann", "spare.png", long_hall) == "OK\n"
    expect put("ann", "spare.png", "a sketch") == "OK\n"
    expect send("ann", "REMOVE spare.png\n") == "OK\n"

    set_denied(copies_of(long_hall))
    sweep_after(0s)
    set_denied([])
    expect not is_on_disk("a sketch")
    expect sent_after("READ manor\n") == hall_pieces([0, 1, 2])
  })
}

test "a reader who's partway through a file is sent the rest once, while it's mended and swept" {
  with_server(() => {
    publish_long_hall()
    expect send("reader", "READ manor\nWINDOW 1\n").ends_with(hall_pieces([0]))
    damage_file(long_hall, long_hall.replace("c", "d"))
    expect put("ann", "hall.png", long_hall) == "OK\n"
    expect send("reader", "GOT {checksum_of(long_hall)} 0\n") == "OK\n" + hall_pieces([1])
    expect send("ann", "REMOVE hall.png\n") == "OK\n"
    sweep_after(0s)
    expect send("reader", "WINDOW 8\n") == "OK\n" + hall_pieces([2])
  })
}

// The reader confirms the hall's first two pieces, and is told that it's lost.
fn lose_last_piece_of_hall() {
  publish_small_manor()
  damage_file(long_hall, long_hall.replace("c", "d"))
  expect send("reader", "READ manor\nWINDOW 1\n").ends_with(hall_pieces([0]))
  expect send("reader", "GOT {checksum_of(long_hall)} 0\n") == "OK\n" + hall_pieces([1])
  expect send("reader", "GOT {checksum_of(long_hall)} 1\n") == "OK\n" + lost(long_hall)
}

test "a mended file reaches a reader who stays connected, after their next accepted choice" {
  with_server(() => {
    lose_last_piece_of_hall()
    expect put("ann", "hall.png", long_hall) == "OK\n"
    expect send("reader", "CHOOSE 5\n") == "ERR not_open\n"
    expect after_first_line(send("reader", "CHOOSE 0\n")) == pieces(["garden.png"])
    expect send("reader", got("garden.png")) == "OK\n" + hall_pieces([2])
    expect send("reader", "GOT {checksum_of(long_hall)} 2\n") == "OK\n"
  })
}

test "nothing but a choice brings a mended file to a reader who stays connected" {
  with_server(() => {
    publish_small_manor()
    damage_file(long_hall, long_hall.replace("c", "d"))
    _ = begin_reading("reader")
    expect send("reader", "WINDOW 8\n") == "OK\n" + hall_pieces([0, 1]) + lost(long_hall)

    expect put("ann", "hall.png", long_hall) == "OK\n"
    hall = checksum_of(long_hall)
    for command in ["BAD {hall} 2\n", "NEED {hall} 2\n", "WINDOW 9\n"] {
      expect send("reader", command) == "OK\n"
    }

    reply = send("reader", "CHOOSE 0\n")
    expect reply.starts_with("SCENE ") and after_first_line(reply) == pieces(["garden.png"])
    expect send("reader", got("garden.png")) == "OK\n" + hall_pieces([2])
  })
}

test "a file that's still damaged is LOST once more after each choice" {
  with_server(() => {
    lose_last_piece_of_hall()
    expect send("reader", "CHOOSE 5\n") == "ERR not_open\n"
    expect after_first_line(send("reader", "CHOOSE 0\n")) == pieces(["garden.png"])
    expect send("reader", got("garden.png")) == "OK\n" + lost(long_hall)
    expect after_first_line(send("reader", "CHOOSE 0\n")) == lost(long_hall)
    expect send("reader", "") == ""
  })
}

// ## Drawn accidents, while authors upload the same few contents again

type Author = ann | bob
type Picture = hall | garden  // A picture's contents are its name.
type Slot = one | two | three

// Most steps are Ann's and about the hall, so that they bear on each other.
type Subject = usual | common | frequent | other_picture | other_author

fn Subject.author(self) -> Author {
  if self is :other_author { :bob } else { :ann }
}

fn Subject.picture(self) -> Picture {
  if self is :other_picture { :garden } else { :hall }
}

type Step =
  | put(Subject, Slot)
  | put_and_publish(Subject, Slot)
  | put_and_remove(Subject, Slot)
  | put_corrupt(Subject, Slot)
  | spoil_all(Subject, is_deleted: Bool)
  | spoil_one(u8, is_deleted: Bool)
  | sweep
  | lose_power

data Accepted { author: Author, picture: Picture, path: Text, is_published: Bool = false }
data Bookmark { author: Author, picture: Picture, token: Text }

data World {
  accepted: List<Accepted> = [],
  named: Map<(Author, Slot), Text> = Map(),  // The path of the file that has each name.
  sendable: Set<(Author, Picture)> = Set(),
  bookmarks: List<Bookmark> = [],  // There's one in each edition.
}

fn World.put(edit self, author: Author, picture: Picture, slot: Slot) {
  before = media_paths()
  expect put(author.name, slot.name, picture.name) == "OK\n"
  path = media_paths().first_where(other => not before.has(other)) else panic("no new file")
  @accepted.push(Accepted { author, picture, path })
  @named[(author, slot)] = path
  @sendable.add((author, picture))
}

fn World.put_and_publish(edit self, author: Author, picture: Picture, slot: Slot) {
  @put(author, picture, slot)
  @accepted[@accepted.size - 1].is_published = true
  story = `{"title": "T", "scenes": [{"name": "s", "files": ["F"]}]}`.replace("F", slot.name)
  number = 1 + @bookmarks.count(bookmark => bookmark.author == author)
  expect publish(author.name, author.name, story) == "OK {number}\n"

  token = begin_reading("reader", author.name)
  close("reader")
  @bookmarks.push(Bookmark { author, picture, token })
}

// Only this takes a picture from its readers, and only if the author has no good copy left.
fn World.spoil(edit self, victim: Accepted, is_deleted: Bool) {
  if scenarios.read_file(victim.path) is none { return }
  if is_deleted {
    scenarios.remove_file(victim.path)
  } else {
    scenarios.write_file(victim.path, "smudge")
  }

  has_good_copy = @accepted.any(file => {
    file.author == victim.author and scenarios.read_file(file.path) == victim.picture.name
  })

  if not has_good_copy { @sendable.swap_remove((victim.author, victim.picture)) }
}

// Mending keeps no file that would otherwise have been freed.
fn World.sweep(self) {
  move_clock(1h)
  wait(11m, jumps: 2)
  sign_in_again(["ann", "bob"])
  needed = @named.values() + @accepted.filter(file => file.is_published).map(file => file.path)
  expect media_paths().filter(path => not needed.has(path)) == []
}

fn World.expect_deliveries(self) {
  for bookmark in @bookmarks {
    Bookmark { author, picture, token } = bookmark
    expected = if @sendable.has((author, picture)) {
      pieces([picture.name])
    } else {
      lost(picture.name)
    }

    expect send("reader", "RESUME {token}\nWINDOW 1\n").cut_text("]}\nOK\n").1 == expected
    close("reader")
  }
}

test "an edition can send whatever its author has uploaded since it was spoiled" (
  steps: [Step; 12],
) {
  with_server(() => {
    var world = World {}
    for author in Author.all { sign_in(author.name) }
    world.put_and_publish(:ann, :hall, :one)
    for step in steps[..] + [Step.sweep] {
      match step {
        :put(subject, slot) => world.put(subject.author(), subject.picture(), slot)
        :put_and_publish(subject, slot) =>
          world.put_and_publish(subject.author(), subject.picture(), slot)
        :put_and_remove(subject, slot) => {
          world.put(subject.author(), subject.picture(), slot)
          expect send(subject.author().name, "REMOVE {slot.name}\n") == "OK\n"
          world.named.swap_remove((subject.author(), slot))
        }
        :put_corrupt(subject, slot) => {
          body = subject.picture().name
          expect send(
            subject.author().name,
            "PUT {slot.name} {body.size} {checksum_of("?")}\n{body}",
          ) == "ERR corrupt\n"
        }
        :spoil_all(subject, is_deleted) => for file in copy world.accepted {
          if file.author == subject.author() and file.picture == subject.picture() {
            world.spoil(file, is_deleted)
          }
        }
        :spoil_one(n, is_deleted) =>
          world.spoil(world.accepted[n % world.accepted.size], is_deleted)
        :sweep => world.sweep()
        :lose_power => {
          power_loss()
          start([])
          sign_in_again(["ann", "bob"])
        }
      }

      world.expect_deliveries()
    }
  })
}

// ## Damage anywhere

type Index = Int where 0 <= it <= 3
type Spot = first | middle | last
type Harm = change(Index, Spot) | cut(Index, Spot) | swap(Index, Index) | add_byte

fn offset_of(index: Index, spot: Spot, size: Size) -> Size {
  within = match spot {
    :first => 0
    :middle => 30_000
    :last => 65_535
  }

  min(65_536 * index + within, size - 1)
}

fn Harm.done_to(self, contents: Str) -> List<u8> {
  var bytes = copy contents.bytes
  match self {
    :change(index, spot) => bytes[offset_of(index, spot, bytes.size)] = '?'
    :cut(index, spot) => bytes.truncate(offset_of(index, spot, bytes.size))
    :swap(one, other) =>
      bytes.swap(offset_of(one, :first, bytes.size), offset_of(other, :first, bytes.size))
    :add_byte => bytes.push('?')
  }

  bytes
}

const guess_story = `{"title": "T", "scenes": [`
  + `{"name": "start", "choices": [{"label": "", "to": "s"}]}, {"name": "s", "files": ["one"]}]}`

test "wherever its copies are damaged, a file is sent as it was uploaded, or is LOST" (
  end: (Index, Spot),
  harms: (Harm, Harm?),
  is_guess: Bool,
) {
  with_server(() => {
    size = offset_of(end.0, end.1, 4 << 16) + 1
    contents = ["a", "b", "c", "d"].map(letter => letter.repeat(65_536)).join("").first_bytes(size)
    copies = [harms.0.done_to(contents)][..] + [harms.1].filter_map(harm => harm?.done_to(contents))

    sign_in("ann")
    for at in 0..copies.size { expect put("ann", Slot.all[at].name, contents) == "OK\n" }
    expect publish("ann", "s", guess_story) == "OK 1\n"
    for at, path in media_paths() { scenarios.write_file(path, copies[at]) }

    var expected = "OK\n"
    for index, good in contents.bytes.chunks(65_536).list() {
      from = 65_536 * index
      if not copies.any(bytes => bytes.slice(from, from + good.size) == good) {
        expected += lost(contents)
        break
      }

      expected += piece(contents, index)
    }

    _ = send("reader", if is_guess { "READ s\n" } else { "READ s\nCHOOSE 0\n" })
    expect send("reader", "WINDOW 8\n") == expected
  })
}
