// Drawn accidents befall the real server's files, while authors upload the same few contents again.
import server/scenarios { close, move_clock, power_loss, start, wait }
import ../testing/clients {
  begin_reading, checksum_of, lost, piece, pieces, publish, put, send, sign_in, sign_in_again,
  with_server,
}
import ../testing/disks { media_paths }

with scenarios

type Author = ann | bob
type Picture = hall | garden  // A picture's contents are its name.
type Slot = one | two | three

// Most steps are Ann's and about the hall, so that they bear on each other.
type Subject = usual | common | frequent | other_picture | other_author

fn Subject.author(self) -> Author {
  if self is :other_author { :bob } else { :ann }
}

fn Subject.picture(self) -> Picture {
  if self is :other_picture { :garden } else { :hall }
}

type Step =
  | put(Subject, Slot)
  | put_and_publish(Subject, Slot)
  | put_and_remove(Subject, Slot)
  | put_corrupt(Subject, Slot)
  | spoil_all(Subject, is_deleted: Bool)
  | spoil_one(u8, is_deleted: Bool)
  | sweep
  | lose_power

data Accepted { author: Author, picture: Picture, path: Text, is_published: Bool = false }
data Bookmark { author: Author, picture: Picture, token: Text }

data World {
  accepted: List<Accepted> = [],
  named: Map<(Author, Slot), Text> = Map(),  // The path of the file that has each name.
  sendable: Set<(Author, Picture)> = Set(),
  bookmarks: List<Bookmark> = [],  // There's one in each edition.
}

fn World.put(edit self, author: Author, picture: Picture, slot: Slot) {
  before = media_paths()
  expect put(author.name, slot.name, picture.name) == "OK\n"
  path = media_paths().first_where(other => not before.has(other)) else panic("no new file")
  @accepted.push(Accepted { author, picture, path })
  @named[(author, slot)] = path
  @sendable.add((author, picture))
}

fn World.put_and_publish(edit self, author: Author, picture: Picture, slot: Slot) {
  @put(author, picture, slot)
  @accepted[@accepted.size - 1].is_published = true
  story = `{"title": "T", "scenes": [{"name": "s", "files": ["F"]}]}`.replace("F", slot.name)
  number = 1 + @bookmarks.count(bookmark => bookmark.author == author)
  expect publish(author.name, author.name, story) == "OK {number}\n"

  token = begin_reading("reader", author.name)
  close("reader")
  @bookmarks.push(Bookmark { author, picture, token })
}

// Only this takes a picture from its readers, and only if the author has no good copy left.
fn World.spoil(edit self, victim: Accepted, is_deleted: Bool) {
  if scenarios.read_file(victim.path) is none { return }
  if is_deleted {
    scenarios.remove_file(victim.path)
  } else {
    scenarios.write_file(victim.path, "smudge")
  }

  has_good_copy = @accepted.any(file => {
    file.author == victim.author and scenarios.read_file(file.path) == victim.picture.name
  })

  if not has_good_copy { @sendable.swap_remove((victim.author, victim.picture)) }
}

// Mending keeps no file that would otherwise have been freed.
fn World.sweep(self) {
  move_clock(1h)
  wait(11m, jumps: 2)
  sign_in_again(["ann", "bob"])
  needed = @named.values() + @accepted.filter(file => file.is_published).map(file => file.path)
  expect media_paths().filter(path => not needed.has(path)) == []
}

fn World.expect_deliveries(self) {
  for bookmark in @bookmarks {
    Bookmark { author, picture, token } = bookmark
    expected = if @sendable.has((author, picture)) {
      pieces([picture.name])
    } else {
      lost(picture.name)
    }

    expect send("reader", "RESUME {token}\nWINDOW 1\n").cut_text("]}\nOK\n").1 == expected
    close("reader")
  }
}

test "an edition can send whatever its author has uploaded since it was spoiled" (
  steps: [Step; 12],
) {
  with_server(() => {
    var world = World {}
    for author in Author.all { sign_in(author.name) }
    world.put_and_publish(:ann, :hall, :one)
    for step in steps[..] + [Step.sweep] {
      match step {
        :put(subject, slot) => world.put(subject.author(), subject.picture(), slot)
        :put_and_publish(subject, slot) =>
          world.put_and_publish(subject.author(), subject.picture(), slot)
        :put_and_remove(subject, slot) => {
          world.put(subject.author(), subject.picture(), slot)
          expect send(subject.author().name, "REMOVE {slot.name}\n") == "OK\n"
          world.named.swap_remove((subject.author(), slot))
        }
        :put_corrupt(subject, slot) => {
          body = subject.picture().name
          expect send(
            subject.author().name,
            "PUT {slot.name} {body.size} {checksum_of("?")}\n{body}",
          ) == "ERR corrupt\n"
        }
        :spoil_all(subject, is_deleted) => for file in copy world.accepted {
          if file.author == subject.author() and file.picture == subject.picture() {
            world.spoil(file, is_deleted)
          }
        }
        :spoil_one(n, is_deleted) =>
          world.spoil(world.accepted[n % world.accepted.size], is_deleted)
        :sweep => world.sweep()
        :lose_power => {
          power_loss()
          start([])
          sign_in_again(["ann", "bob"])
        }
      }

      world.expect_deliveries()
    }
  })
}

// ## Damage anywhere

type Index = Int where 0 <= it <= 3
type Spot = first | middle | last
type Harm = change(Index, Spot) | cut(Index, Spot) | swap(Index, Index) | add_byte

fn offset_of(index: Index, spot: Spot, size: Size) -> Size {
  within = match spot {
    :first => 0
    :middle => 30_000
    :last => 65_535
  }

  min(65_536 * index + within, size - 1)
}

fn Harm.done_to(self, contents: Str) -> List<u8> {
  var bytes = copy contents.bytes
  match self {
    :change(index, spot) => bytes[offset_of(index, spot, bytes.size)] = '?'
    :cut(index, spot) => bytes.truncate(offset_of(index, spot, bytes.size))
    :swap(one, other) =>
      bytes.swap(offset_of(one, :first, bytes.size), offset_of(other, :first, bytes.size))
    :add_byte => bytes.push('?')
  }

  bytes
}

const guess_story = `{"title": "T", "scenes": [`
  + `{"name": "start", "choices": [{"label": "", "to": "s"}]}, {"name": "s", "files": ["one"]}]}`

test "wherever its copies are damaged, a file is sent as it was uploaded, or is LOST" (
  end: (Index, Spot),
  harms: (Harm, Harm?),
  is_guess: Bool,
) {
  with_server(() => {
    size = offset_of(end.0, end.1, 4 << 16) + 1
    contents = ["a", "b", "c", "d"].map(letter => letter.repeat(65_536)).join("").first_bytes(size)
    copies = [harms.0.done_to(contents)][..] + [harms.1].filter_map(harm => harm?.done_to(contents))

    sign_in("ann")
    for at in 0..copies.size { expect put("ann", Slot.all[at].name, contents) == "OK\n" }
    expect publish("ann", "s", guess_story) == "OK 1\n"
    for at, path in media_paths() { scenarios.write_file(path, copies[at]) }

    var expected = "OK\n"
    for index, good in contents.bytes.chunks(65_536).list() {
      from = 65_536 * index
      if not copies.any(bytes => bytes.slice(from, from + good.size) == good) {
        expected += lost(contents)
        break
      }

      expected += piece(contents, index)
    }

    _ = send("reader", if is_guess { "READ s\n" } else { "READ s\nCHOOSE 0\n" })
    expect send("reader", "WINDOW 8\n") == expected
  })
}
