// A sweep frees the editions and files that nobody can use any more, and no others. expiry.tests
// has when it takes a reading, and mending.tests has what it does with a file that mended another.
import tasks
import server/scenarios {
  checkpoint, close, count_files_containing, move_clock, power_loss, set_disk_fault, start, wait,
  write_bytes,
}
import ../testing/clients {
  begin_reading, checksum_of, pieces, publish, publish_manor, put, send, sign_in, sign_in_again,
  token_in, with_server,
}
import ../testing/disks { is_on_disk, leave_room_for, sweep_after }
import ../testing/reports { parse_report }
import ../testing/samples

with scenarios

test "a replaced file is kept for just as long as someone may be reading its edition" {
  with_server(() => {
    publish_manor()
    expect put("ann", "hall.png", "first draft") == "OK\n"
    expect publish("ann", "manor", samples.manor) == "OK 2\n"
    token = begin_reading("reader")
    expect put("ann", "hall.png", "second draft") == "OK\n"
    expect publish("ann", "manor", samples.manor) == "OK 3\n"
    expect send("ann", "REMOVE hall.png\n") == "OK\n"

    sweep_after(24h * 89)
    expect send("ann", "WAITS manor 1\n") == "ERR missing\n"
    expect send("back", "RESUME {token}\nWINDOW 1\n").ends_with(pieces(["first draft"]))
    sweep_after(24h * 89)
    expect is_on_disk("first draft")

    sweep_after(24h)
    expect not is_on_disk("first draft")
    expect send("late", "RESUME {token}\n") == "ERR missing\n"
    expect send("new", "READ manor\nWINDOW 1\n").ends_with(pieces(["second draft"]))
  })
}

test "an upload that's still arriving isn't swept away" {
  with_server(() => {
    sign_in("ann")
    wait(9m + 50s)
    expect send("ann", "PUT a 7 {checksum_of("picture")}\npic") == ""
    wait(20s)
    expect send("ann", "ture") == "OK\n"
    expect publish("ann", "s", samples.one_file_story) == "OK 1\n"
    expect send("reader", "READ s\nWINDOW 1\n").ends_with(pieces(["picture"]))
  })
}

test "a story that's published while its file is removed and swept is whole, or is refused" {
  with_server(() => {
    sweep_at = checkpoint().at + 10m.ms()
    for connection in ["ann", "other"] { _ = send(connection, "AUTHOR ann-0123456789abcdef\n") }
    expect put("ann", "a", "picture") == "OK\n"
    wait(Duration.from_ms(sweep_at - checkpoint().at) - each(0s, 500ms, 1500ms))

    set_disk_fault(:slow(1s))
    requests = [
      ("ann", "PUBLISH s {samples.one_file_story.size}\n{samples.one_file_story}"),
      ("other", "REMOVE a\n"),
    ]
    replies = simulate(only: [], () => tasks.map(requests, ((connection, request)) => {
      write_bytes(connection, request, 10s).bytes().utf8_lossy()
    }))

    set_disk_fault(:ok)
    wait(10s)
    expect replies[1] == "OK\n"
    sent = send("reader", "READ s\nWINDOW 1\n")
    if replies[0] == "OK 1\n" {
      expect sent.ends_with(pieces(["picture"]))
    } else {
      expect replies[0] is "ERR missing\n" | "ERR invalid in scene s, a hasn't been uploaded\n"
      expect sent == "ERR missing\n"
    }
  })
}

// ## A full disk

test "an author can remove a file to make room on a full disk" {
  with_server(() => {
    publish_manor()
    expect put("ann", "film", "f".repeat(400_000)) == "OK\n"
    leave_room_for(0)
    expect send("early", "READ manor\n") == "ERR down\n"

    expect send("ann", "REMOVE film\n") == "OK\n"
    wait(11m)
    expect send("late", "READ manor\nWINDOW 1\n").ends_with(pieces(["hall.png"]))
  })
}

test "the server starts and sweeps on a full disk, though it has readings to count" {
  with_server(() => {
    publish_manor()
    expect put("ann", "film", "f".repeat(400_000)) == "OK\n"
    expect send("ann", "REMOVE film\n") == "OK\n"
    stale = begin_reading("stale")
    move_clock(48h)
    for _ in 0..101 {
      _ = begin_reading("reader")
      close("reader")
    }

    leave_room_for(0)
    start([])
    expect send("reader", "STORIES\n") == "OK 1\nmanor \"The Manor\"\n"
    sweep_after(24h * 89)
    expect send("back", "RESUME {stale}\n") == "ERR missing\n"
    expect send("late", "READ manor\nWINDOW 1\n").ends_with(pieces(["hall.png"]))
  })
}

// ## Drawn authors publish over each other, while readers come and go and sweeps run

type Author = ann | bob
type Title = man | manor  // One name begins the other, as keys in a table might.
type Slot = picture | voice

type Step =
  | revise(Author, Title, Slot)
  | read(Title)
  | resume(u8)
  | publish(Author, Title)
  | put(Author, Slot)
  | remove(Author)
  | sweep(is_much_later: Bool)
  | lose_power

const two_file_story = `{"title": "T", "scenes": [{"name": "s", "files": ["picture", "voice"]}]}`

data Book { title: Title, number: Int, author: Author, contents: List<Text>, waits: Int = 0 }
data Bookmark { token: Text, book: Size, idle_days: Int = 0 }

data World {
  uploads: List<Text> = [],
  named: Map<(Author, Slot), Text> = Map(),
  books: List<Book> = [],
  swept_books: List<Size> = [],
  bookmarks: List<Bookmark> = [],
  reader: Text = "reader",  // The name of the latest reader's connection.
}

fn World.latest(self, title: Title) -> Size? { @books.find_last_where(book => book.title == title) }

fn World.put(edit self, author: Author, slot: Slot) {
  contents = "upload {@uploads.size}."
  expect put(author.name, slot.name, contents) == "OK\n"
  @uploads.push(contents)
  @named[(author, slot)] = contents
}

fn World.publish(edit self, author: Author, title: Title) {
  reply = publish(author.name, title.name, two_file_story)
  contents = Slot.all.filter_map(slot => @named.get((author, slot)).map(text => copy text))
  earlier = @books.filter(book => book.title == title)
  if contents.size < 2 {
    expect reply == "ERR invalid in scene s, voice hasn't been uploaded\n"
  } else if earlier.any(book => book.author != author) {
    expect reply == "ERR not_yours\n"
  } else {
    expect reply == "OK {earlier.size + 1}\n"
    @books.push(Book { title, number: earlier.size + 1, author, contents })
  }
}

// The reader confirms nothing, so each visit needs both files again, and counts as a wait.
fn World.visit(edit self, at: Size) {
  expect send(@reader, "WINDOW 2\n") == "OK\n" + pieces(@books[at].contents.map(text => text[..]))
  expect send(@reader, "WINDOW 0\n") == "OK\n"
  @books[at].waits += 1
}

fn World.read(edit self, title: Title) {
  @reader += "+"
  reply = send(@reader, "READ {title.name}\n")
  expect (reply == "ERR missing\n") == (@latest(title) is none)

  book = @latest(title) else return
  @bookmarks.push(Bookmark { token: token_in(reply), book })
  @visit(book)
}

fn World.resume(edit self, at: Size) {
  @reader += "+"
  is_gone = @bookmarks[at].idle_days > 90
  expect (send(@reader, "RESUME {@bookmarks[at].token}\n") == "ERR missing\n") == is_gone
  if is_gone { return }

  @bookmarks[at].idle_days = 0
  @visit(@bookmarks[at].book)
}

fn World.sweep(edit self, days: Int) {
  move_clock(24h * days)
  wait(11m, jumps: 2)
  sign_in_again(["ann", "bob"])

  for edit bookmark in @bookmarks { bookmark.idle_days += days }

  var needed = @named.values()
  for at, book in @books {
    is_read = @bookmarks.any(bookmark => bookmark.book == at and bookmark.idle_days <= 90)
    if is_read or @latest(book.title) == at {
      needed += book.contents
    } else {
      @swept_books.push(at)
    }
  }

  expect @uploads.filter(contents => count_files_containing(contents) > 0)
    == @uploads.filter(contents => needed.has(contents))
}

fn World.expect_reports(self) {
  for at, book in @books {
    for asker in Author.all {
      reply = send(asker.name, "WAITS {book.title.name} {book.number}\n")
      if asker != book.author {
        expect reply == "ERR not_yours\n"
      } else if @swept_books.has(at) {
        expect reply == "ERR missing\n"
      } else {
        expect parse_report(reply).sum(line => line.waits) == book.waits
      }

      if @latest(book.title) == at {
        expect send(asker.name, "WAITS {book.title.name}\n") == reply
        for absent in [0, book.number + 1] {
          expect send(asker.name, "WAITS {book.title.name} {absent}\n")
            == if asker == book.author { "ERR missing\n" } else { "ERR not_yours\n" }
        }
      }
    }
  }
}

test "a story stays its author's, and a sweep keeps just what's still needed" (steps: [Step; 24]) {
  with_server(() => {
    var world = World {}
    for author in Author.all {
      sign_in(author.name)
      for slot in Slot.all { world.put(author, slot) }
    }

    for step in steps {
      match step {
        :revise(author, title, slot) => {
          world.put(author, slot)
          world.publish(author, title)
        }
        :read(title) => world.read(title)
        :resume(n) => if not world.bookmarks.is_empty() { world.resume(n % world.bookmarks.size) }
        :publish(author, title) => world.publish(author, title)
        :put(author, slot) => world.put(author, slot)
        :remove(author) => {
          was_there = world.named.swap_remove((author, :voice)) is not none
          expect send(author.name, "REMOVE voice\n")
            == if was_there { "OK\n" } else { "ERR missing\n" }
        }
        :sweep(is_much_later) => world.sweep(if is_much_later { 50 } else { 0 })
        :lose_power => {
          power_loss()
          start([])
          sign_in_again(["ann", "bob"])
        }
      }
    }

    world.expect_reports()
    world.sweep(50)
    for at in 0..world.bookmarks.size { world.resume(at) }
    world.expect_reports()
  })
}
