// Drawn authors publish over each other while readers come and go and sweeps run, and the real
// server is compared with plain lists.
import server/scenarios { count_files_containing, move_clock, power_loss, start, wait }
import ../testing/clients {
  pieces, publish, put, send, sign_in, sign_in_again, token_in, with_server,
}
import ../testing/disks { bytes_of_media, leave_room_for }
import ../testing/reports { parse_report }

with scenarios

type Author = ann | bob
type Title = man | manor  // One name begins the other, as keys in a table might.
type Slot = picture | voice

type Step =
  | revise(Author, Title, Slot)
  | read(Title)
  | resume(u8)
  | publish(Author, Title)
  | put(Author, Slot)
  | remove(Author)
  | sweep(is_much_later: Bool)
  | lose_power

const two_file_story = `{"title": "T", "scenes": [{"name": "s", "files": ["picture", "voice"]}]}`

data Book { title: Title, number: Int, author: Author, contents: List<Text>, waits: Int = 0 }
data Bookmark { token: Text, book: Size, idle_days: Int = 0 }

data World {
  uploads: List<Text> = [],
  named: Map<(Author, Slot), Text> = Map(),
  books: List<Book> = [],
  swept_books: List<Size> = [],
  bookmarks: List<Bookmark> = [],
  reader: Text = "reader",  // The name of the latest reader's connection.
}

fn World.latest(self, title: Title) -> Size? { @books.find_last_where(book => book.title == title) }

fn World.put(edit self, author: Author, slot: Slot) {
  contents = "upload {@uploads.size}."
  expect put(author.name, slot.name, contents) == "OK\n"
  @uploads.push(contents)
  @named[(author, slot)] = contents
}

fn World.publish(edit self, author: Author, title: Title) {
  reply = publish(author.name, title.name, two_file_story)
  contents = Slot.all.filter_map(slot => @named.get((author, slot)).map(text => copy text))
  earlier = @books.filter(book => book.title == title)
  if contents.size < 2 {
    expect reply == "ERR invalid in scene s, voice hasn't been uploaded\n"
  } else if earlier.any(book => book.author != author) {
    expect reply == "ERR not_yours\n"
  } else {
    expect reply == "OK {earlier.size + 1}\n"
    @books.push(Book { title, number: earlier.size + 1, author, contents })
  }
}

// The reader confirms nothing, so each visit needs both files again, and counts as a wait.
fn World.visit(edit self, at: Size) {
  expect send(@reader, "WINDOW 2\n") == "OK\n" + pieces(@books[at].contents.map(text => text[..]))
  expect send(@reader, "WINDOW 0\n") == "OK\n"
  @books[at].waits += 1
}

fn World.read(edit self, title: Title) {
  @reader += "+"
  reply = send(@reader, "READ {title.name}\n")
  expect (reply == "ERR missing\n") == (@latest(title) is none)

  book = @latest(title) else return
  @bookmarks.push(Bookmark { token: token_in(reply), book })
  @visit(book)
}

fn World.resume(edit self, at: Size) {
  @reader += "+"
  is_gone = @bookmarks[at].idle_days > 90
  expect (send(@reader, "RESUME {@bookmarks[at].token}\n") == "ERR missing\n") == is_gone
  if is_gone { return }

  @bookmarks[at].idle_days = 0
  @visit(@bookmarks[at].book)
}

fn World.sweep(edit self, days: Int) {
  move_clock(24h * days)
  wait(11m, jumps: 2)
  sign_in_again(["ann", "bob"])

  for edit bookmark in @bookmarks { bookmark.idle_days += days }

  var needed = @named.values()
  for at, book in @books {
    is_read = @bookmarks.any(bookmark => bookmark.book == at and bookmark.idle_days <= 90)
    if is_read or @latest(book.title) == at {
      needed += book.contents
    } else {
      @swept_books.push(at)
    }
  }

  expect @uploads.filter(contents => count_files_containing(contents) > 0)
    == @uploads.filter(contents => needed.has(contents))
}

fn World.expect_reports(self) {
  for at, book in @books {
    for asker in Author.all {
      reply = send(asker.name, "WAITS {book.title.name} {book.number}\n")
      if asker != book.author {
        expect reply == "ERR not_yours\n"
      } else if @swept_books.has(at) {
        expect reply == "ERR missing\n"
      } else {
        expect parse_report(reply).sum(line => line.waits) == book.waits
      }

      if @latest(book.title) == at {
        expect send(asker.name, "WAITS {book.title.name}\n") == reply
        for absent in [0, book.number + 1] {
          expect send(asker.name, "WAITS {book.title.name} {absent}\n")
            == if asker == book.author { "ERR missing\n" } else { "ERR not_yours\n" }
        }
      }
    }
  }
}

test "a story stays its author's, and a sweep keeps just what's still needed" (steps: [Step; 24]) {
  with_server(() => {
    var world = World {}
    for author in Author.all {
      sign_in(author.name)
      for slot in Slot.all { world.put(author, slot) }
    }

    for step in steps {
      match step {
        :revise(author, title, slot) => {
          world.put(author, slot)
          world.publish(author, title)
        }
        :read(title) => world.read(title)
        :resume(n) => if not world.bookmarks.is_empty() { world.resume(n % world.bookmarks.size) }
        :publish(author, title) => world.publish(author, title)
        :put(author, slot) => world.put(author, slot)
        :remove(author) => {
          was_there = world.named.swap_remove((author, :voice)) is not none
          expect send(author.name, "REMOVE voice\n")
            == if was_there { "OK\n" } else { "ERR missing\n" }
        }
        :sweep(is_much_later) => world.sweep(if is_much_later { 50 } else { 0 })
        :lose_power => {
          power_loss()
          start([])
          sign_in_again(["ann", "bob"])
        }
      }
    }

    world.expect_reports()
    world.sweep(50)
    for at in 0..world.bookmarks.size { world.resume(at) }
    world.expect_reports()
  })
}

const block = 10_000
type Blocks = Int where 1 <= it <= 15

test "as the disk runs out, only the uploads that were accepted take up room" (
  room: Blocks,
  sizes: [Blocks; 3],
) {
  with_server(() => {
    sign_in("ann")
    expect put("ann", "first", "x".repeat(block)) == "OK\n"  // This creates the store.
    leave_room_for(block * room + block / 2)                 // The half is for the store's journal.

    var accepted = 0
    for name, size in sizes {
      fits = accepted + size <= room
      reply = put("ann", "{name}", "x".repeat(block * size))
      expect reply == if fits { "OK\n" } else { "ERR down\n" }
      if fits { accepted += size } else { sign_in("ann") }
      expect bytes_of_media() == block * (1 + accepted)
    }
  })
}
