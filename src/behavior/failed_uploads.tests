// An upload that fails takes no disk, and deleting it costs no other file.
import tasks
import server/scenarios { close, kill, power_loss, send_sigterm, set_disk_fault, start, wait }
import ../testing/clients {
  after_first_line, checksum_of, expect_last_words, hall_pieces, long_hall, pieces, publish_manor,
  publish_small_manor, put, send, sign_in, with_server,
}
import ../testing/disks {
  bytes_of_media, copies_of, is_on_disk, leave_room_for, set_denied, sweep_after,
}

with scenarios

fn listed_files() -> Text {
  listing = send("lister", "AUTHOR ann-0123456789abcdef\nFILES\n")
  close("lister")
  after_first_line(listing)
}

test "a failed upload's bytes go at once, and it counts against the quota for an hour" {
  with_server(() => {
    sign_in("ann")
    expect send("ann", "PUT a 7 {checksum_of("perfect")}\ngarbled") == "ERR corrupt\n"
    expect not is_on_disk("garbled")

    // With that one, these leave room for less than one more of the largest files.
    largest = "AUTHOR ann-0123456789abcdef\nPUT a {256 << 20} {checksum_of("a")}\n"
    for _ in 0..63 {
      expect send("cut", largest) == "OK\n"
      close("cut")
    }

    sweep_after(40m)
    expect_last_words("early", largest, "OK\nERR quota\n")
    sweep_after(10m)
    expect send("late", largest) == "OK\n"
  })
}

// ## A full disk

test "an upload to a full disk is refused" {
  with_server(() => {
    sign_in("ann")
    set_disk_fault(:full)
    expect_last_words("ann", "PUT a 1 {checksum_of("a")}\na", "ERR down\n")
  })
}

test "an upload that doesn't fit on the disk doesn't shut readers out" {
  with_server(() => {
    publish_manor()
    leave_room_for(200_000)
    expect put("ann", "film", "f".repeat(400_000)) == "ERR down\n"
    expect send("reader", "READ manor\nWINDOW 1\n").ends_with(pieces(["hall.png"]))
  })
}

table Mishap | free: Int | claimed: Str | sent: Size | reply: Str {
  unsaved    | 400_200   | "f"          | 400_000    | "ERR down\n"
  corrupt    | 400_200   | "g"          | 400_000    | "ERR corrupt\n"
  cut        | 393_416   | "f"          | 393_216    | ""
}

test "an upload that fails as it fills the disk doesn't shut readers out" {
  mishap = each(Mishap.all)
  with_server(() => {
    publish_small_manor()
    _ = send("reader", "READ manor\n")
    stored = bytes_of_media()

    leave_room_for(mishap.free)
    header = "PUT film 400000 {checksum_of(mishap.claimed.repeat(400_000))}\n"
    expect send("ann", header + "f".repeat(mishap.sent)) == mishap.reply
    if mishap is :cut {
      close("ann")
      wait(10ms)
    }

    expect bytes_of_media() == stored
    expect send("reader", "WINDOW 1\n") == "OK\n" + hall_pieces([0])
    expect send("newcomer", "READ manor\n").starts_with("OK ")

    pictures = "OK 2\ngarden.png 10 {checksum_of("garden.png")}\n"
      + "hall.png 131073 {checksum_of(long_hall)}\n"
    expect listed_files() == pictures
    power_loss()
    start([])
    expect listed_files() == pictures and bytes_of_media() == stored
  })
}

test "an upload that fills the disk as the server crashes doesn't shut readers out" {
  with_server(() => {
    publish_small_manor()
    leave_room_for(393_416)
    expect send("ann", "PUT film 400000 {checksum_of("?")}\n" + "f".repeat(393_216)) == ""
    kill()
    start([])
    expect send("reader", "READ manor\nWINDOW 1\n").ends_with(hall_pieces([0]))
  })
}

const block = 10_000
type Blocks = Int where 1 <= it <= 15

test "as the disk runs out, only the uploads that were accepted take up room" (
  room: Blocks,
  sizes: [Blocks; 3],
) {
  with_server(() => {
    sign_in("ann")
    expect put("ann", "first", "x".repeat(block)) == "OK\n"  // This creates the store.
    leave_room_for(block * room + block / 2)                 // The half is for the store's journal.

    var accepted = 0
    for name, size in sizes {
      fits = accepted + size <= room
      reply = put("ann", "{name}", "x".repeat(block * size))
      expect reply == if fits { "OK\n" } else { "ERR down\n" }
      if fits { accepted += size } else { sign_in("ann") }
      expect bytes_of_media() == block * (1 + accepted)
    }
  })
}

// ## Any failure

type Ending = finished | corrupt | closed | silent | killed | shut_down
type Spare = Int where 0 <= it <= 9
type Syncs = Int where 0 <= it <= 4

// A sync that's said to have failed may have reached the disk all the same.
type Trouble = healthy | nearly_full(hundreds: Spare) | failing(after: Syncs, reach_disk: Bool)

const film = "f".repeat(65_536) + "ilm"

fn set_trouble(trouble: Trouble) {
  set_disk_fault(
    if trouble is :failing(after, _) { :error_after(after) } else { :ok },
    optional: true,
  )
  scenarios.main_host().edit_disk(disk => {
    disk.free_bytes = if trouble is :nearly_full(spare) { film.size + 100 * spare } else { 1 << 30 }
    disk.false_sync_failures = if trouble is :failing(_, true) { 1 } else { 0 }
  })
}

// Returns the reply.
fn upload_film(name: Str, ending: Ending) -> Text {
  body = match ending {
    :finished => film[..]
    :corrupt => film.replace("m", "n")
    :closed | :silent | :killed | :shut_down => film[..film.size - 1]
  }

  reply = send("ann", "PUT {name} {film.size} {checksum_of(film)}\n{body}")
  match ending {
    :finished | :corrupt => {}
    :closed => close("ann")
    :silent => wait(61s)
    :killed => kill()
    :shut_down => send_sigterm()
  }

  wait(10ms)
  reply
}

type Outage = spared | crash | power_cut

// Ends the trouble, after the outage.
fn recover(outage: Outage) {
  match outage {
    :spared => {}
    :crash => if scenarios.program_is_running() { kill() }
    :power_cut => power_loss()
  }

  set_trouble(:healthy)
  if not scenarios.program_is_running() { start([]) }
  wait(2s)
}

// `stored` is what the disk held before, all of which the manor uses.
fn expect_only_saved_bytes(stored: Int, was_accepted: Bool) {
  is_listed = listed_files().contains(checksum_of(film))
  expect is_listed or not was_accepted
  expect bytes_of_media() == stored + if is_listed { film.size } else { 0 }
  expect copies_of(film).size == if is_listed { 1 } else { 0 }
  expect copies_of(long_hall).size == 1
}

test "however an upload ends, the disk has its bytes just if it was saved" (
  trouble: Trouble,
  replaces_hall: Bool,
  outage: Outage,
) {
  ending = each(Ending.all)
  with_server(() => {
    publish_small_manor()
    stored = bytes_of_media()

    set_trouble(trouble)
    was_accepted = upload_film(if replaces_hall { "hall.png" } else { "film" }, ending) == "OK\n"
    is_in_doubt = ending is :finished and trouble is :failing(_, _)
    if not was_accepted and not is_in_doubt and ending is not :killed {
      expect bytes_of_media() == stored
    }

    wait(3s)
    recover(outage)
    expect_only_saved_bytes(stored, was_accepted)

    power_loss()
    start([])
    expect_only_saved_bytes(stored, was_accepted)
  })
}

test "whatever fails, an upload's bytes soon go, unless it was saved" {
  with_server(() => {
    publish_small_manor()
    stored = bytes_of_media()
    was_accepted = simulate(() => put("ann", "hall.png", film)) == "OK\n"

    close("ann")
    wait(2s)
    expect_only_saved_bytes(stored, was_accepted)
    power_loss()
    start([])
    expect_only_saved_bytes(stored, was_accepted)
  })
}

test "one upload's failure costs nothing of others that are arriving, even under the same name" {
  with_server(() => {
    publish_small_manor()
    stored = bytes_of_media()
    begun =
      "AUTHOR ann-0123456789abcdef\nPUT film {film.size} {checksum_of(film)}\n{film[..65_537]}"
    for connection in ["good", "garbled", "cut"] { expect send(connection, begun) == "OK\n" }

    close("cut")
    replies = simulate(only: [], () => {
      tasks.map([("good", "lm"), ("garbled", "??")], ((connection, rest)) => send(connection, rest))
    })

    expect replies == ["OK\n", "ERR corrupt\n"]
    wait(2s)
    expect_only_saved_bytes(stored, was_accepted: true)
  })
}

test "an upload that may have been saved keeps its bytes until that's known" {
  outage = each(Outage.all)
  with_server(() => {
    publish_small_manor()
    stored = bytes_of_media()
    set_trouble(:failing(after: 3, reach_disk: true))  // The fourth sync is the one that names it.
    expect upload_film("film", :finished) == "ERR down\n"
    wait(5s)
    expect copies_of(film).size == 1

    // The store takes the change back once the disk works, unless the power is cut first.
    recover(outage)
    expect copies_of(film).size == if outage is :power_cut { 1 } else { 0 }

    power_loss()
    start([])
    expect_only_saved_bytes(stored, was_accepted: outage is :power_cut)
  })
}

test "bytes that can't be deleted at first go once they can, and hold up no others" {
  with_server(() => {
    publish_small_manor()
    stored = bytes_of_media()
    expect send("ann", "PUT film {film.size + 1} {checksum_of(film)}\n{film[..65_536]}") == ""
    stuck = copies_of(film[..65_536])
    set_denied(stuck)
    close("ann")

    sign_in("ann")
    set_trouble(:failing(after: 3, reach_disk: false))
    expect upload_film("film", :finished) == "ERR down\n"
    set_trouble(:healthy)
    wait(2s)
    expect bytes_of_media() == stored + 65_536

    set_denied([])
    wait(2s)
    expect bytes_of_media() == stored
  })
}
