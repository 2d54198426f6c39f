// When a reader is waiting, how that's counted, and who may see it. leads.tests has stalls, and
// updates.tests has what a move counts.
import server/scenarios {
  close, move_clock, power_loss, send_sigterm, set_disk_fault, start, wait, write_bytes,
}
import ../testing/clients {
  begin_reading, expect_last_words, got, publish, publish_manor, send, sign_in, sign_in_again,
  token_in, with_server,
}
import ../testing/disks { sweep_after }
import ../testing/reports { report_on, waits_in }
import ../testing/samples

with scenarios

test "an author sees where readers waited, the worst place first" {
  with_server(() => {
    publish_manor()
    for (reader, length) in [("slow", 5s), ("quick", 3s)] {
      _ = send(reader, "READ manor\nWINDOW 8\n")
      wait(1s)
      _ = send(reader, got("hall.png") + "CHOOSE 1\n" + got("music.ogg"))
      wait(length)
      _ = send(reader, got("cellar.png") + "CHOOSE 0\n")
    }

    // This reader has the hall already, and gets the cellar ahead of time.
    _ = send("ready", "READ manor\n" + got("hall.png") + "WINDOW 8\n")
    _ = send("ready", got("music.ogg") + got("cellar.png") + "CHOOSE 1\n")

    expect waits_in("manor", with_times: true) == [
      "hall, choice 1 > cellar: 3 arrivals, 2 waits, 0 abandoned, 0 stalls, 8s total, 5s longest",
      "opening > hall: 3 arrivals, 2 waits, 0 abandoned, 0 stalls, 2s total, 1s longest",
    ]
  })
}

test "a wait is abandoned if the reader chooses, pauses or leaves" {
  with_server(() => {
    publish_manor()
    _ = send("reader", "READ manor\nWINDOW 8\n")
    wait(4s)
    command = each("CHOOSE 2\n", "WINDOW 0\n", "")
    if command == "" { close("reader") } else { _ = send("reader", command) }
    wait(5s)
    expect waits_in("manor", with_times: true)
      == ["opening > hall: 1 arrivals, 1 waits, 1 abandoned, 0 stalls, 4s total, 4s longest"]
  })
}

test "a command that comes too late for its connection neither ends a wait nor begins one" {
  with_server(() => {
    publish_manor()
    token = begin_reading("old")
    _ = send("old", "WINDOW 8\n")
    wait(4s)

    // The command is read while the RESUME is still being saved.
    set_disk_fault(:slow(500ms))
    expect write_bytes("new", "RESUME {token}\n", 10ms).bytes() == ""
    expect send("old", each("CHOOSE 2\n", "WINDOW 0\n", got("hall.png"))) == "ERR moved\n"
    expect waits_in("manor", with_times: true)
      == ["opening > hall: 1 arrivals, 1 waits, 1 abandoned, 0 stalls, 4s total, 4s longest"]
  })
}

test "a wait on a dead connection ends when the reading is resumed" {
  with_server(() => {
    publish_manor()
    token = begin_reading("dead")
    _ = send("dead", "WINDOW 8\n")
    wait(4s)
    _ = send("new", "RESUME {token}\n")
    wait(2m)
    close("dead")
    expect waits_in("manor", with_times: true)
      == ["opening > hall: 1 arrivals, 1 waits, 1 abandoned, 0 stalls, 4s total, 4s longest"]
  })
}

test "a wait is counted once if its end is saved, but a shutdown cuts off the answer" {
  with_server(() => {
    publish_manor()
    _ = send("reader", "READ manor\nWINDOW 8\n")
    wait(4s)
    set_disk_fault(:slow(10s))
    expect write_bytes("reader", got("hall.png"), 10ms).bytes() == ""
    send_sigterm()
    set_disk_fault(:ok)
    start([])
    sign_in_again(["ann"])
    expect waits_in("manor", with_times: true)
      == ["opening > hall: 1 arrivals, 1 waits, 0 abandoned, 0 stalls, 4s total, 4s longest"]
  })
}

test "a reader who vanishes doesn't count as waiting until their connection ends" {
  with_server(() => {
    publish_manor()
    _ = send("reader", "READ manor\nWINDOW 8\n")
    wait(30m)
    send_sigterm()
    start([])
    sign_in_again(["ann"])
    expect waits_in("manor", with_times: true)
      == ["opening > hall: 1 arrivals, 1 waits, 1 abandoned, 0 stalls, 60s total, 60s longest"]
  })
}

test "setting the clock back doesn't make a wait negative" {
  with_server(() => {
    publish_manor()
    _ = send("reader", "READ manor\nWINDOW 8\n")
    wait(4s)
    _ = send("reader", "WINDOW 4\n")
    move_clock(-1h)
    close("reader")
    expect waits_in("manor", with_times: true)
      == ["opening > hall: 1 arrivals, 1 waits, 1 abandoned, 0 stalls, 4s total, 4s longest"]
  })
}

test "a refused command still shows that a waiting reader is there" {
  with_server(() => {
    publish_manor()
    _ = send("reader", "READ manor\nWINDOW 8\n")
    wait(30s)
    expect send("reader", "CHOOSE 0\n") == "ERR not_open\n"
    wait(2m)
    close("reader")
    expect waits_in("manor", with_times: true)
      == ["opening > hall: 1 arrivals, 1 waits, 1 abandoned, 0 stalls, 90s total, 90s longest"]
  })
}

// A build that saved version 1 of a Reading was killed as it wrote this. In the small manor, one
// reader had been stalled in the hall for 2 s, and one had waited in the garden for 3 s. A third
// had left during a stall of 0.2 s, which had been counted.
const old_journal: [u8] = embed "testdata/unfinished-waits.journal"

const old_tokens: [Str] = [
  "95437a9847364cd63c5c7de67707ee1f",
  "4fc760102875e3e6cc62b9c090295b7c",
  "2d53cddbb0ec8b3dd26747f9b2e4d6fa",
]

test "the waits that an earlier build left unfinished are each counted once, as what they were" {
  files: [(Str, [u8])] = [("data/store/state.1", old_journal)]
  with_server(files, () => {
    for _ in 0..2 {
      for token in old_tokens {
        expect token_in(send("reader", "RESUME {token}\n")) == token
        close("reader")
      }

      power_loss()
      start([])
    }

    sign_in("ann")
    expect waits_in("manor", with_times: true) == [
      "hall, choice 0 > garden: 1 arrivals, 1 waits, 1 abandoned, 0 stalls, 63s total, 63s longest",
      "opening > hall: 3 arrivals, 2 waits, 2 abandoned, 2 stalls, 62s total, 62s longest",
    ]
  })
}

// ## Who sees the report

test "each edition has its own report, which only its author sees" {
  with_server(() => {
    publish_manor()
    _ = send("reader", "READ manor\nWINDOW 8\n" + got("hall.png"))
    expect publish("ann", "manor", samples.manor) == "OK 2\n"
    expect report_on("manor 1").size == 1
    expect send("ann", "WAITS manor\nWAITS manor 3\nWAITS other\n")
      == "OK 0\nERR missing\nERR missing\n"

    sign_in("bob")
    expect send("bob", "WAITS manor\nWAITS manor 1\n") == "ERR not_yours\nERR not_yours\n"
    expect_last_words("reader", "WAITS manor\n", "ERR malformed\n")
  })
}

test "another author can't tell which editions still exist" {
  with_server(() => {
    publish_manor()
    expect publish("ann", "manor", samples.manor) == "OK 2\n"
    sweep_after(0s)
    sign_in("bob")
    for edition in 1..=3 {
      expect send("bob", "WAITS manor {edition}\n") == "ERR not_yours\n"
    }

    expect send("bob", "WAITS nope\n") == "ERR missing\n"
    expect send("ann", "WAITS manor 1\nWAITS manor 3\n") == "ERR missing\nERR missing\n"
  })
}
