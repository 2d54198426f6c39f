// A reading is kept for 90 days after its last use. full_address.tests has one exception, and
// ../readings.tests has the other, which is a full server.
import server/scenarios { close, move_clock, wait }
import ../testing/clients {
  after_first_line, begin_reading, checksum_of, expect_last_words, got, publish_manor, send,
  with_server,
}
import ../testing/disks { sweep_after }

with scenarios

test "a choice is a use, even by a reader who never opens their window" {
  with_server(() => {
    publish_manor()
    token = begin_reading("reader")
    wait(50m, jumps: 5)
    _ = send("reader", "CHOOSE 1\n")
    close("reader")

    sweep_after(24h * 90 - 21m)
    expect after_first_line(send("back", "RESUME {token}\n")).starts_with(`SCENE {"name":"cellar"`)
  })
}

type Use =
  | resume
  | open_window
  | close_window
  | choose
  | refused_choice
  | got
  | got_other
  | bad
  | need

test "a reading lasts for 90 days from its last use, whatever that was" (
  earlier: Use,
  is_late: Bool,
) {
  with_server(() => {
    publish_manor()
    token = begin_reading("reader")
    for use in [earlier, each(Use.all)] {
      move_clock(50m)
      if use is :resume { close("reader") }
      reply = send("reader", match use {
        :resume => "RESUME {token}\n"
        :open_window => "WINDOW 1\n"
        :close_window => "WINDOW 0\n"
        :choose => "CHOOSE 1\n"
        :refused_choice => "CHOOSE 9\n"
        :got => got("hall.png")
        :got_other => got("other")
        :bad => "BAD {checksum_of("hall.png")} 0\n"
        :need => "NEED {checksum_of("hall.png")} 0\n"
      })

      expect reply != ""
    }

    // Leaving isn't a use. The next sweep comes within ten minutes of the clock's new time.
    move_clock(30m)
    close("reader")
    move_clock(24h * 90 - 30m - if is_late { 0s } else { 12m })
    wait(11m, jumps: 2)
    expect send("back", "RESUME {token}\n").starts_with(if is_late { "ERR missing" } else { "OK" })
  })
}

test "a connection ends if its reading has been swept away" {
  with_server(() => {
    publish_manor()
    _ = begin_reading("reader")
    sweep_after(24h * 91)
    expect_last_words("reader", each("WINDOW 1\n", ""), "ERR missing\n")
  })
}
