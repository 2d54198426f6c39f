// A reader who's doing nothing costs nothing, and may stay for an hour. test/run.stet times a
// download beside 2,000 of them.
import server/scenarios { close, wait, write_bytes }
import ../testing/clients {
  begin_reading, checksum_of, expect_last_words, got, publish, publish_manor, put, send,
  with_server,
}
import ../testing/samples

with scenarios

test "a reader who's silent for an hour is disconnected" {
  with_server(() => {
    publish_manor()
    _ = begin_reading("reader")
    wait(59m, jumps: 2)
    expect not write_bytes("reader", "", 1s).is_closed()
    wait(2m)
    expect_last_words("reader", "", "")
  })
}

type Step = read | resume | update | window | choose | got | bad | need | put | publish | sweep

// Work takes no time in a simulation, so this counts how many times any socket was read while the
// steps were taken.
fn reads_during(steps: [Step], silent_count: Size, is_window_open: Bool) -> Int {
  var reads = 0
  with_server(() => {
    publish_manor()
    var busy = begin_reading("busy")
    silent = List.filled_by(silent_count, n => begin_reading("silent {n}"))
    for n in 0..silent_count {
      if is_window_open { _ = send("silent {n}", "WINDOW 8\n") }
    }

    before = Net.read.calls.size
    for step in steps {
      if step is :read | :resume | :update { close("busy") }
      match step {
        :read => busy = begin_reading("busy")
        :resume => _ = send("busy", "RESUME {busy}\n")
        :update => _ = send("busy", "UPDATE {busy}\n")
        :window => _ = send("busy", "WINDOW 8\n")
        :choose => _ = send("busy", "CHOOSE 1\n")
        :got => _ = send("busy", got("hall.png"))
        :bad => _ = send("busy", "BAD {checksum_of("hall.png")} 0\n")
        :need => _ = send("busy", "NEED {checksum_of("hall.png")} 0\n")
        :put => expect put("ann", "vault.png", "repainted") == "OK\n"
        :publish => expect publish("ann", "manor", samples.manor).starts_with("OK")
        :sweep => wait(6m, jumps: 2)
      }
    }

    reads = Net.read.calls.size - before
    for n, token in silent {
      _ = send("elsewhere {n}", "{["RESUME", "UPDATE"][n % 2]} {token}\n")
      expect write_bytes("silent {n}", "", 1ms).bytes() == "ERR moved\n"
    }
  })

  reads
}

test "whatever others do, silent readers add no work, and still get `ERR moved` at once" (
  steps: [Step; 8],
  is_window_open: Bool,
) {
  expect reads_during(steps, 2, is_window_open) == reads_during(steps, 0, is_window_open)
}
