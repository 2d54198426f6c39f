// How the server starts and stops. behavior/ has the tests of what it does in between.
import tasks
import server/scenarios { checkpoint, send_sigterm, wait, write_bytes }
import ./testing/clients {
  begin_reading, got, piece, publish_large_garden, publish_manor, publish_small_manor, send,
  with_server,
}

with scenarios

test "a shutdown doesn't wait for an idle client" {
  with_server(() => {
    publish_manor()
    _ = begin_reading("reader")
    since = checkpoint()
    send_sigterm()
    expect since.exit_codes() == [0]
    expect checkpoint().at - since.at < 1000
  })
}

test "a shutdown ends a download before the next piece, though its window has room" {
  with_server(() => {
    garden = publish_large_garden()
    _ = begin_reading("reader", then: got("hall.png") + got("music.ogg"))

    // The reader takes nothing yet, so the server is stuck in its first guess.
    early = write_bytes("reader", "WINDOW 64\n", 0s).bytes().utf8_lossy()
    wait(1s)
    (_, rest) = tasks.all(send_sigterm, () => {
      _ = tasks.sleep(500ms)
      send("reader", "")
    })

    expect early + rest == "OK\n" + piece(garden, 0)
  })
}

test "a second server on the same data exits with 3, and the first goes on" {
  with_server(() => {
    publish_small_manor()
    expect scenarios.run_command("--listen 127.0.0.1:8091").exit_code == 3
    expect send("reader", "STORIES\n") == "OK 1\nmanor \"T\"\n"
  })
}

test "a server with nowhere to listen exits with 2" {
  with_server(() => expect scenarios.run_command("").exit_code == 2)
}
