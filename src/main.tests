// How the server starts and stops. behavior/ has the tests of what it does in between.
import server/scenarios { checkpoint, send_sigterm }
import ./testing/clients { begin_reading, publish_manor, with_server }

with scenarios

test "a shutdown doesn't wait for an idle client" {
  with_server(() => {
    publish_manor()
    _ = begin_reading("reader")
    since = checkpoint()
    send_sigterm()
    expect since.exit_codes() == [0]
    expect checkpoint().at - since.at < 1000
  })
}
