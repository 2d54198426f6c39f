// Fills the built server with its 200,000 readings. It can take two minutes. In an empty folder,
// set PROGRAM to the server's path and PORT to a free port, and use `stet run` on this file.
import tasks
import /test/built { begin_readings, expect_reply, sign_in, with_server }

const story = `{"title": "T", "scenes": [{"name": "hall"}]}`

// These are addresses, and 1 to 100 are everyone else's.
const greedy = 201
const modest = 202
const newcomer = 203

fn main() {
  (few, many) = with_server(() => {
    var author = sign_in()
    published = author.ask("PUBLISH manor {story.size}", story)
    if published != "OK 1" { panic("PUBLISH got {published}") }

    of_modest = begin_readings("manor", modest, 3)
    of_greedy = begin_readings("manor", greedy, 2_000)
    _ = tasks.map_index(100, n => begin_readings("manor", n + 1, if n < 99 { 1_999 } else { 96 }))
    expect_reply(greedy, "RESUME {of_greedy[0]}", "OK")
    (of_modest, of_greedy)
  })

  // Who has the most has to be known after a restart too.
  with_server(() => {
    expect_reply(greedy, "READ manor", "ERR quota")
    expect_reply(newcomer, "READ nope", "ERR missing")
    expect_reply(newcomer, "READ manor", "OK")
    expect_reply(greedy, "RESUME {many[1]}", "ERR missing")
    for kept in few + [many[0], many[2]] { expect_reply(newcomer, "RESUME {kept}", "OK") }
  })
}
