// Who may publish, and what's refused. ../manuscript.tests has each mistake in a manuscript, and
// the drawn test in sweeping.tests has authors publish over each other.
import json
import tasks
import server/scenarios
import ../testing/clients {
  publish, publish_manor, publish_small_manor, send, sign_in, with_server,
}
import ../testing/samples

with scenarios

const short_story = `{"title": "Short", "scenes": [{"name": "end"}]}`

test "only its author can publish a story again" {
  with_server(() => {
    publish_manor()
    sign_in("bob")
    expect publish("bob", "manor", short_story) == "ERR not_yours\n"
    expect publish("bob", "man", short_story) == "OK 1\n"
    expect publish("ann", "manor", samples.manor.replace("The", "A")) == "OK 2\n"
    expect send("reader", "STORIES\n") == "OK 2\nman \"Short\"\nmanor \"A Manor\"\n"
  })
}

test "when two authors publish under one name at once, only one gets it" {
  with_server(() => {
    for author in ["ann", "bob"] { sign_in(author) }
    replies = simulate(only: [], () => {
      tasks.map(["ann", "bob"], author => publish(author, "short", short_story))
    })

    expect replies.sorted() == ["ERR not_yours\n", "OK 1\n"]
  })
}

test "a manuscript with a mistake isn't published, and the reason takes one line" {
  with_server(() => {
    sign_in("bob")
    expect publish("bob", "manor", samples.manor)
      == "ERR invalid in scene hall, hall.png hasn't been uploaded\n"
    expect publish("bob", "manor", `{"two\nlines": 1}`).lines().size == 1
    expect send("reader", "STORIES\n") == "OK 0\n"
  })
}

test "a misspelled flag is refused, but not one that's set later, or never tested" {
  with_server(() => {
    sign_in("ann")
    story = `{"title": "T", "scenes": [`
      + `{"name": "hall", "choices": [{"label": "", "to": "hall", "needs": ["kye"]}]},`
      + `{"name": "attic", "choices": [{"label": "", "to": "hall", "sets": ["key", "seen"]}]}]}`
    expect publish("ann", "manor", story) == "ERR invalid in scene hall, no choice sets kye\n"
    expect publish("ann", "manor", story.replace("kye", "key")) == "OK 1\n"
  })
}

table Limit | most: Size {
  lookahead | 4
  title     | 500
  files     | 64
  choices   | 16
  flags     | 16
  weight    | 1_000
}

// The manuscript has `amount` of what's limited, and 1 of everything else.
fn manuscript_with(limit: Limit, amount: Size) -> Text {
  [lookahead, title, files, choices, flags, weight] =
    Limit.all.map(other => if other == limit { amount } else { 1 }) else panic("there are six")
  sets = json.encode(List.filled_by(flags, n => "flag{n}"))
  choice = "\{\"label\": \"\", \"to\": \"hall\", \"weight\": {weight}, \"sets\": {sets}}"
  scene = "\{\"name\": \"hall\", \"files\": [{List.filled(files, `"garden.png"`).join(",")}],"
    + "\"choices\": [{List.filled(choices, choice).join(",")}]}"
  "\{\"title\": \"{"t".repeat(title)}\", \"lookahead\": {lookahead}, \"scenes\": [{scene}]}"
}

test "a manuscript may reach each limit, and one that's over it uses up no edition's number" {
  limit = each(Limit.all)
  with_server(() => {
    publish_small_manor()
    refusal = publish("ann", "manor", manuscript_with(limit, limit.most + 1))
    expect refusal.strip_prefix("ERR invalid ") is some(reason) and not reason.is_blank()
    expect publish("ann", "manor", manuscript_with(limit, limit.most)) == "OK 2\n"
  })
}
