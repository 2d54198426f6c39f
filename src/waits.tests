import ./testing/samples

test "a report has the 1,000 worst places, to the millisecond" {
  manor = samples.manor_story()
  long_story = Story { ..manor, scenes: List.filled(1_001, manor.scenes[0]) }
  var waits = Waits()
  for from in 0..1_001 {
    wait = Wait { length: Duration.from_ms(from), is_stall: false }
    waits.count_wait(("long", 1), :choice(from, 0), wait, was_abandoned: false)
  }

  totals = waits.report(("long", 1), long_story).map(line => json.parse(line).at("total_ms").int())
  expect totals == List.filled_by(1_000, n => 1_000 - n)
}

test "each scene has a line of its own for readers who moved into it" {
  var waits = Waits()
  wait = Wait { length: 1s, is_stall: false }
  for entrance in [Entrance.opening, :choice(0, 1), :update(0), :update(1), :update(1)] {
    waits.count_wait(("manor", 2), entrance, wait, was_abandoned: false)
  }

  report = waits.report(("manor", 2), samples.manor_story())
  expect report.map(line => "{line.cut_text(`,"abandoned"`).0}").sorted() == [
    `{"scene":"cellar","from":"hall","choice":1,"arrivals":0,"waits":1`,
    `{"scene":"cellar","updated":true,"arrivals":0,"waits":2`,
    `{"scene":"hall","arrivals":0,"waits":1`,
    `{"scene":"hall","updated":true,"arrivals":0,"waits":1`,
  ]
}
