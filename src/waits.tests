import ./samples

test "a report has the 1,000 worst places, to the millisecond" {
  manor = samples.manor_story()
  long_story = Story { ..manor, scenes: List.filled(1_001, manor.scenes[0]) }
  var waits = Waits()
  for from in 0..1_001 {
    wait = Wait { length: Duration.from_ms(from), was_abandoned: false, is_stall: false }
    waits.count_wait(("long", 1), :choice(from, 0), wait)
  }

  totals = waits.report(("long", 1), long_story).map(line => json.parse(line).at("total_ms").int())
  expect totals == List.filled_by(1_000, n => 1_000 - n)
}
