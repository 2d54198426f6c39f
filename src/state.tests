// These tests break the store's rules on purpose. The server never does, so nothing else would
// notice if one were weakened.
import bitset { BitSet }
import ./delivery { Progress }
import ./editions { Edition }
import ./readings { Hold, Reading }
import ./samples

fn edition_by(author: Str, manuscript_size: u8 = 1) -> Edition {
  Edition { author, manuscript_size, story: Frozen.of(samples.manor_story()) }
}

// Ann has published three editions, and someone is partway through the second.
fn sample_state() -> State {
  var state = State {}
  for _ in 0..3 { _ = state.editions.publish("manor", edition_by("ann")) }
  progress = Progress { confirmed: BitSet.of([0]) }
  reading = Reading { edition: ("manor", 2), source: 1, used_at: Moment.epoch(), progress }
  state.readings.add("token", reading)
  state
}

fn rule_broken_by(change: fn(edit State)) -> Text? {
  before = sample_state()
  var after = copy before, tx = saved_state.fake_tx("", Moment.epoch())
  change(edit after)
  saved_state.run_rules(before, after, edit tx)
  tx.broken_rule.map(broken => "{broken.text()}")
}

test "a confirmation can't be forgotten" {
  broken = rule_broken_by(state => {
    hold = Hold { token: "token", turn: 0 }
    expect state.readings.advance(hold, Progress {}, :opening, Moment.epoch()) succeeds
  })

  expect broken == "a reading never forgets a confirmation"
}

test "an edition can't be replaced" {
  broken = rule_broken_by(state => {
    state.editions.remove(("manor", 3))
    expect state.editions.publish("manor", edition_by("ann", manuscript_size: 2)) succeeds
  })

  expect broken == "a published edition never changes"
}

test "a story can't lose its latest edition" {
  expect rule_broken_by(state => state.editions.remove(("manor", 1))) is none
  expect rule_broken_by(state => state.editions.remove(("manor", 3)))
    == "a story stays published, and stays its author's"
}
