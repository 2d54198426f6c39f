// These tests break the store's rules on purpose. The server never does, so nothing else would
// notice if one were weakened.
import bitset { BitSet }
import ./delivery { Progress }
import ./editions { Edition }
import ./readings { Hold, Reading }
import ./testing/samples
import ./uploads { Checksums }

const no_checksums = Checksums { whole: [0; 32], pieces: [] }

fn edition_by(author: Str, manuscript_size: u8 = 1) -> Edition {
  Edition { author, manuscript_size, story: Frozen.of(samples.manor_story()) }
}

// Ann has published three editions, and someone is partway through the second.
fn sample_state() -> State {
  var state = State {}
  for name in samples.manor_files {
    state.uploads.begin(name, "ann", 1, Moment.epoch())
    state.uploads.finish(name, name, no_checksums, Moment.epoch())
  }

  state.uploads.begin("arriving", "ann", 1, Moment.epoch())
  for _ in 0..3 { _ = state.editions.publish("manor", edition_by("ann")) }
  progress = Progress { confirmed: BitSet.of([0]) }
  reading = Reading { edition: ("manor", 2), address: 1, used_at: Moment.epoch(), progress }
  state.readings.add("token", reading, edit state.waits)
  state
}

fn rule_broken_by(change: fn(edit State), elapsed: Duration = 0s) -> Text? {
  before = sample_state()
  var after = copy before, tx = saved_state.fake_tx("", Moment.epoch() + elapsed)
  change(edit after)
  saved_state.run_rules(before, after, edit tx)
  tx.broken_rule.map(broken => "{broken.text()}")
}

test "a confirmation can't be forgotten" {
  broken = rule_broken_by(state => {
    hold = Hold { token: "token", turn: 0 }
    expect state.readings.advance(hold, Progress {}, :opening, none, Moment.epoch()) succeeds
  })

  expect broken == "a reading never forgets a confirmation"
}

test "a reading can't move to an edition that isn't its story's latest" {
  is_overtaken = each(false, true)
  broken = rule_broken_by(state => {
    expect state.readings.open_in_latest(
      "token",
      state.editions,
      edit state.waits,
      Moment.epoch(),
    ) succeeds
    if is_overtaken {
      expect state.editions.publish("manor", edition_by("ann")) succeeds
    }
  })

  expect broken
    == if is_overtaken { "a reading moves only to its story's latest edition" } else { none }
}

test "an edition can't be replaced" {
  broken = rule_broken_by(state => {
    state.editions.remove(("manor", 3))
    expect state.editions.publish("manor", edition_by("ann", manuscript_size: 2)) succeeds
  })

  expect broken == "a published edition never changes"
}

test "a story can't lose its latest edition" {
  expect rule_broken_by(state => state.editions.remove(("manor", 1))) is none
  expect rule_broken_by(state => state.editions.remove(("manor", 3)))
    == "a story stays published, and stays its author's"
}

test "a reading can be removed only once it's stale" {
  much_later = Moment.epoch() + 24h * 365
  expect rule_broken_by(state => state.readings.remove_stale(much_later), 24h * 90 + 1ms) is none
  expect rule_broken_by(state => state.readings.remove_stale(much_later), 24h * 90)
    == "a reading goes only when it's stale or makes way for a new one"
}

test "a reading can't be used without recording when" {
  recorded = each(0s, 1h, 2h)
  broken = rule_broken_by(state => {
    expect state.readings.open("token", edit state.waits, Moment.epoch() + recorded) succeeds
  }, 1h)

  expect broken == if recorded == 1h { none } else { "each use of a reading is recorded" }
}

test "an edition that's being read can't be removed" {
  expect rule_broken_by(state => state.editions.remove(("manor", 2)))
    == "an edition is kept while it has a reading"
}

test "an edition can't be published with a file that a sweep may be removing" {
  broken = rule_broken_by(state => {
    expect state.uploads.give_up_name("ann", "vault.png")
    expect state.editions.publish("manor", edition_by("ann")) succeeds
  })

  expect broken == "a new edition uses no discarded file"
}

test "an overdue upload can't be given a name" {
  expect rule_broken_by(finish_arriving, 1h) is none
  expect rule_broken_by(finish_arriving, 1h + 1ms) == "a discarded file stays discarded"
}

fn finish_arriving(edit state: State) {
  expect state.uploads.finish("arriving", "a", no_checksums, Moment.epoch()) succeeds
}
