import bitset { BitSet }

fn reading_from(source: u64) -> Reading {
  Reading { edition: ("manor", 1), source, used_at: Moment.epoch() }
}

test "one address can't take all the readings" {
  var readings = Readings()
  for n in 0..2_000 { readings.add("{n}", reading_from(1)) }
  expect readings.add("more", reading_from(1)) fails :quota
  readings.add("more", reading_from(2))
}

fn share_a_quota(one: Str, other: Str) -> Bool {
  source_of(addr.parse(one)) == source_of(addr.parse(other))
}

test "each IPv4 address and each IPv6 /48 has a quota of its own" {
  expect share_a_quota("192.0.2.1", "::ffff:192.0.2.1")
  expect share_a_quota("2001:db8:1::1", "2001:db8:1:ffff::2")
  expect not share_a_quota("::ffff:192.0.2.1", "::ffff:192.0.2.2")
  expect not share_a_quota("2001:db8:1::1", "2001:db8:2::1")
  expect not share_a_quota("192.0.2.1", "0:c000:201::")
}

test "the store's rule refuses a change that forgets a confirmation" {
  var readings = Readings(), waits = Waits()
  readings.add("token", reading_from(1))
  (hold, _) = readings.open("token", edit waits, Moment.epoch())
  before = copy readings
  readings.advance(hold, Progress { confirmed: BitSet.of([7]) }, :opening, none, Moment.epoch())
  expect readings.keep_confirmations_of(before) and not before.keep_confirmations_of(readings)
}
