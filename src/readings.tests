import bitset { BitSet }
import ./editions { Edition }
import ./manuscript
import ./testing/samples

fn reading_from(address: u64) -> Reading {
  Reading { edition: ("manor", 1), address, used_at: Moment.epoch() }
}

const short_wait = Wait { length: 4s, is_stall: false }

test "one address can't take all the readings" {
  var readings = Readings(), waits = Waits()
  for n in 0..2_000 { readings.add("{n}", reading_from(1), edit waits) }
  expect readings.add("more", reading_from(1), edit waits) fails :quota
  readings.add("more", reading_from(2), edit waits)
}

fn share_a_quota(one: Str, other: Str) -> Bool {
  address_key(addr.parse(one)) == address_key(addr.parse(other))
}

test "each IPv4 address and each IPv6 /48 has a quota of its own" {
  expect share_a_quota("192.0.2.1", "::ffff:192.0.2.1")
  expect share_a_quota("2001:db8:1::1", "2001:db8:1:ffff::2")
  expect not share_a_quota("::ffff:192.0.2.1", "::ffff:192.0.2.2")
  expect not share_a_quota("2001:db8:1::1", "2001:db8:2::1")
  expect not share_a_quota("192.0.2.1", "0:c000:201::")
}

test "the store's rule refuses a change that forgets a confirmation" {
  var readings = Readings(), waits = Waits()
  readings.add("token", reading_from(1), edit waits)
  (hold, _) = readings.open("token", edit waits, Moment.epoch())
  before = copy readings
  readings.advance(hold, Progress { confirmed: BitSet.of([7]) }, :opening, none, Moment.epoch())
  expect readings.keep_confirmations_of(before, Editions())
  expect not before.keep_confirmations_of(readings, Editions())
}

// The reading has confirmed the hall's picture, which the second edition doesn't use.
fn after_a_move() -> (Readings, Editions) {
  var readings = Readings(), waits = Waits(), editions = Editions()
  bare = manuscript.compile(`{"title": "T", "scenes": [{"name": "hall"}]}`, Map())
  for story in [samples.manor_story(), bare] {
    _ = editions.publish("manor", Edition {
      author: "ann",
      manuscript_size: 1,
      story: Frozen.of(story),
    })
  }

  progress = Progress { confirmed: BitSet.of([0]) }
  readings.add("token", Reading { ..reading_from(1), progress }, edit waits)
  _ = readings.open_in_latest("token", editions, edit waits, Moment.epoch())
  (readings, editions)
}

test "the store's rule refuses a change that loses a shelf, or moves without one" {
  (moved, editions) = after_a_move()
  var emptied = copy moved
  emptied.shelves.remove("token")
  expect not emptied.keep_confirmations_of(moved, editions)

  var before = Readings(), waits = Waits()
  progress = Progress { confirmed: BitSet.of([0]) }
  before.add("token", Reading { ..reading_from(1), progress }, edit waits)
  var after = copy before
  expect after.rows.update("token", reading => { reading.edition = ("manor", 2) })
  expect not after.keep_confirmations_of(before, editions)
}

test "a reading's shelf is removed with it" {
  var readings = after_a_move().0
  expect readings.shelves.size() == 1
  readings.remove_stale(Moment.epoch() + 24h * 91)
  expect readings.shelves.size() == 0
}

// ## A full server

fn filled(addresses: Size, each_has: Size) -> Readings {
  var readings = Readings(), waits = Waits()
  for n in 0..addresses * each_has {
    readings.add("{n}", reading_from(u64(n % addresses)), edit waits)
  }

  readings
}

test "a full server turns a newcomer away if no address has more than 100" {
  set_time_limit(120s)
  var readings = filled(2_000, 100), waits = Waits()
  expect readings.add("new", reading_from(2_000), edit waits) fails :down
  expect readings.rows.size() == 200_000 and not readings.rows.has("new")
}

test "the wait of a reading that makes way is counted as abandoned" {
  var readings = filled(1, 101), waits = Waits()
  expect readings.rows.update("0", reading => { reading.wait = short_wait })
  readings.add("new", reading_from(1), edit waits, capacity: 101)
  expect waits.report(("manor", 1), samples.manor_story()) == [
    `{"scene":"hall","arrivals":0,"waits":1,"abandoned":1,"stalls":0,`
      + `"total_ms":4000,"longest_ms":4000}`,
  ]
}

test "readings that were saved before uses were numbered make way first, in order of time" {
  var readings = filled(1, 101), waits = Waits()
  for (token, age) in [("a", 1s), ("b", 2s)] {
    readings.rows.insert(token, Reading { ..reading_from(0), used_at: Moment.epoch() - age })
  }

  readings.count_shares()
  for token in ["b", "a", "0"] {
    readings.add("for {token}", reading_from(1), edit waits, capacity: 103)
    expect not readings.rows.has(token) and readings.rows.size() == 103
  }
}

fn Readings.may_replace(
  self,
  tokens: [Str],
  newcomers: Size,
  address: u64 = 2_000,
  now: Moment = Moment.epoch(),
) -> Bool {
  var after = copy self
  for token in tokens { after.remove(token) }
  for n in 0..newcomers { after.rows.insert("new {n}", reading_from(address)) }
  after.remove_only_stale_or_displaced(self, now)
}

test "the store's rule lets a fresh reading go only as the one that makes way" {
  set_time_limit(120s)
  var readings = filled(2_000, 100), waits = Waits()
  expect not readings.may_replace(["0"], 1)

  // Address 0 comes to have 102, and address 1 has 101.
  for token in ["7", "8", "9"] { readings.remove(token) }
  for token in ["a", "b"] { readings.add(token, reading_from(0), edit waits) }

  expect not readings.may_replace(["0"], 1)  // There's still room for one.
  readings.add("c", reading_from(1), edit waits)

  expect readings.may_replace(["0"], 1)
  expect not readings.may_replace(["0"], 0) and not readings.may_replace(["0", "2000"], 2)
  for other in ["2000", "1", "2"] { expect not readings.may_replace([other], 1) }
}

// ## A full address

test "a full address gives up just its own reading, after more than 30 days, even on a full server" {
  // Address 1 has as many as address 0, and has the longest unused reading of all.
  var readings = filled(2, 2_000), waits = Waits()
  _ = readings.open("0", edit waits, Moment.epoch())
  expect readings.rows.update("2", reading => { reading.wait = short_wait })
  readings.shelves.put("2", Shelf {})

  capacity = each(4_000, 4_001)
  early = Reading { ..reading_from(0), used_at: Moment.epoch() + 24h * 30 }
  expect readings.add("new", early, edit waits, capacity) fails :quota
  readings.add("new", Reading { ..early, used_at: early.used_at + 1ms }, edit waits, capacity)

  expect readings.rows.size() == 4_000 and not readings.rows.has("2")
  expect readings.shelves.size() == 0
  expect waits.report(("manor", 1), samples.manor_story()) == [
    `{"scene":"hall","arrivals":0,"waits":1,"abandoned":1,"stalls":0,`
      + `"total_ms":64000,"longest_ms":64000}`,
  ]
}

test "the store's rule lets a reading go after 30 days only for one from its own full address" {
  var readings = filled(1, 1_999), waits = Waits()
  late = Moment.epoch() + 24h * 30 + 1ms
  expect not readings.may_replace(["0"], 1, address: 0, now: late)
  readings.add("last", reading_from(0), edit waits)

  expect readings.may_replace(["0"], 1, address: 0, now: late)
  expect not readings.may_replace(["0"], 1, address: 0, now: late - 1ms)
  expect not readings.may_replace(["0"], 1, address: 1, now: late)
  expect not readings.may_replace(["1"], 1, address: 0, now: late)
  expect not readings.may_replace(["0"], 0, address: 0, now: late)
  expect not readings.may_replace(["0", "1"], 2, address: 0, now: late)
}

// ## Against a model

type Address = Int where 0 <= it <= 4
type NearShare = Int where 99 <= it <= 103
type Few = Int where 0 <= it <= 2

type Step =
  | read(Address)
  | resume(Few, Address)
  | command(Few, Address)
  | expire(Few)
  | set_clock(i8)
  | restart

// `in_use_order` has each reading's token and address, the longest unused first.
data Crowd {
  readings: Readings = Readings(),
  waits: Waits = Waits(),
  in_use_order: List<(Text, Address)> = [],
  capacity: Size,
  begun: Int = 0,
  now: Moment = Moment.epoch(),
}

fn Crowd.tokens_of(self, address: Address) -> List<Text> {
  @in_use_order.filter(entry => entry.1 == address).map(entry => entry.0)
}

fn Crowd.add(edit self, address: Address) {
  @begun += 1

  // Like real ones, these don't sort in the order that they're made.
  token = "{@begun * 7 % 1_000}"
  @readings.add(
    token,
    Reading { ..reading_from(u64(address)), used_at: @now },
    edit @waits,
    @capacity,
  )
  @in_use_order.push((token, address))
}

fn Crowd.read(edit self, address: Address) {
  if @in_use_order.size < @capacity { return @add(address) }

  by_address = List.filled_by(5, other => @tokens_of(other))
  most = by_address.map(tokens => tokens.size).max() else 0
  if most <= 100 {
    expect @add(address) fails :down
    return
  }

  @add(address)
  candidates = by_address.filter(tokens => tokens.size == most).map(tokens => tokens[0])
  gone = candidates.filter(token => not @readings.rows.has(token))
  expect gone.size == 1
  @in_use_order.retain(entry => entry.0 != gone[0])
}

fn Crowd.use(edit self, nth: Few, address: Address, is_resumed: Bool) {
  token = copy @tokens_of(address).get(nth) else return
  if is_resumed {
    _ = @readings.open(token, edit @waits, @now)
  } else {
    turn = @readings.rows.get(token)?.turn else panic("it's there")
    @readings.advance(Hold { token, turn }, Progress {}, :opening, none, @now)
  }

  @in_use_order.retain(entry => entry.0 != token)
  @in_use_order.push((token, address))
}

// The first readings of all were begun a millisecond apart, and long before the rest.
const long_ago = Moment.epoch() - 24h

fn Crowd.expire(edit self, count: Few) {
  cutoff = long_ago + 1ms * count
  @in_use_order.retain(entry => (@readings.rows.get(entry.0)?.used_at else cutoff) >= cutoff)
  @readings.remove_stale(cutoff + 24h * 90)
}

test "on a full server, a new reading costs only the address with the most, and only beyond 100" (
  shares: [NearShare; 3],
  spare: Few,
  steps: [Step; 20],
) {
  var crowd = Crowd { capacity: shares.sum() + 3 + spare }
  for address in 0..3 {
    crowd.now = long_ago + 1ms * address
    crowd.add(address)
  }

  crowd.now = Moment.epoch()
  for _ in 0..3 { crowd.add(3) }
  for address, share in shares {
    for _ in 1..share { crowd.add(address) }
  }

  for step in steps {
    match step {
      :read(address) => crowd.read(address)
      :resume(nth, address) => crowd.use(nth, address, is_resumed: true)
      :command(nth, address) => crowd.use(nth, address, is_resumed: false)
      :expire(count) => crowd.expire(count)
      :set_clock(seconds) => crowd.now += 1s * seconds
      :restart => {
        crowd.readings.shares.clear()
        crowd.readings.count_shares()
      }
    }

    expect crowd.readings.rows.all().keys() == crowd.in_use_order.map(entry => entry.0).sorted()
  }
}
