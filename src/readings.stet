// The saved readings. A reading is one reader's trip through a story, over any number of
// connections. It's in one edition at a time.
import addr { Addr }
import server/store
import ./delivery { Progress }
import ./editions { EditionId, Editions }
import ./moving { Contents, Shelf }
import ./refusal { Refusal }
import ./story { are_distinct }
import ./waits { Entrance, Wait, Waits }

const max_readings = 200_000
const max_readings_per_address = 2_000
const safe_readings_per_address = 100  // A full server takes none from an address with so few.
const stale_after = 24h * 90
const spare_after = 24h * 30  // An address that has its most can then reuse a reading's place.

// A reader who vanishes partway through a wait is taken to have waited no longer than this after
// their last command, however long their connection takes to time out.
const max_silent_wait = 60s

// A reading belongs to the connection that opened it last, which is the one with its latest `turn`.
// Otherwise a connection that the reader has left could send a piece that they've since confirmed.
pub data Hold { token: Text, turn: Int }

pub data Reading {
  edition: EditionId,
  address: AddressKey,  // Where it was begun from.
  used_at: Moment,
  last_use: Int = 0,  // Uses are numbered, since several can share a `used_at`.
  turn: Int = 0,
  progress: Progress = Progress {},
  entrance: Entrance = :opening,
  wait: Wait? = none,  // The one that was under way at `used_at`, until it's counted.
}

pub Reading is store.Row {
  version = 2

  fn upgrade(take old: ReadingV1) -> Reading {
    Reading {
      edition: old.edition,
      address: old.source,
      used_at: old.used_at,
      last_use: old.last_use,
      turn: old.turn,
      progress: old.progress,
      entrance: old.entrance,
      wait: old.waited.map(length => Wait { length, is_stall: old.is_stall }),
    }
  }
}

// This is a Reading as earlier builds saved it.
data ReadingV1 {
  edition: EditionId,
  source: u64,
  used_at: Moment,
  turn: Int = 0,
  progress: Progress = Progress {},
  entrance: Entrance = :opening,
  waited: Duration? = none,
  last_use: Int = 0,
  is_stall: Bool = false,
}

pub ReadingV1 is store.Row

// Whose quota a reading counts against: an IPv4 address, or an IPv6 /48, which is often all one
// client's.
pub type AddressKey = u64

pub fn address_key(address: Addr?) -> AddressKey {
  match address?.unmapped() {
    some(:v4(number)) => (4 << 48) | u64(number)
    some(:v6(high, _)) => (6 << 48) | (high >> 16)
    none => 0
  }
}

data ReadingIndexes {
  address: store.Index<AddressKey>,
  edition: store.Index<EditionId>,
  used_at: store.Index<Moment>,
  // The time orders readings saved with no `last_use`.
  use_order: store.Index<(AddressKey, Int, Moment)>,
}

ReadingIndexes is store.Indexes<Text, Reading> {
  fn add_keys(edit self, _token: Text, reading: Reading) {
    @address.add(reading.address)
    @edition.add(reading.edition)
    @used_at.add(reading.used_at)
    @use_order.add((reading.address, reading.last_use, reading.used_at))
  }
}

data ShareIndexes { count: store.Index<Int> }

ShareIndexes is store.Indexes<AddressKey, Int> {
  fn add_keys(edit self, _address: AddressKey, count: Int) { @count.add(count) }
}

pub type Readings {
  rows: store.Table<Text, Reading, store.InMemory, ReadingIndexes> = store.Table(),
  uses: Int = 0,

  // What a reading has confirmed of files that its edition doesn't use, since a later one may.
  // That's kept out of its row, which is written again for each command.
  shelves: store.Table<Text, Shelf> = store.Table(),

  // An address's share is how many readings it has. These are the ones that are more than is safe.
  // See `count_shares`.
  shares: store.Table<AddressKey, Int, store.Unsaved, ShareIndexes> = store.Table(),
}

pub Readings is store.Tables

pub fn Readings.new() -> Readings { Readings {} }

pub spec fn Readings.row(self, token: Str) -> Reading? { @rows.row(token) }

pub spec fn Readings.is_current(self, hold: Hold) -> Bool { @row(hold.token)?.turn == hold.turn }

// Both its 90 days and its place in the order of use have begun again.
pub spec fn Readings.was_just_used(self, token: Str, before: Readings, now: Moment) -> Bool {
  @row(token) is some(used) and used.used_at == now and before.uses < used.last_use <= @uses
}

spec fn Readings.is_longest_unused(self, token: Str, address: AddressKey) -> Bool {
  @row(token) is some(idle) and idle.address == address and every other: Text {
    if @row(other) is some(rival) and rival.address == address {
      (idle.last_use, idle.used_at) <= (rival.last_use, rival.used_at)
    }
  }
}

spec fn Readings.is_spare(self, token: Str, address: AddressKey, now: Moment) -> Bool {
  @is_longest_unused(token, address) and @row(token) is some(idle) and now - idle.used_at > 24h * 30
}

// If its address or the server is full, the new reading takes the place of another.
pub fn Readings.add(
  edit self,
  token: Str,
  reading: Reading,
  edit waits: Waits,
  capacity: Size = max_readings,
) {
  // While my address has 100 readings or fewer, nobody's READ can cost me one.
  claim every other: Text {
    if (old self).row(other) is some(mine) and (old self).share_of(mine.address) <= 100 {
      identical(@row(other), (old self).row(other))
    }
  }

  claim if (old self).has_right_shares() { @has_right_shares() }
  claim if fails { identical(self, old self) }

  // A full address is refused only if its longest unused reading has been used within 30 days.
  spec is_at_quota = (old self).share_of(reading.address) >= 2_000
  claim (fails Refusal.quota)
    == (is_at_quota
      and not any own: Text { (old self).is_spare(own, reading.address, reading.used_at) })

  // Otherwise it pays with that one, and nobody else pays, even on a full server.
  claim if is_at_quota and succeeds {
    @rows.size() == (old @rows).size() and every other: Text {
      other == token
        or identical(@row(other), (old self).row(other))
        or (@row(other) is none and (old self).is_spare(other, reading.address, reading.used_at))
    }
  }

  claim if fails Refusal.down and @has_right_shares() {
    @rows.size() >= capacity and every address: AddressKey { @share_of(address) <= 100 }
  }

  if @rows.has(token) { panic("a random token is never in use already") }
  if @to_make_way_for(reading, capacity) is some(displaced) {
    @abandon_wait(displaced, edit waits, reading.used_at)
    @remove(displaced)
  }

  @rows.insert(token, Reading { ..reading, last_use: @next_use() })
  @count_share(reading.address)
}

fn Readings.remove(edit self, token: Str) {
  claim if (old self).has_right_shares() { @has_right_shares() }

  address = @rows.read(token, reading => reading.address) else return
  @rows.remove(token)
  @shelves.remove(token)
  @count_share(address)
}

fn Readings.next_use(edit self) -> Int {
  @uses += 1
  @uses
}

// Takes the reading from whichever connection had it, which ends any wait on that connection.
pub fn Readings.open(edit self, token: Str, edit waits: Waits, now: Moment) -> (Hold, Reading) {
  claim succeeds == ((old self).row(token) is not none)
  claim if succeeds { @was_just_used(token, old self, now) }
  claim if succeeds and (old self).row(token) is some(saved) {
    identical(result.1.progress, saved.progress)
      and result.1.edition == saved.edition
      and result.1.wait is none
      and result.0.token == token
      and result.0.turn > saved.turn
      and @is_current(result.0)
      and @row(token)?.edition == saved.edition
  }

  @abandon_wait(token, edit waits, now)
  earlier = @rows.get(token) else fail Refusal.no_reading
  reading = Reading { ..earlier, turn: earlier.turn + 1, used_at: now, last_use: @next_use() }
  @rows.put(token, reading)
  (Hold { token, turn: reading.turn }, reading)
}

// Like `open`, but first moves the reading to its story's latest edition.
pub fn Readings.open_in_latest(
  edit self,
  token: Str,
  editions: Editions,
  edit waits: Waits,
  now: Moment,
) -> (Hold, Reading) {
  claim (fails Refusal.no_reading) == ((old self).row(token) is none)
  claim if fails { identical(self, old self) and identical(waits, old waits) }
  claim if succeeds {
    @was_just_used(token, old self, now)
      and @is_current(result.0)
      and result.0.token == token
      and identical(@row(token), some(result.1))
  }

  claim every other: Text {
    other == token
      or (identical(@row(other), (old self).row(other))
        and identical(@shelves.row(other), (old @shelves).row(other)))
  }

  // It ends up in the latest edition, at the same place, unless there's no such place.
  claim if (old self).row(token) is some(saved)
      and editions.row(saved.edition) is some(left)
      and editions.latest(saved.edition.0) is some((id, newest)) {
    if id == saved.edition {
      succeeds and result.1.edition == id and identical(result.1.progress, saved.progress)
    } else if moving.has_place(newest.story.value, left.story.value, saved.progress.place) {
      succeeds
        and result.1.edition == id
        and moving.is_same_place(
          newest.story.value, result.1.progress.place, left.story.value, saved.progress.place,
        )
    } else {
      fails Refusal.no_place
    }
  }

  // A move neither forgets a confirmation nor makes one up, and leaves none on the shelf that the
  // new edition could send.
  claim if succeeds
      and editions.row(result.1.edition) is some(entered)
      and are_distinct(entered.story.assets) {
    every piece: Contents {
      @has_confirmed(token, editions, piece) == (old self).has_confirmed(token, editions, piece)
    }
  }

  claim if succeeds
      and result.1.edition != (old self).row(token)?.edition
      and editions.row(result.1.edition) is some(entered)
      and are_distinct(entered.story.assets) {
    every asset in entered.story.assets {
      every piece: Contents {
        if moving.is_piece_of(asset, piece) {
          result.1.progress.confirmed.has(asset.first_piece + piece.index)
            == (old self).has_confirmed(token, editions, piece)
        }
      }
    }
  }

  earlier = @rows.get(token) else fail Refusal.no_reading
  (latest, to) = editions.latest(earlier.edition.0) else panic("a story stays published")
  if latest == earlier.edition { return @open(token, edit waits, now) }

  from = editions.get(earlier.edition) else panic("an edition is kept while it's read")
  place = moving.place_in(to.story.value, from.story.value, earlier.progress.place)
    else fail Refusal.no_place
  var shelf = @confirmations(token, editions)
  progress = Progress { place, confirmed: shelf.take_for(to.story.value) }

  // This comes before the move, so that a wait is counted in the edition that's left.
  (hold, opened) = @open(token, edit waits, now)
  moved = Reading { ..opened, edition: latest, progress, entrance: :update(place.scene) }
  @rows.put(token, moved)
  if shelf.files.is_empty() { @shelves.remove(token) } else { @shelves.put(token, shelf) }
  waits.count_arrival(latest, moved.entrance)
  (hold, moved)
}

spec fn Readings.has_confirmed(self, token: Str, editions: Editions, piece: Contents) -> Bool {
  reading = @row(token) else return false
  edition = editions.row(reading.edition) else return false
  (@shelves.row(token) is some(shelf) and shelf.has(piece))
    or moving.is_confirmed(edition.story.value, reading.progress.confirmed, piece)
}

// Returns all that the reading has confirmed, in any edition.
fn Readings.confirmations(self, token: Str, editions: Editions) -> Shelf {
  claim every piece: Contents { result.has(piece) == @has_confirmed(token, editions, piece) }

  reading = @rows.get(token) else panic("the caller has found this reading")
  edition = editions.get(reading.edition) else panic("an edition is kept while it's read")
  var shelf = @shelves.get(token) else Shelf {}
  shelf.add_all(edition.story.value, reading.progress.confirmed)
  shelf
}

// Counts the reading's unfinished wait, if it has one. That goes by what was saved and not by what
// a connection remembers, since a connection may not learn whether its last save was made.
pub fn Readings.abandon_wait(edit self, token: Str, edit waits: Waits, now: Moment) {
  claim @row(token)?.wait is none
  claim if (old self).row(token)?.wait is none { identical(waits, old waits) }
  claim if (old self).has_right_shares() { @has_right_shares() }

  reading = @rows.get(token) else return
  wait = reading.wait else return
  silence = min(max(now - reading.used_at, 0s), max_silent_wait)  // The clock may have gone back.
  whole = Wait { ..wait, length: wait.length + silence }
  waits.count_wait(reading.edition, reading.entrance, whole, was_abandoned: true)
  @rows.put(token, Reading { ..reading, wait: none })
}

pub fn Readings.is_held_by(self, hold: Hold) -> Bool {
  @rows.read(hold.token, reading => reading.turn) == hold.turn
}

// Returns the tokens of the readings that have been opened again or removed.
pub fn Readings.taken_since(self, before: Readings) -> List<Text> {
  var tokens = List<Text>()
  _ = @rows.all_changes(before.rows, (token, was, now) => {
    if was is some(earlier) and now?.turn != earlier.turn { tokens.push(token) }
    true
  })

  tokens
}

pub fn Readings.check_hold(self, hold: Hold) {
  claim succeeds == @is_current(hold)

  turn = @rows.read(hold.token, reading => reading.turn) else fail Refusal.no_reading
  if turn != hold.turn { fail Refusal.moved }
}

pub fn Readings.advance(
  edit self,
  hold: Hold,
  progress: Progress,
  entrance: Entrance,
  wait: Wait?,
  now: Moment,
) {
  @check_hold(hold)
  use = @next_use()
  _ = @rows.update(hold.token, reading => {
    reading.progress = progress
    reading.entrance = entrance
    reading.wait = wait
    reading.used_at = now
    reading.last_use = use
  })
}

// A piece's number means something only in its own edition, so a move is compared by contents.
pub fn Readings.keep_confirmations_of(self, before: Readings, editions: Editions) -> Bool {
  are_rows_kept = @rows.all_changes(before.rows, (token, was, now) => match (was, now) {
    (some(earlier), some(later)) if later.edition == earlier.edition =>
      later.progress.confirmed.has_all(earlier.progress.confirmed)
    else => @keep_contents_of(before, token, editions)
  })

  are_rows_kept and @shelves.all_changes(before.shelves, (token, _, _) => {
    @keep_contents_of(before, token, editions)
  })
}

fn Readings.keep_contents_of(self, before: Readings, token: Str, editions: Editions) -> Bool {
  if not @rows.has(token) or not before.rows.has(token) { return true }
  @confirmations(token, editions).has_all(before.confirmations(token, editions))
}

// A move also takes the reading from any connection that still goes by the earlier edition.
pub fn Readings.move_only_to_latest(self, before: Readings, editions: Editions) -> Bool {
  @rows.all_changes(before.rows, (_, was, now) => match (was, now) {
    (some(earlier), some(later)) if later.edition != earlier.edition => editions.latest(
      earlier.edition.0
    ) is some((latest, _))
      and later.edition == latest
      and later.turn > earlier.turn
    else => true
  })
}

// Any change to a reading is a use, apart from the server's ending its wait.
pub fn Readings.record_uses_since(self, before: Readings, now: Moment) -> Bool {
  @rows.all_changes(before.rows, (_, was, kept) => {
    later = kept else return true
    later.used_at == now or (was is some(earlier) and later == Reading { ..earlier, wait: none })
  })
}

// ## Making room

fn Readings.count_from(self, address: AddressKey) -> Int {
  @rows.count_by(it => it.address, address)
}

spec fn Readings.share_of(self, address: AddressKey) -> Int {
  min(@rows.rows_with(it => it.address, address).size(), 1 << 50)  // The store counts no higher.
}

spec fn Readings.has_right_shares(self) -> Bool {
  every address: AddressKey {
    (@shares.row(address) else 100) == max(@share_of(address), 100)
  }
}

fn Readings.count_share(edit self, address: AddressKey) {
  count = @count_from(address)
  if count > safe_readings_per_address {
    @shares.put(address, count)
  } else {
    @shares.remove(address)
  }
}

// The counts aren't saved, so call this at each start.
pub fn Readings.count_shares(edit self) {
  addresses = Set.of(@rows.all().map(row => row.read(reading => reading.address)))
  for address in addresses { @count_share(address) }
}

// Returns none if there's room already.
fn Readings.to_make_way_for(self, newcomer: Reading, capacity: Size) -> Text? {
  if @count_from(newcomer.address) >= max_readings_per_address {
    return some(@spare_of(newcomer.address, newcomer.used_at) else fail Refusal.quota)
  }

  if @rows.size() < capacity { return none }
  some(@next_to_go() else fail Refusal.down)
}

fn Readings.spare_of(self, address: AddressKey, now: Moment) -> Text? {
  claim if result is some(token) {
    @is_spare(token, address, now)
  } else {
    every token: Text { not @is_spare(token, address, now) }
  }

  token = try @longest_unused(address)
  used_at = @rows.read(token, reading => reading.used_at) else panic("an index lists only rows")
  if now - used_at > spare_after { token } else { none }
}

fn Readings.longest_unused(self, address: AddressKey) -> Text? {
  claim if result is some(token) {
    @is_longest_unused(token, address)
  } else {
    every token: Text { @row(token)?.address != address }
  }

  @rows.all_by(it => it.use_order).under(address).limit(1).keys().first()
}

// Returns the longest unused reading of the address that has the most, unless that address is safe.
fn Readings.next_to_go(self) -> Text? {
  claim if result is some(token) {
    @row(token) is some(going) and @share_of(going.address) > 100 and every other: Text {
      if @row(other) is some(staying) and staying.address == going.address {
        going.last_use <= staying.last_use
      }
    }
  }

  claim if @has_right_shares() {
    every other: AddressKey {
      if result is some(token) and @row(token) is some(going) {
        @share_of(other) <= @share_of(going.address)
      } else {
        @share_of(other) <= 100
      }
    }
  }

  address = try @shares.all_by(it => it.count).reversed().limit(1).keys().first()

  // Nobody's safety rests on `shares`.
  if @count_from(address) <= safe_readings_per_address { return none }

  // Without this step, the claims above need a much longer search.
  prove any token: Text { @row(token)?.address == address }
  @longest_unused(address)
}

// ## Sweeping

// The only fresh reading that may go is the one whose place a new one takes, on a full server or
// from its own full address.
pub fn Readings.keep_fresh_ones_of(self, before: Readings, now: Moment) -> Bool {
  @rows.all_changes(before.rows, (token, was, kept) => match (was, kept) {
    (some(removed), none) => now - removed.used_at > 24h * 90
      or (before.rows.size() >= 200_000
        and @rows.size() == before.rows.size()
        and before.count_from(removed.address) > 100
        and before.next_to_go() == token)
      or (before.count_from(removed.address) >= 2_000
        and @rows.size() == before.rows.size()
        and @count_from(removed.address) == before.count_from(removed.address)
        and now - removed.used_at > 24h * 30
        and before.spare_of(removed.address, now) == token)
    else => true
  })
}

// Any beyond the limit are left for the next sweep, so that readers aren't held up.
pub fn Readings.remove_stale(edit self, now: Moment) {
  claim every token: Text {
    identical(@row(token), (old self).row(token))
      or (@row(token) is none
        and (old self).row(token) is some(gone)
        and now - gone.used_at > 24h * 90)
  }

  claim if (old self).has_right_shares() { @has_right_shares() }

  stale = @rows.all_by(it => it.used_at).before(now - stale_after).limit(10_000).keys()
  for token in stale {
    invariant if (old self).has_right_shares() { @has_right_shares() }

    @remove(token)
  }
}

pub fn Readings.any_of(self, edition: EditionId) -> Bool {
  claim result == any token: Text { @row(token)?.edition == edition }

  @rows.count_by(it => it.edition, edition) > 0
}
