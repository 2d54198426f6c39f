// The saved readings. A reading is one reader's trip through one edition, over any number of
// connections.
import addr { Addr }
import server/store
import ./delivery { Progress }
import ./editions { EditionId }
import ./refusal { Refusal }
import ./waits { Entrance, Wait, Waits }

const max_readings = 200_000
const max_readings_per_source = 2_000
const stale_after = 24h * 90

// A reader who vanishes partway through a wait is taken to have waited no longer than this after
// their last command, however long their connection takes to time out.
const max_silent_wait = 60s

// A reading belongs to the connection that opened it last, which is the one with its latest `turn`.
// Otherwise a connection that the reader has left could send a piece that they've since confirmed.
pub data Hold { token: Text, turn: Int }

pub data Reading {
  edition: EditionId,
  source: u64,  // `source_of` the address that began it.
  used_at: Moment,
  turn: Int = 0,
  progress: Progress = Progress {},
  entrance: Entrance = :opening,
  waited: Duration? = none,  // If the reader is waiting, how long they had waited by `used_at`.
}

// Whose quota a reading counts against. One client often has all of an IPv6 /48.
pub fn source_of(address: Addr?) -> u64 {
  match address?.unmapped() {
    some(:v4(number)) => (4 << 48) | u64(number)
    some(:v6(high, _)) => (6 << 48) | (high >> 16)
    none => 0
  }
}

data ReadingIndexes {
  source: store.Index<u64>,
  edition: store.Index<EditionId>,
  used_at: store.Index<Moment>,
}

ReadingIndexes is store.Indexes<Text, Reading> {
  fn add_keys(edit self, _token: Text, reading: Reading) {
    @source.add(reading.source)
    @edition.add(reading.edition)
    @used_at.add(reading.used_at)
  }
}

pub type Readings {
  rows: store.Table<Text, Reading, store.InMemory, ReadingIndexes> = store.Table(),
}

pub Readings is store.Tables

pub fn Readings.new() -> Readings { Readings {} }

pub spec fn Readings.row(self, token: Str) -> Reading? { @rows.row(token) }

pub spec fn Readings.is_current(self, hold: Hold) -> Bool { @row(hold.token)?.turn == hold.turn }

pub fn Readings.add(edit self, token: Str, reading: Reading, capacity: Size = max_readings) {
  if @rows.size() >= capacity { fail Refusal.down }
  if @rows.count_by(it => it.source, reading.source) >= max_readings_per_source {
    fail Refusal.quota
  }

  @rows.insert(token, reading)
}

// Takes the reading from whichever connection had it, which ends any wait on that connection.
pub fn Readings.open(edit self, token: Str, edit waits: Waits, now: Moment) -> (Hold, Reading) {
  claim succeeds == ((old self).row(token) is not none)
  claim if succeeds and (old self).row(token) is some(saved) {
    identical(result.1.progress, saved.progress)
      and result.1.edition == saved.edition
      and result.1.waited is none
      and result.0.token == token
      and result.0.turn > saved.turn
      and @is_current(result.0)
  }

  @abandon_wait(token, edit waits, now)
  earlier = @rows.get(token) else fail Refusal.no_reading
  reading = Reading { ..earlier, turn: earlier.turn + 1, used_at: now }
  @rows.put(token, reading)
  (Hold { token, turn: reading.turn }, reading)
}

// Counts the reading's unfinished wait, if it has one. That goes by what was saved and not by what
// a connection remembers, since a connection may not learn whether its last save was made.
pub fn Readings.abandon_wait(edit self, token: Str, edit waits: Waits, now: Moment) {
  reading = @rows.get(token) else return
  waited = reading.waited else return
  silence = min(max(now - reading.used_at, 0s), max_silent_wait)  // The clock may have gone back.
  wait = Wait { length: waited + silence, was_abandoned: true }
  waits.count_wait(reading.edition, reading.entrance, wait)
  @rows.put(token, Reading { ..reading, waited: none })
}

pub fn Readings.is_held_by(self, hold: Hold) -> Bool {
  @rows.read(hold.token, reading => reading.turn) == hold.turn
}

pub fn Readings.check_hold(self, hold: Hold) {
  claim succeeds == @is_current(hold)

  turn = @rows.read(hold.token, reading => reading.turn) else fail Refusal.no_reading
  if turn != hold.turn { fail Refusal.moved }
}

pub fn Readings.advance(
  edit self,
  hold: Hold,
  progress: Progress,
  entrance: Entrance,
  waited: Duration?,
  now: Moment,
) {
  @check_hold(hold)
  _ = @rows.update(hold.token, reading => {
    reading.progress = progress
    reading.entrance = entrance
    reading.waited = waited
    reading.used_at = now
  })
}

// A piece's number means something only in its own edition, so that mustn't change either.
pub fn Readings.keep_confirmations_of(self, before: Readings) -> Bool {
  @rows.all_changes(before.rows, (_, was, now) => match (was, now) {
    (some(earlier), some(later)) => later.edition == earlier.edition
      and later.progress.confirmed.has_all(earlier.progress.confirmed)
    else => true
  })
}

// ## Sweeping

pub fn Readings.keep_fresh_ones_of(self, before: Readings, now: Moment) -> Bool {
  @rows.all_changes(before.rows, (_, was, kept) => match (was, kept) {
    (some(removed), none) => now - removed.used_at > 24h * 90
    else => true
  })
}

// Any beyond the limit are left for the next sweep, so that readers aren't held up.
pub fn Readings.remove_stale(edit self, now: Moment) {
  stale = @rows.all_by(it => it.used_at).before(now - stale_after).limit(10_000).keys()
  for token in stale { @rows.remove(token) }
}

pub fn Readings.any_of(self, edition: EditionId) -> Bool {
  claim result == any token: Text { @row(token)?.edition == edition }

  @rows.count_by(it => it.edition, edition) > 0
}
