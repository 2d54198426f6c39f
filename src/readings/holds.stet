// Which connection holds a reading, what it saves there, and the wait that it leaves unfinished.
part of readings

// A reading belongs to the connection that opened it last, which is the one with its latest `turn`.
// Otherwise a connection that the reader has left could send a piece that they've since confirmed.
pub data Hold { token: Text, turn: Int }

pub spec fn Readings.is_current(self, hold: Hold) -> Bool { @row(hold.token)?.turn == hold.turn }

// Takes the reading from whichever connection had it, which ends any wait on that connection.
pub fn Readings.open(edit self, token: Str, edit waits: Waits, now: Moment) -> (Hold, Reading) {
  claim succeeds == ((old self).row(token) is not none)
  claim if succeeds { @was_just_used(token, old self, now) }
  claim if succeeds and (old self).row(token) is some(saved) {
    identical(result.1.progress, saved.progress)
      and result.1.edition == saved.edition
      and result.1.wait is none
      and result.0.token == token
      and result.0.turn > saved.turn
      and @is_current(result.0)
      and @row(token)?.edition == saved.edition
  }

  @abandon_wait(token, edit waits, now)
  earlier = @rows.get(token) else fail Refusal.no_reading
  reading = Reading { ..earlier, turn: earlier.turn + 1, used_at: now, last_use: @next_use() }
  @rows.put(token, reading)
  (Hold { token, turn: reading.turn }, reading)
}

pub fn Readings.is_held_by(self, hold: Hold) -> Bool {
  @rows.read(hold.token, reading => reading.turn) == hold.turn
}

pub fn Readings.check_hold(self, hold: Hold) {
  claim succeeds == @is_current(hold)

  turn = @rows.read(hold.token, reading => reading.turn) else fail Refusal.no_reading
  if turn != hold.turn { fail Refusal.taken }
}

// Returns the tokens of the readings that have been opened again or removed.
pub fn Readings.taken_since(self, before: Readings) -> List<Text> {
  var tokens = List<Text>()
  _ = @rows.all_changes(before.rows, (token, was, now) => {
    if was is some(earlier) and now?.turn != earlier.turn { tokens.push(token) }
    true
  })

  tokens
}

pub fn Readings.advance(
  edit self,
  hold: Hold,
  progress: Progress,
  entrance: Entrance,
  wait: Wait?,
  now: Moment,
) {
  @check_hold(hold)
  use = @next_use()
  _ = @rows.update(hold.token, reading => {
    reading.progress = progress
    reading.entrance = entrance
    reading.wait = wait
    reading.used_at = now
    reading.last_use = use
  })
}

// ## Unfinished waits

// A reader who vanishes partway through a wait is taken to have waited no longer than this after
// their last command, however long their connection takes to time out.
const max_silent_wait = 60s

// Counts the reading's unfinished wait, if it has one. That goes by what was saved and not by what
// a connection remembers, since a connection may not learn whether its last save was made.
pub fn Readings.abandon_wait(edit self, token: Str, edit waits: Waits, now: Moment) {
  claim if (old self).has_right_shares() { @has_right_shares() }

  reading = @rows.get(token) else return
  wait = reading.wait else return
  silence = min(max(now - reading.used_at, 0s), max_silent_wait)  // The clock may have gone back.
  whole = Wait { ..wait, length: wait.length + silence }
  waits.count_wait(reading.edition, reading.entrance, whole, was_abandoned: true)
  @rows.put(token, Reading { ..reading, wait: none })
}
