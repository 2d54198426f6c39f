// Adds readings, and makes room for them: stale ones go, and so may one that's in a new one's way.
part of readings

// The code goes by these. The claims and the store's rules go by the `promised_` numbers in
// rules.stet, so a slip in one of these that breaks a promise fails a proof.
const max_readings = 200_000
const max_share = 2_000  // How many of them one address may have.
const safe_share = 100   // A full server takes none from an address with so few.
const stale_after = 24h * 90
const spare_after = 24h * 30  // An address that has its most can then reuse a reading's place.

// If its address or the server is full, the new reading takes the place of another.
pub fn Readings.add(
  edit self,
  token: Str,
  reading: Reading,
  edit waits: Waits,
  capacity: Size = max_readings,
) {
  // While my address has 100 readings or fewer, nobody's READ can cost me one.
  claim every other: Text {
    if (old self).row(other) is some(mine)
        and (old self).share_of(mine.address) <= promised_safe_share {
      identical(@row(other), (old self).row(other))
    }
  }

  claim if (old self).has_right_shares() { @has_right_shares() }
  claim if fails { identical(self, old self) }

  // A full address is refused only if its longest unused reading has been used within 30 days.
  spec is_at_quota = (old self).share_of(reading.address) >= promised_max_share
  claim (fails Refusal.quota)
    == (is_at_quota
      and not any own: Text { (old self).is_spare(own, reading.address, reading.used_at) })

  // Otherwise it pays with that one, and nobody else pays, even on a full server.
  claim if is_at_quota and succeeds {
    @rows.size() == (old @rows).size() and every other: Text {
      other == token
        or identical(@row(other), (old self).row(other))
        or (@row(other) is none and (old self).is_spare(other, reading.address, reading.used_at))
    }
  }

  claim if fails Refusal.down and @has_right_shares() {
    @rows.size() >= capacity
      and every address: AddressKey { @share_of(address) <= promised_safe_share }
  }

  if @rows.has(token) { panic("a random token is never in use already") }
  if @to_make_way_for(reading, capacity) is some(displaced) {
    @abandon_wait(displaced, edit waits, reading.used_at)
    @remove(displaced)
  }

  @rows.insert(token, Reading { ..reading, last_use: @next_use() })
  @count_share(reading.address)
}

// Any beyond the limit are left for the next sweep, so that readers aren't held up.
pub fn Readings.remove_stale(edit self, now: Moment) {
  claim every token: Text {
    identical(@row(token), (old self).row(token))
      or (@row(token) is none
        and (old self).row(token) is some(gone)
        and now - gone.used_at > promised_lifetime)
  }

  claim if (old self).has_right_shares() { @has_right_shares() }

  stale = @rows.all_by(it => it.used_at).before(now - stale_after).limit(10_000).keys()
  for token in stale {
    invariant if (old self).has_right_shares() { @has_right_shares() }

    @remove(token)
  }
}

fn Readings.remove(edit self, token: Str) {
  claim if (old self).has_right_shares() { @has_right_shares() }

  address = @rows.read(token, reading => reading.address) else return
  @rows.remove(token)
  @shelves.remove(token)
  @count_share(address)
}

// ## Which reading makes way

// Returns none if there's room already.
fn Readings.to_make_way_for(self, newcomer: Reading, capacity: Size) -> Text? {
  if @count_from(newcomer.address) >= max_share {
    return some(@spare_of(newcomer.address, newcomer.used_at) else fail Refusal.quota)
  }

  if @rows.size() < capacity { return none }
  some(@next_to_go() else fail Refusal.down)
}

fn Readings.spare_of(self, address: AddressKey, now: Moment) -> Text? {
  claim if result is some(token) {
    @is_spare(token, address, now)
  } else {
    every token: Text { not @is_spare(token, address, now) }
  }

  token = try @longest_unused(address)
  used_at = @rows.read(token, reading => reading.used_at) else panic("an index lists only rows")
  if now - used_at > spare_after { token } else { none }
}

// Returns the longest unused reading of the address that has the most, unless that address is safe.
fn Readings.next_to_go(self) -> Text? {
  claim if result is some(token) {
    @row(token) is some(going)
      and @share_of(going.address) > promised_safe_share
      and @is_longest_unused(token, going.address)
  }

  claim if @has_right_shares() {
    every other: AddressKey {
      if result is some(token) and @row(token) is some(going) {
        @share_of(other) <= @share_of(going.address)
      } else {
        @share_of(other) <= promised_safe_share
      }
    }
  }

  address = try @shares.all_by(it => it.count).reversed().limit(1).keys().first()

  // Nobody's safety rests on `shares`.
  if @count_from(address) <= safe_share { return none }

  // Without this step, the claims above need a much longer search.
  prove any token: Text { @row(token)?.address == address }
  @longest_unused(address)
}

fn Readings.longest_unused(self, address: AddressKey) -> Text? {
  claim if result is some(token) {
    @is_longest_unused(token, address)
  } else {
    every token: Text { @row(token)?.address != address }
  }

  @rows.all_by(it => it.use_order).under(address).limit(1).keys().first()
}

// ## Shares

fn Readings.count_from(self, address: AddressKey) -> Int {
  @rows.count_by(it => it.address, address)
}

fn Readings.count_share(edit self, address: AddressKey) {
  count = @count_from(address)
  if count > safe_share { @shares.put(address, count) } else { @shares.remove(address) }
}

// The counts aren't saved, so call this at each start.
pub fn Readings.count_shares(edit self) {
  addresses = Set.of(@rows.all().map(row => row.read(reading => reading.address)))
  for address in addresses { @count_share(address) }
}

// ## Terms for the claims

spec fn Readings.share_of(self, address: AddressKey) -> Int {
  min(@rows.rows_with(it => it.address, address).size(), 1 << 50)  // The store counts no higher.
}

spec fn Readings.has_right_shares(self) -> Bool {
  every address: AddressKey {
    (@shares.row(address) else promised_safe_share) == max(@share_of(address), promised_safe_share)
  }
}

spec fn Readings.is_longest_unused(self, token: Str, address: AddressKey) -> Bool {
  @row(token) is some(idle) and idle.address == address and every other: Text {
    if @row(other) is some(rival) and rival.address == address {
      (idle.last_use, idle.used_at) <= (rival.last_use, rival.used_at)
    }
  }
}

spec fn Readings.is_spare(self, token: Str, address: AddressKey, now: Moment) -> Bool {
  @is_longest_unused(token, address)
    and @row(token) is some(idle)
    and now - idle.used_at > promised_min_lifetime
}
