// What every change to the readings has to keep to. state.stet makes these the store's rules.
part of readings

// These are README.md's numbers, for the rules here and the claims in room.stet. They repeat that
// file's constants on purpose, since that's what checks those. Don't define one set by the other.
const promised_capacity = 200_000
const promised_max_share = 2_000
const promised_safe_share = 100
const promised_lifetime = 24h * 90
const promised_min_lifetime = 24h * 30  // Its own full address can't displace a reading sooner.

// A piece's number means something only in its own edition, so a move is compared by contents.
pub fn Readings.keep_confirmations_of(self, before: Readings, editions: Editions) -> Bool {
  are_rows_kept = @rows.all_changes(before.rows, (token, was, now) => match (was, now) {
    (some(earlier), some(later)) if later.edition == earlier.edition =>
      later.progress.confirmed.has_all(earlier.progress.confirmed)
    else => @keep_contents_of(before, token, editions)
  })

  are_rows_kept and @shelves.all_changes(before.shelves, (token, _, _) => {
    @keep_contents_of(before, token, editions)
  })
}

fn Readings.keep_contents_of(self, before: Readings, token: Str, editions: Editions) -> Bool {
  if not @rows.has(token) or not before.rows.has(token) { return true }
  @confirmations(token, editions).has_all(before.confirmations(token, editions))
}

// A move also takes the reading from any connection that still goes by the earlier edition.
pub fn Readings.move_only_to_latest(self, before: Readings, editions: Editions) -> Bool {
  @rows.all_changes(before.rows, (_, was, now) => match (was, now) {
    (some(earlier), some(later)) if later.edition != earlier.edition => editions.latest(
      earlier.edition.0
    ) is some((latest, _))
      and later.edition == latest
      and later.turn > earlier.turn
    else => true
  })
}

// Any change to a reading is a use, apart from the server's ending its wait.
pub fn Readings.record_uses_since(self, before: Readings, now: Moment) -> Bool {
  @rows.all_changes(before.rows, (_, was, kept) => {
    later = kept else return true
    later.used_at == now or (was is some(earlier) and later == Reading { ..earlier, wait: none })
  })
}

// A reading goes only once it's stale, or as a new one takes its place.
pub fn Readings.remove_only_stale_or_displaced(self, before: Readings, now: Moment) -> Bool {
  @rows.all_changes(before.rows, (token, was, kept) => match (was, kept) {
    (some(removed), none) => now - removed.used_at > promised_lifetime
      or @displace_for_full_server(before, token, removed)
      or @displace_for_full_address(before, token, removed, now)
    else => true
  })
}

fn Readings.displace_for_full_server(self, before: Readings, token: Str, removed: Reading) -> Bool {
  before.rows.size() >= promised_capacity
    and @rows.size() == before.rows.size()
    and before.count_from(removed.address) > promised_safe_share
    and before.next_to_go() == token
}

fn Readings.displace_for_full_address(
  self,
  before: Readings,
  token: Str,
  removed: Reading,
  now: Moment,
) -> Bool {
  before.count_from(removed.address) >= promised_max_share
    and @rows.size() == before.rows.size()
    and @count_from(removed.address) == before.count_from(removed.address)
    and now - removed.used_at > promised_min_lifetime
    and before.spare_of(removed.address, now) == token
}
