// What every change to the readings has to keep to. state.stet makes these the store's rules.
part of readings

// A piece's number means something only in its own edition, so a move is compared by contents.
pub fn Readings.keep_confirmations_of(self, before: Readings, editions: Editions) -> Bool {
  are_rows_kept = @rows.all_changes(before.rows, (token, was, now) => match (was, now) {
    (some(earlier), some(later)) if later.edition == earlier.edition =>
      later.progress.confirmed.has_all(earlier.progress.confirmed)
    else => @keep_contents_of(before, token, editions)
  })

  are_rows_kept and @shelves.all_changes(before.shelves, (token, _, _) => {
    @keep_contents_of(before, token, editions)
  })
}

fn Readings.keep_contents_of(self, before: Readings, token: Str, editions: Editions) -> Bool {
  if not @rows.has(token) or not before.rows.has(token) { return true }
  @confirmations(token, editions).has_all(before.confirmations(token, editions))
}

// A move also takes the reading from any connection that still goes by the earlier edition.
pub fn Readings.move_only_to_latest(self, before: Readings, editions: Editions) -> Bool {
  @rows.all_changes(before.rows, (_, was, now) => match (was, now) {
    (some(earlier), some(later)) if later.edition != earlier.edition => editions.latest(
      earlier.edition.0
    ) is some((latest, _))
      and later.edition == latest
      and later.turn > earlier.turn
    else => true
  })
}

// Any change to a reading is a use, apart from the server's ending its wait.
pub fn Readings.record_uses_since(self, before: Readings, now: Moment) -> Bool {
  @rows.all_changes(before.rows, (_, was, kept) => {
    later = kept else return true
    later.used_at == now or (was is some(earlier) and later == Reading { ..earlier, wait: none })
  })
}

// The only fresh reading that may go is the one whose place a new one takes, on a full server or
// from its own full address.
pub fn Readings.keep_fresh_ones_of(self, before: Readings, now: Moment) -> Bool {
  @rows.all_changes(before.rows, (token, was, kept) => match (was, kept) {
    (some(removed), none) => now - removed.used_at > 24h * 90
      or (before.rows.size() >= 200_000
        and @rows.size() == before.rows.size()
        and before.count_from(removed.address) > 100
        and before.next_to_go() == token)
      or (before.count_from(removed.address) >= 2_000
        and @rows.size() == before.rows.size()
        and @count_from(removed.address) == before.count_from(removed.address)
        and now - removed.used_at > 24h * 30
        and before.spare_of(removed.address, now) == token)
    else => true
  })
}
