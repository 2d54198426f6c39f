// Moves a saved reading to its story's latest edition. moving.stet works out where it lands.
part of readings

// Like `open`, but first moves the reading to its story's latest edition.
pub fn Readings.open_in_latest(
  edit self,
  token: Str,
  editions: Editions,
  edit waits: Waits,
  now: Moment,
) -> (Hold, Reading) {
  claim (fails Refusal.no_reading) == ((old self).row(token) is none)
  claim if fails { identical(self, old self) and identical(waits, old waits) }
  claim if succeeds {
    @was_just_used(token, old self, now)
      and @is_current(result.0)
      and result.0.token == token
      and identical(@row(token), some(result.1))
  }

  claim every other: Text {
    other == token
      or (identical(@row(other), (old self).row(other))
        and identical(@shelves.row(other), (old @shelves).row(other)))
  }

  // It ends up in the latest edition, at the same place, unless there's no such place.
  claim if (old self).row(token) is some(saved)
      and editions.row(saved.edition) is some(left)
      and editions.latest(saved.edition.0) is some((id, newest)) {
    if id == saved.edition {
      succeeds and result.1.edition == id and identical(result.1.progress, saved.progress)
    } else if moving.has_place(newest.story.value, left.story.value, saved.progress.place) {
      succeeds
        and result.1.edition == id
        and moving.is_same_place(
          newest.story.value, result.1.progress.place, left.story.value, saved.progress.place,
        )
    } else {
      fails Refusal.no_place
    }
  }

  // A move neither forgets a confirmation nor makes one up, and leaves none on the shelf that the
  // new edition could send.
  claim if succeeds
      and editions.row(result.1.edition) is some(entered)
      and are_distinct(entered.story.assets) {
    every piece: Contents {
      @has_confirmed(token, editions, piece) == (old self).has_confirmed(token, editions, piece)
    }
  }

  claim if succeeds
      and result.1.edition != (old self).row(token)?.edition
      and editions.row(result.1.edition) is some(entered)
      and are_distinct(entered.story.assets) {
    every asset in entered.story.assets {
      every piece: Contents {
        if moving.is_piece_of(asset, piece) {
          result.1.progress.confirmed.has(asset.first_piece + piece.index)
            == (old self).has_confirmed(token, editions, piece)
        }
      }
    }
  }

  earlier = @rows.get(token) else fail Refusal.no_reading
  (latest, to) = editions.latest(earlier.edition.0) else panic("a story stays published")
  if latest == earlier.edition { return @open(token, edit waits, now) }

  from = editions.get(earlier.edition) else panic("an edition is kept while it's read")
  place = moving.place_in(to.story.value, from.story.value, earlier.progress.place)
    else fail Refusal.no_place
  var shelf = @confirmations(token, editions)
  progress = Progress { place, confirmed: shelf.take_for(to.story.value) }

  // This comes before the move, so that a wait is counted in the edition that's left.
  (hold, opened) = @open(token, edit waits, now)
  moved = Reading { ..opened, edition: latest, progress, entrance: :update(place.scene) }
  @rows.put(token, moved)
  if shelf.files.is_empty() { @shelves.remove(token) } else { @shelves.put(token, shelf) }
  waits.count_arrival(latest, moved.entrance)
  (hold, moved)
}

spec fn Readings.has_confirmed(self, token: Str, editions: Editions, piece: Contents) -> Bool {
  reading = @row(token) else return false
  edition = editions.row(reading.edition) else return false
  (@shelves.row(token) is some(shelf) and shelf.has(piece))
    or moving.is_confirmed(edition.story.value, reading.progress.confirmed, piece)
}

// Returns all that the reading has confirmed, in any edition.
fn Readings.confirmations(self, token: Str, editions: Editions) -> Shelf {
  claim every piece: Contents { result.has(piece) == @has_confirmed(token, editions, piece) }

  reading = @rows.get(token) else panic("the caller has found this reading")
  edition = editions.get(reading.edition) else panic("an edition is kept while it's read")
  var shelf = @shelves.get(token) else Shelf {}
  shelf.add_all(edition.story.value, reading.progress.confirmed)
  shelf
}
