// The saved readings. A reading is one reader's trip through a story, over any number of
// connections. It's in one edition at a time.
//
// This file has what's saved. The parts in readings/ change it, and say which changes are allowed.
import addr { Addr }
import server/store
import ./delivery { Progress }
import ./editions { EditionId, Editions }
import ./moving { Contents, Shelf }
import ./refusal { Refusal }
import ./story { are_distinct }
import ./waits { Entrance, Wait, Waits }

part readings/holds, readings/moves, readings/room, readings/rules

pub data Reading {
  edition: EditionId,
  address: AddressKey,  // Where it was begun from.
  used_at: Moment,
  last_use: Int = 0,  // Uses are numbered, since several can share a `used_at`.
  turn: Int = 0,
  progress: Progress = Progress {},
  entrance: Entrance = :opening,
  wait: Wait? = none,  // The one that was under way at `used_at`, until it's counted.
}

// Whose quota a reading counts against: an IPv4 address, or an IPv6 /48, which is often all one
// client's.
pub type AddressKey = u64

pub fn address_key(address: Addr?) -> AddressKey {
  match address?.unmapped() {
    some(:v4(number)) => (4 << 48) | u64(number)
    some(:v6(high, _)) => (6 << 48) | (high >> 16)
    none => 0
  }
}

data ReadingIndexes {
  address: store.Index<AddressKey>,
  edition: store.Index<EditionId>,
  used_at: store.Index<Moment>,
  // The time orders readings saved with no `last_use`.
  use_order: store.Index<(AddressKey, Int, Moment)>,
}

ReadingIndexes is store.Indexes<Text, Reading> {
  fn add_keys(edit self, _token: Text, reading: Reading) {
    @address.add(reading.address)
    @edition.add(reading.edition)
    @used_at.add(reading.used_at)
    @use_order.add((reading.address, reading.last_use, reading.used_at))
  }
}

data ShareIndexes { count: store.Index<Int> }

ShareIndexes is store.Indexes<AddressKey, Int> {
  fn add_keys(edit self, _address: AddressKey, count: Int) { @count.add(count) }
}

pub type Readings {
  rows: store.Table<Text, Reading, store.InMemory, ReadingIndexes> = store.Table(),
  uses: Int = 0,

  // What a reading has confirmed of files that its edition doesn't use, since a later one may.
  // That's kept out of its row, which is written again for each command.
  shelves: store.Table<Text, Shelf> = store.Table(),

  // An address's share is how many readings it has. This has those that are over `safe_share`,
  // and `count_shares` fills it.
  shares: store.Table<AddressKey, Int, store.Unsaved, ShareIndexes> = store.Table(),
}

pub Readings is store.Tables

pub fn Readings.new() -> Readings { Readings {} }

pub spec fn Readings.row(self, token: Str) -> Reading? { @rows.row(token) }

// Both its 90 days and its place in the order of use have begun again.
pub spec fn Readings.was_just_used(self, token: Str, before: Readings, now: Moment) -> Bool {
  @row(token) is some(used) and used.used_at == now and before.uses < used.last_use <= @uses
}

fn Readings.next_use(edit self) -> Int {
  @uses += 1
  @uses
}

pub fn Readings.any_of(self, edition: EditionId) -> Bool {
  claim result == any token: Text { @row(token)?.edition == edition }

  @rows.count_by(it => it.edition, edition) > 0
}

// ## Older data

pub Reading is store.Row {
  version = 2

  fn upgrade(take old: ReadingV1) -> Reading {
    Reading {
      edition: old.edition,
      address: old.source,
      used_at: old.used_at,
      last_use: old.last_use,
      turn: old.turn,
      progress: old.progress,
      entrance: old.entrance,
      wait: old.waited.map(length => Wait { length, is_stall: old.is_stall }),
    }
  }
}

// This is a Reading as earlier builds saved it.
data ReadingV1 {
  edition: EditionId,
  source: u64,
  used_at: Moment,
  turn: Int = 0,
  progress: Progress = Progress {},
  entrance: Entrance = :opening,
  waited: Duration? = none,
  last_use: Int = 0,
  is_stall: Bool = false,
}

pub ReadingV1 is store.Row
