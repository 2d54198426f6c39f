// Carries out a reader's commands. Nothing here waits or saves.
import ./delivery { Delivery, Piece }
import ./lookahead { Picks }
import ./protocol { ReaderCommand }
import ./readings { Hold }
import ./refusal { Refusal }
import ./state { State }
import ./values { Checksum }

pub type Session { pub readonly hold: Hold, pub delivery: Delivery }

pub fn Session.new(state: State, hold: Hold, reading: readings.Reading) -> Session {
  edition = state.editions.get(reading.edition) else panic("an edition is kept while it's read")
  Session { hold, delivery: Delivery(edition.story, reading.progress, _ => Picks {}) }
}

pub fn Session.save_to(self, edit state: State, now: Moment) {
  state.readings.advance(@hold, @delivery.progress(), now)
}

// Returns the reply.
pub fn Session.run(edit self, command: ReaderCommand) -> Text {
  match command {
    :choose(index) => {
      if not @delivery.choose(index, _ => Picks {}) { fail Refusal.not_open }
      return protocol.scene_line(@delivery.story.value, @delivery.place)
    }
    :window(size) => @delivery.window = size
    :got_piece(file, index) => @delivery.confirm(@find_piece(file, index))
    :got_file(file) => {
      asset = @find_asset(file)
      count = @delivery.story.assets[asset].piece_count()
      for index in 0..count { @delivery.confirm(Piece { asset, index }) }
    }
    :bad_piece(file, index) => @delivery.reject(@find_piece(file, index))
  }

  "OK\n"
}

fn Session.find_asset(self, file: Checksum) -> Size {
  @delivery.story.assets.find_where(asset => asset.checksum == file) else fail Refusal.missing
}

fn Session.find_piece(self, file: Checksum, index: Size) -> Piece {
  asset = @find_asset(file)
  if index >= @delivery.story.assets[asset].piece_count() { fail Refusal.missing }
  Piece { asset, index }
}
