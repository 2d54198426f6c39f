// Carries out a reader's commands. Nothing here waits or saves.
import ./delivery { Delivery, Piece }
import ./editions { EditionId }
import ./habits { Habits }
import ./lookahead { Menu }
import ./protocol { ReaderCommand }
import ./readings { Hold, Reading }
import ./refusal { Refusal }
import ./state { State }
import ./values { Checksum }

// Something that the saved statistics should count.
type Event = chose(menu: Menu, choice: Size)

pub type Session {
  pub readonly hold: Hold,
  pub delivery: Delivery,
  edition: EditionId,
  unsaved: List<Event> = [],
}

pub fn Session.new(state: State, hold: Hold, reading: Reading) -> Session {
  Reading { edition, progress, .. } = reading
  story = state.editions.get(edition)?.story else panic("an edition is kept while it's read")
  delivery = Delivery(story, progress, menu => state.habits.picks(edition, menu))
  Session { hold, delivery, edition }
}

// A change may run more than once, so call `mark_saved` after it.
pub fn Session.save_to(self, edit state: State, now: Moment) {
  state.readings.advance(@hold, @delivery.progress(), now)
  for event in @unsaved {
    match event {
      :chose(menu, choice) => state.habits.count(@edition, menu, choice)
    }
  }
}

pub fn Session.mark_saved(edit self) { @unsaved.clear() }

// ## Commands

// Returns the reply.
pub fn Session.run(edit self, command: ReaderCommand, habits: Habits) -> Text {
  match command {
    :choose(index) => {
      @choose(index, habits)
      return @scene_line()
    }
    :window(size) => @delivery.window = size
    :got_piece(file, index) => @delivery.confirm(@find_piece(file, index))
    :got_file(file) => {
      asset = @find_asset(file)
      count = @delivery.story.assets[asset].piece_count()
      for index in 0..count { @delivery.confirm(Piece { asset, index }) }
    }
    :bad_piece(file, index) => @delivery.reject(@find_piece(file, index))
  }

  "OK\n"
}

pub fn Session.scene_line(self) -> Text {
  protocol.scene_line(@delivery.story.value, @delivery.place)
}

fn Session.choose(edit self, index: Size, habits: Habits) {
  offered = lookahead.menu_at(@delivery.story.value, @delivery.place)
  if not @delivery.choose(index, menu => habits.picks(@edition, menu)) { fail Refusal.not_open }
  @unsaved.push(:chose(offered, index))
}

fn Session.find_asset(self, file: Checksum) -> Size {
  @delivery.story.assets.find_where(asset => asset.checksum == file) else fail Refusal.missing
}

fn Session.find_piece(self, file: Checksum, index: Size) -> Piece {
  asset = @find_asset(file)
  if index >= @delivery.story.assets[asset].piece_count() { fail Refusal.missing }
  Piece { asset, index }
}
