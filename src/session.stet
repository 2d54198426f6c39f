// Carries out a reader's commands, and times their waits. Nothing here uses the network or the
// disk.
import ./delivery { Delivery, Piece }
import ./editions { EditionId }
import ./habits { Habits }
import ./lookahead { Menu }
import ./protocol { ReaderCommand }
import ./readings { Hold, Reading }
import ./refusal { Refusal }
import ./state { State }
import ./story { are_distinct, Story }
import ./values { Checksum }
import ./waits { Entrance, Wait }

// Something that the saved statistics should count.
type Event = chose(menu: Menu, choice: Size) | waited(Entrance, Wait, was_abandoned: Bool)

pub type Session {
  pub readonly hold: Hold,
  pub delivery: Delivery,
  pub readonly edition: EditionId,
  entrance: Entrance,
  last_heard: MonotonicTime,
  wait: Wait? = none,  // The one that was under way at `last_heard`.
  unsaved: List<Event> = [],
}

pub fn Session.new(state: State, hold: Hold, reading: Reading, now: MonotonicTime) -> Session {
  claim identical(result.delivery.progress(), reading.progress)
  claim state.editions.get(reading.edition) is some(begun)
    and identical(result.delivery.story, begun.story)
  claim result.hold == hold and result.edition == reading.edition

  Reading { edition, progress, entrance, .. } = reading
  story = state.editions.get(edition)?.story else panic("an edition is kept while it's read")
  delivery = Delivery(story, progress, menu => state.habits.picks(edition, menu))
  Session { hold, delivery, edition, entrance, last_heard: now }
}

// A change may run more than once, so call `mark_saved` after it.
pub fn Session.save_to(self, edit state: State, now: Moment) {
  claim succeeds == (old state).readings.is_current(@hold)
  claim if succeeds {
    state.readings.row(@hold.token) is some(saved)
      and identical(saved.progress, @delivery.progress())
      and saved.wait == @wait
  }

  claim if succeeds {
    state.readings.was_just_used(@hold.token, (old state).readings, now)
  }

  state.readings.advance(@hold, @delivery.progress(), @entrance, @wait, now)
  for event in @unsaved {
    match event {
      :chose(menu, choice) => {
        state.habits.count(@edition, menu, choice)
        state.waits.count_arrival(@edition, :choice(menu.scene, choice))
      }
      :waited(entrance, wait, was_abandoned) =>
        state.waits.count_wait(@edition, entrance, wait, was_abandoned)
    }
  }
}

pub fn Session.mark_saved(edit self) { @unsaved.clear() }

// ## Commands

// Whether the command is a GOT for this piece's contents.
pub spec fn confirms(command: ReaderCommand, story: Story, piece: Piece) -> Bool {
  asset = story.assets.get(piece.asset) else return false
  match command {
    :got_piece(file, index) => file == asset.checksum and index == piece.index
    :got_file(file) => file == asset.checksum
    :choose(_) | :window(_) | :bad_piece(_, _) | :need(_, _) => false
  }
}

pub fn Session.answer(
  edit self,
  command: ReaderCommand,
  habits: Habits,
  now: MonotonicTime,
) -> Text {
  // A GOT confirms all that it names, and nothing else confirms anything.
  spec before = old @delivery
  claim identical(@delivery.story, before.story) and @hold == old @hold
  claim if are_distinct(before.story.assets) {
    every piece: Piece {
      if before.lacks(piece) and confirms(command, before.story.value, piece) {
        result == "OK\n" and not @delivery.lacks(piece)
      } else {
        @delivery.lacks(piece) == before.lacks(piece)
      }
    }
  }

  claim (@wait is not none) == (@delivery.window > 0 and not @delivery.has_leads())

  // A wait is a stall if a NEED began it. One goes on unless there's a choice to count.
  claim if @wait is some(wait) {
    if (old @wait) is some(earlier) and @unsaved.size == (old @unsaved).size {
      wait.is_stall == earlier.is_stall
    } else {
      wait.is_stall == (command is :need(_, _))
    }
  }

  @add_time_until(now)
  reply = @run(command, habits) catch reason { protocol.refusal_line(reason) }
  @track_wait(is_after_need: command is :need(_, _))
  reply
}

fn Session.run(edit self, command: ReaderCommand, habits: Habits) -> Text {
  match command {
    :choose(index) => @choose(index, habits)
    :window(size) => @delivery.window = size
    :got_piece(file, index) => @delivery.confirm(@find_piece(file, index))
    :got_file(file) => @delivery.confirm_asset(@find_asset(file))
    :bad_piece(file, index) => @delivery.reject(@find_piece(file, index))
    :need(file, index) => if not @delivery.need(@find_piece(file, index)) { fail Refusal.missing }
  }

  if command is :choose(_) { @scene_line() } else { "OK\n" }
}

pub fn Session.scene_line(self) -> Text {
  protocol.scene_line(@delivery.story.value, @delivery.place)
}

fn Session.choose(edit self, index: Size, habits: Habits) {
  offered = lookahead.menu_at(@delivery.story.value, @delivery.place)
  if not @delivery.choose(index, menu => habits.picks(@edition, menu)) { fail Refusal.not_open }

  @end_wait(was_abandoned: true)
  @entrance = :choice(offered.scene, index)
  @unsaved.push(:chose(offered, index))
}

fn Session.find_asset(self, file: Checksum) -> Size {
  @delivery.story.assets.find_where(asset => asset.checksum == file) else fail Refusal.missing
}

fn Session.find_piece(self, file: Checksum, index: Size) -> Piece {
  asset = @find_asset(file)
  if index >= @delivery.story.assets[asset].piece_count() { fail Refusal.missing }
  Piece { asset, index }
}

// ## Waits

fn Session.add_time_until(edit self, now: MonotonicTime) {
  if edit @wait is some(wait) { wait.length += now - @last_heard }
  @last_heard = now
}

// A reader is waiting while they lack part of their scene's leads and have a window open for it.
fn Session.track_wait(edit self, is_after_need: Bool) {
  has_leads = @delivery.has_leads()
  if has_leads or @delivery.window == 0 {
    @end_wait(was_abandoned: not has_leads)
  } else if @wait is none {
    @wait = Wait { length: 0s, is_stall: is_after_need }
  }
}

fn Session.end_wait(edit self, was_abandoned: Bool) {
  wait = @wait.take() else return
  @unsaved.push(:waited(@entrance, wait, was_abandoned))
}
