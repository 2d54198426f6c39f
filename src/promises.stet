// Proves the rules that span several calls. Nothing runs this code.
import ./delivery { Piece }
import ./protocol { ReaderCommand }
import ./session { confirms, Session }
import ./state { State }
import ./story { are_distinct }

// After a command is answered and saved, the next connection lacks just what this one lacked, less
// what the command confirmed. Only a piece that's lacked is ever sent (`Delivery.next_piece`).
pub fn confirmation_outlasts_its_connection(
  edit state: State,
  edit first: Session,
  command: ReaderCommand,
  heard_at: MonotonicTime,
  now: Moment,
) -> ProofOnly<Bool> {
  claim succeeds and result

  before = copy first.delivery
  state.readings.check_hold(first.hold) catch _ { return proof_only(true) }

  _ = first.answer(command, state.habits, heard_at)
  first.save_to(edit state, now)
  (hold, reading) = state.readings.open(first.hold.token, edit state.waits, now)
  second = Session(state, hold, reading, heard_at)

  proof_only(
    if identical(second.delivery.story, before.story) and are_distinct(before.story.assets) {
      every piece: Piece {
        second.delivery.lacks(piece)
          == (before.lacks(piece) and not confirms(command, before.story.value, piece))
      }
    }
  )
}

// Once a wait has been counted as abandoned, resuming its reading counts nothing more.
pub fn abandoned_wait_is_counted_once(
  edit state: State,
  token: Str,
  left_at: Moment,
  now: Moment,
) -> ProofOnly<Bool> {
  claim succeeds and result

  state.readings.abandon_wait(token, edit state.waits, left_at)
  counted = copy state.waits
  _ = state.readings.open(token, edit state.waits, now) catch _ {}
  proof_only(identical(state.waits, counted))
}
