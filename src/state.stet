// All that the server saves, apart from the bytes of uploaded files.
import error
import tasks
import server/rules
import server/saved_state
import server/store
import ./editions { EditionId, Editions }
import ./habits { Habits }
import ./readings { Readings }
import ./refusal { Refusal }
import ./story { are_distinct }
import ./uploads { Uploads }
import ./waits { Waits }

pub data State {
  uploads: Uploads = Uploads(),
  editions: Editions = Editions(),
  readings: Readings = Readings(),
  habits: Habits = Habits(),
  waits: Waits = Waits(),
}

pub State is store.Tables

pub const database = saved_state.Database<State>.new()

pub State is saved_state.Stored {
  fn rules(before: State, after: State, edit tx: saved_state.Tx) {
    are_kept = after.readings.keep_confirmations_of(before.readings, before.editions)
    tx.guard_rule("a reading never forgets a confirmation", are_kept)

    are_to_latest = after.readings.move_only_to_latest(before.readings, after.editions)
    kept_moves = tx.keeps_rule("a reading moves only to its story's latest edition", are_to_latest)
    proved require kept_moves

    are_unedited = after.editions.are_unedited_since(before.editions)
    kept_editions = tx.keeps_rule("a published edition never changes", are_unedited)
    proved require kept_editions

    have_same_authors = after.editions.keep_authors_of(before.editions)
    kept_authors =
      tx.keeps_rule("a story stays published, and stays its author's", have_same_authors)
    proved require kept_authors

    were_due = after.readings.remove_only_stale_or_displaced(before.readings, tx.now)
    kept_readings =
      tx.keeps_rule("a reading goes only when it's stale or makes way for a new one", were_due)
    proved require kept_readings

    are_recorded = after.readings.record_uses_since(before.readings, tx.now)
    kept_uses = tx.keeps_rule("each use of a reading is recorded", are_recorded)
    proved require kept_uses

    are_unread = after.editions.all_removed(before.editions, id => not after.readings.any_of(id))
    kept_read_editions = tx.keeps_rule("an edition is kept while it has a reading", are_unread)
    proved require kept_read_editions

    are_named = after.editions.all_added(before.editions, edition => {
      edition.story.assets.all(asset => after.uploads.is_named(asset.file))
    })

    kept_named = tx.keeps_rule("a new edition uses no discarded file", are_named)
    proved require kept_named

    stay_discarded = after.uploads.revive_none_of(before.uploads, tx.now)
    tx.guard_rule("a discarded file stays discarded", stay_discarded)

    if not tx.skips_proof {
      proved require if before.is_valid() { after.is_valid() }
    }
  }
}

// This is true of a new server, and every change keeps it true.
spec fn State.is_valid(self) -> Bool {
  @editions.have_one_author_for_each_story()
    and (every id: EditionId {
      if @editions.row(id) is some(edition) { are_distinct(edition.story.assets) }
    })
    and every token: Text {
      if @readings.row(token) is some(reading) { @editions.row(reading.edition) is not none }
    }
}

pub proof fn new_state_is_valid() { claim State {}.is_valid() }

const hold_lost = tasks.Notify.new()

// This is woken once a change has taken the reading from its connection. `database.watch` won't do,
// since it wakes every reader when a counter changes, and at the first save after a quiet spell.
pub fn loss_of(token: Str) -> tasks.Notify { hold_lost.derive_from_text(token) }

// Runs `apply` on a draft of the State, and waits until its edits are on disk. Then it wakes each
// connection whose reading was opened elsewhere or removed, so that even a silent one ends at once.
pub fn save<T: Copy + Owned>(apply: saved_state.Edit<State, T, Refusal>) -> T {
  (outcome, taken) = database.change(rules.no_caller(), (state, tx) => {
    before = copy state.readings
    applied = apply(edit state, edit tx)
    (applied, state.readings.taken_since(before))
  }) catch error.Error(failure) {
    Log.line("can't save a change: {failure}")
    fail if failure.had_no_effect() { Refusal.down } else { Refusal.in_doubt }
  }

  for token in taken { loss_of(token).wake_all() }
  outcome
}
