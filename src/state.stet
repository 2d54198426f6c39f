// All that the server saves, apart from the bytes of uploaded files.
import error
import server/rules
import server/saved_state
import server/store
import ./editions { Editions }
import ./habits { Habits }
import ./readings { Readings }
import ./refusal { Refusal }
import ./uploads { Uploads }
import ./waits { Waits }

pub data State {
  uploads: Uploads = Uploads(),
  editions: Editions = Editions(),
  readings: Readings = Readings(),
  habits: Habits = Habits(),
  waits: Waits = Waits(),
}

pub State is store.Tables

pub const database = saved_state.Database<State>.new()

pub State is saved_state.Stored {
  fn rules(before: State, after: State, edit tx: saved_state.Tx) {
    are_kept = after.readings.keep_confirmations_of(before.readings)
    tx.guard_rule("a reading never forgets a confirmation", are_kept)

    are_unedited = after.editions.are_unedited_since(before.editions)
    kept_editions = tx.keeps_rule("a published edition never changes", are_unedited)
    proved require kept_editions

    have_same_authors = after.editions.keep_authors_of(before.editions)
    kept_authors =
      tx.keeps_rule("a story stays published, and stays its author's", have_same_authors)
    proved require kept_authors

    if not tx.skips_proof {
      proved require if before.is_valid() { after.is_valid() }
    }
  }
}

// This is true of a new server, and every change keeps it true.
spec fn State.is_valid(self) -> Bool { @editions.have_one_author_for_each_story() }

pub proof fn new_state_is_valid() { claim State {}.is_valid() }

// Runs `apply` on a draft of the State, and waits until its edits are on disk.
pub fn save<T: Copy + Owned>(apply: saved_state.Edit<State, T, Refusal>) -> T {
  database.change(rules.no_caller(), apply) catch error.Error(failure) {
    Log.line("can't save a change: {failure}")
    fail Refusal.down
  }
}
