// Frees what nobody can use any more: stale readings, then the editions that only they kept, and
// then the files that only those kept.
import cores
import tasks
import ./media { Media }
import ./state { database, save }

pub fn run_regularly(media: Media) {
  while tasks.sleep(10m) is :woke {
    sweep(media) catch failure { Log.line("can't finish a sweep: {failure}") }
  }
}

fn sweep(media: Media) {
  save((state, tx) => state.readings.remove_stale(tx.now))

  for edition in database.state().editions.superseded() {
    save((state, _) => {
      if state.readings.any_of(edition) or not state.editions.is_superseded(edition) { return }
      state.editions.remove(edition)
      state.habits.forget(edition)
      state.waits.forget(edition)
    })
  }

  // A new edition can use only named files, so one of these that's unused now will stay unused.
  discarded = save((state, tx) => state.uploads.discarded(tx.now))
  saved = database.state()
  unused = cores.compute(() => saved.editions.unused_among(discarded)) else return
  for file in unused {
    // This comes first, so that after a crash the row leads us to try again.
    media.retire(database.state().uploads, file) catch failure {
      if tasks.is_canceled() { return }
      Log.line("can't sweep file {file}: {failure}")
      continue
    }

    save((state, _) => state.uploads.forget(file))
  }
}
