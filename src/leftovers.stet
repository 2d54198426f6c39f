// Deletes the bytes of failed uploads, which may have filled the disk that readers need too. Their
// rows stay until a sweep, for the quota.
//
// An upload's own connection deletes them at once if it can. The rest are leftovers, which are
// deleted in the background: those that may have been saved, those that the disk wouldn't give up,
// and those that a crash or a panic cut short.
import tasks
import server/listener { EndReason }
import ./media { Media }
import ./refusal { Refusal }
import ./state { save }
import ./uploads { Uploads }
import ./values { FileId }

// The uploads that may still have bytes to delete. It starts with all that were never accepted.
pub shared port Leftovers = Set<FileId> { add, swap_remove, keys }

const added = tasks.Notify.new()

fn add_leftover(id: FileId) {
  _ = Leftovers.add(id)
  added.wake_all()
}

// Dropping this makes the upload a leftover. Unlike a `catch`, that also covers a panic.
unique type Unsettled { id: FileId } cleanup add_leftover(id)

// `upload` has to write the file's bytes and then save it as accepted.
pub fn delete_on_failure(media: Media, id: FileId, upload: fn() fails Refusal | EndReason) {
  unsettled = Unsettled { id }
  upload() catch failure {
    may_be_saved = failure is Refusal(:in_doubt)
    if not may_be_saved and try_to_delete(media, id) { unsettled.cancel_cleanup() }
    fail failure
  }

  unsettled.cancel_cleanup()
}

fn try_to_delete(media: Media, id: FileId) -> Bool {
  as_cleanup(() => media.remove(id)) catch _ { return false }
  true
}

// ## In the background

pub fn clear_promptly(media: Media) {
  while added.wait_until(forever, () => not Leftovers.keys().is_empty()) {
    for id in Leftovers.keys() {
      delete_unless_saved(media, id) catch _ { continue }
      _ = Leftovers.swap_remove(id)
    }

    if not Leftovers.keys().is_empty() and tasks.sleep(1s) is not :woke { return }
  }
}

fn delete_unless_saved(media: Media, id: FileId) {
  claim before Media.remove(_, deleted) {
    any Uploads.was_accepted(_, asked) returned false { asked == deleted }
  }

  // Unlike a read, a change comes after any that's in doubt, and fails until that one is settled.
  if not save((state, _) => state.uploads.was_accepted(id)) { media.remove(id) }
}
