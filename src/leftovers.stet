// Deletes the bytes of the uploads that their own connections couldn't: those that may have been
// saved, those that the disk wouldn't give up, and those that a crash or a panic cut short.
import tasks
import ./media { Media }
import ./state { save }
import ./uploads { Uploads }
import ./values { FileId }

const added = tasks.Notify.new()

// The uploads that have ended without an `OK`, and may still have bytes on the disk.
pub shared port Leftovers = Backlog { add, remove, list }

pub data Backlog { ids: Set<FileId> }

fn Backlog.add(edit self, id: FileId) {
  @ids.add(id)
  added.wake_all()
}

fn Backlog.remove(edit self, id: FileId) { @ids.swap_remove(id) }

fn Backlog.list(self) -> List<FileId> { @ids.keys() }

// An upload that's under way. However it ends, it becomes a leftover unless it's accepted.
pub unique type Attempt { id: FileId } cleanup Leftovers.add(id)

pub fn Attempt.new(id: FileId) -> Attempt { Attempt { id } }

pub fn Attempt.accept(take self) { @cancel_cleanup() }

pub fn clear_promptly(media: Media) {
  while added.wait_until(forever, () => not Leftovers.list().is_empty()) {
    for id in Leftovers.list() {
      delete_unless_saved(media, id) catch _ { continue }
      Leftovers.remove(id)
    }

    if not Leftovers.list().is_empty() and tasks.sleep(1s) is not :woke { return }
  }
}

fn delete_unless_saved(media: Media, id: FileId) {
  claim before Media.remove(_, deleted) {
    any Uploads.was_accepted(_, asked) returned false { asked == deleted }
  }

  // Unlike a read, a change comes after any that's in doubt, and fails until that one is settled.
  if not save((state, _) => state.uploads.was_accepted(id)) { media.remove(id) }
}
