// The record of the files that authors have uploaded. Their bytes are in media.stet's folder.
import server/store
import ./manuscript { Source }
import ./refusal { Refusal }
import ./values { Checksum, FileId, FileSize, Name }

const max_bytes_per_author = 16 << 30
const max_files_per_author = 20_000

pub const max_upload_time = 1h

pub data Checksums { whole: Checksum, pieces: List<Checksum> }

// The row is saved before the first byte is written, so no file on disk is unaccounted for.
pub data Upload {
  author: Text,
  size: FileSize,
  began: Moment,
  checksums: Frozen<Checksums>? = none,  // This is none until all of the file is safely on disk.
  name: Name? = none,  // So is this, and it's none again once the name has been given up.
}

fn Upload.is_overdue(self, now: Moment) -> Bool { now > @began + max_upload_time }

data UploadIndexes {
  author: store.Index<Text>,
  name: store.Index<(Text, Text)>,
  contents: store.Index<(Text, Checksum)>,
}

UploadIndexes is store.Indexes<FileId, Upload> {
  fn add_keys(edit self, _id: FileId, upload: Upload) {
    @author.add_amount(upload.author, upload.size)
    if upload.name is some(name) { @name.add_unique((upload.author, name)) }
    if upload.checksums is some(checksums) { @contents.add((upload.author, checksums.whole)) }
  }
}

pub type Uploads {
  rows: store.Table<FileId, Upload, store.InMemory, UploadIndexes> = store.Table(),
}

pub Uploads is store.Tables

pub fn Uploads.new() -> Uploads { Uploads {} }

// Sets aside room in the author's quota for a file that's about to arrive.
pub fn Uploads.begin(edit self, id: FileId, author: Str, size: FileSize, now: Moment) {
  has_room = @rows.count_by(it => it.author, author) < max_files_per_author
    and @rows.sum_by(it => it.author, author) + size <= max_bytes_per_author
  if not has_room { fail Refusal.quota }
  @rows.insert(id, Upload { author, size, began: now })
}

// Gives a file that has arrived its name, which any earlier file of that author's loses.
pub fn Uploads.finish(edit self, id: FileId, name: Name, checksums: Checksums, now: Moment) {
  upload = @rows.get(id) else fail Refusal.down
  if upload.is_overdue(now) { fail Refusal.down }  // A sweep may be removing it.
  _ = @give_up_name(upload.author, name)
  @rows.put(id, Upload { ..upload, name, checksums: Frozen.of(checksums) })
}

// Returns false if the author has no such file.
pub fn Uploads.give_up_name(edit self, author: Str, name: Str) -> Bool {
  (id, _) = @rows.find(it => it.name, (author, name)) else return false
  @rows.update(id, upload => { upload.name = none })
}

pub fn Uploads.is_named(self, id: FileId) -> Bool {
  claim result == (@rows.row(id) is some(upload) and upload.name is not none)

  @rows.get(id)?.name is not none
}

// This stays true once it has lost its name, when an edition may still use it.
pub fn Uploads.was_accepted(self, id: FileId) -> Bool { @rows.get(id)?.checksums is not none }

pub fn Uploads.unfinished(self) -> Set<FileId> {
  Set.of(@rows.all().keys().filter(id => not @was_accepted(id)))
}

// Returns the files that an author's next manuscript may use, in the order of their names.
pub fn Uploads.sources(self, author: Str) -> Map<Text, Source> {
  var sources = Map<Text, Source>()
  for row in @rows.all_by(it => it.name).under(author) {
    Upload { size, name: some(name), checksums: some(checksums), .. } =
      row.value() else panic("a file gets its name and its checksums together")
    sources[name] = Source { file: row.key(), checksum: checksums.whole, size }
  }

  sources
}

pub fn Uploads.checksum_of_piece(self, id: FileId, index: Size) -> Checksum {
  checksums = @rows.get(id)?.checksums else panic("a file is kept while an edition uses it")
  checksums.pieces[index]
}

// A file's twins are the other accepted uploads of the same contents by the same author. Any of
// them can stand in for it, which is how uploading a file again mends it. The newest come first.
pub fn Uploads.twins_of(self, id: FileId, limit: Size = max_files_per_author) -> List<FileId> {
  some(Upload { author, checksums: some(checksums), .. }) = @rows.get(id) else return []
  var ids = @rows
    .all_with_key(it => it.contents, (author, checksums.whole))
    .reversed()
    .limit(limit + 1)
    .keys()
  ids.retain(other => other != id)
  ids.truncate(limit)
  ids
}

pub fn Uploads.size_of(self, id: FileId) -> FileSize {
  @rows.get(id)?.size else panic("only a sweep forgets a file")
}

// ## Sweeping

// Whether it has no name and never will, because it lost it or never fully arrived.
fn Upload.is_discarded(self, now: Moment) -> Bool {
  @name is none and (@checksums is not none or @is_overdue(now))
}

// A sweep takes several changes, and relies on a discarded file's staying that way between them.
pub fn Uploads.revive_none_of(self, before: Uploads, now: Moment) -> Bool {
  @rows.all_changes(before.rows, (_, was, kept) => {
    not (was is some(earlier) and earlier.is_discarded(now) and kept is not none)
  })
}

pub fn Uploads.discarded(self, now: Moment) -> List<FileId> {
  claim every id in result { @rows.row(id) is some(listed) and listed.name is none }

  var ids = List<FileId>()
  for row in @rows.all() {
    if row.value().is_discarded(now) { ids.push(row.key()) }
  }

  ids
}

pub fn Uploads.forget(edit self, id: FileId) { @rows.remove(id) }
