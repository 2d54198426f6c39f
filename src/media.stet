// The bytes of uploaded files. Each is written once, under its id, and replaced only if it's
// damaged.
import io
import sha256
import tasks
import server/listener
import ./uploads { Checksums, Uploads }
import ./values { Checksum, FileId, FileSize, piece_size }

pub type Media { folder: Path }

pub fn open(folder: Path) -> Media {
  io.make_folders(folder)
  Media { folder }
}

// Copies a file from the connection to the disk, a piece at a time, and syncs it.
pub fn Media.receive(
  self,
  edit connection: listener.Connection,
  id: FileId,
  size: FileSize,
) -> Checksums {
  file = io.create_new(@path_of(id), none)
  var whole = sha256.Sha256(), pieces = List<Checksum>()
  for offset in 0..size by piece_size {
    piece = connection.read_exact(min(piece_size, size - offset))
    file.write_at(offset, piece)
    whole.add(piece)
    pieces.push(sha256.sha256(piece))
  }

  file.sync()
  io.sync_parent(@path_of(id))
  Checksums { whole: whole.digest(), pieces }
}

// The file on disk is no longer what was uploaded.
pub data Damaged {}

// Reads from one of the file's twins if it has to. If none will do, the failure is the file's own.
pub fn Media.read_piece(self, uploads: Uploads, id: FileId, index: Size) -> List<u8> {
  claim if succeeds {
    sha256.sha256(result) == uploads.checksum_of_piece(id, index)
  }

  @read_piece_from(id, uploads, id, index) catch failure {
    for twin in uploads.twins_of(id) {
      return @read_piece_from(twin, uploads, id, index) catch _ { continue }
    }

    fail failure
  }
}

// Whichever file holds the bytes, they're checked against the upload that was asked for.
fn Media.read_piece_from(
  self,
  holder: FileId,
  uploads: Uploads,
  id: FileId,
  index: Size,
) -> List<u8> {
  offset = index * piece_size
  size = min(piece_size, uploads.size_of(id) - offset)
  piece = io.open(@path_of(holder)).read_exact(offset, size) else fail Damaged {}
  if sha256.sha256(piece) != uploads.checksum_of_piece(id, index) { fail Damaged {} }
  piece
}

// Fails if the disk can't say.
fn Media.is_intact(self, uploads: Uploads, id: FileId) -> Bool {
  for index in 0..uploads.size_of(id).ceil_div(piece_size) {
    _ = @read_piece_from(id, uploads, id, index) catch failure {
      if failure is Damaged(_) | io.Error { reason: :missing, .. } { return false }
      fail failure
    }

    if not tasks.yield_now() { fail NoAnswer {} }
  }

  true
}

// Removes a file that may be standing in for its twins. If so, its bytes move to one of them.
pub fn Media.retire(self, uploads: Uploads, id: FileId) {
  [twin] = uploads.twins_of(id, limit: 1) else return @remove(id)
  is_twin_intact = @is_intact(uploads, twin) catch io.Error(_) { false }
  if is_twin_intact or not @is_intact(uploads, id) { return @remove(id) }
  io.rename(@path_of(id), @path_of(twin))
}

pub fn Media.remove(self, id: FileId) { io.remove(@path_of(id)) }

fn Media.path_of(self, id: FileId) -> Path { "{@folder}/{id}" }
